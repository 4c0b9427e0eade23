# Notes

## Open questions
None.

## Rules that must always hold
1. Reading my sign back gives exactly my grid, with every limit and exemption, even where a period crosses midnight or the end of the week.
2. A driver who leaves by the time shown never breaks a rule, including one that starts after they arrive.
3. No driver is told to leave earlier than they have to.
4. No rule changes unless I paint it, undo, or approve a change that I was shown.
5. A suggested change is small, alters only what it lists, and does save a line.
6. The file that I save holds the sign that I see, and a file that isn't a sign is left alone.
7. No rule stands below a milder one without need. A sign leaves the strictest-first order only to save a line, and even then a rule comes straight after a milder one only where one of its lines gives way to that rule.
8. Putting a sign in order adds no line to what the search for a short sign found.
9. My save never replaces another sign until I've been shown a warning about that sign and have asked again.
10. When nothing else has touched the file, one `s` saves it.
11. An exemption never changes the leave-by time of a driver without a permit, and never makes a permit holder leave earlier.
12. A permit holder is excused from paying or a limit only where the sign says so, and never from no parking or loading.
13. Quick taps of `y`, or holding it down, take one tip at most.
14. A letter typed with Alt never changes a rule.
15. Every line of a file that opens is true of some half hour of my grid, and every sign that the program writes still opens.
16. In a window of 80 by 18 or more, I can read why a save failed, whatever the file is called.

## Other rules
- The week repeats, from Monday to Sunday. There are no dates, holidays or clock changes.
- A time limit is from 15 minutes to 4 hours. A paid or a loading period has none unless the officer picks one. Time-limited parking always has one, so with none chosen `w` paints nothing, keeps the block and says to choose one.
- A limit starts when the car arrives or the period begins, whichever is later. It runs on through midnight while the rule stays the same, and starts again when the rule changes, even from 2 hr paid to 1 hr paid, or to 2 hr time-limited.
- There are four drivers: one who doesn't pay, one who pays, a permit holder and a delivery. Each may use only free time, time-limited parking and their own kind of period, so a permit by itself excuses neither paying nor a limit.
- Only paid and time-limited half hours can exempt permits. A permit holder parks in those as in free time, so their limit starts no earlier than the end of the exemption.
- The other three drivers' rows read as they would with no exemptions on the grid. Their limit runs on where only the exemption begins or ends, and their rows name a rule without it. The Arriving row gives the whole name.
- `e` acts on the paid and time-limited half hours that are selected. If any lacks the exemption they all get it, and otherwise they all lose it. It counts as painting. If there are none, it changes nothing, keeps the block and says why. Painting over a half hour drops its exemption.
- The reason that `w`, `e` or `y` did nothing takes the place of the bottom row, until she next moves, selects, paints, undoes, chooses a limit, takes a tip or presses `v` or Esc.
- A leave-by day is the first of that name from the day of arrival on, and "next" means the one a week after that.
- A small change alters at most an hour of any day, and three hours of the week. Giving or taking an exemption counts like any other change.
- Strictest first means no parking, loading, permit, paid, time-limited, free. Within a kind, the shortest limit comes first and no limit comes last, and at the same limit the rule without the exemption comes first. A rule's lines stay together. This goes for the screen, a suggestion and the file.
- Where a sign has to leave that order, it takes the strictest top rule that costs no line, then the strictest second, and so on. Free time gets a line only where that saves one. On a very ragged grid, these two searches may stop early.
- The search doesn't try every order, so a sign may have a shorter one. A harder search would push NO PARKING down more signs, and isn't wanted.
- A file whose lines are in another order still opens, and its sign is shown in order. It counts as saved, and keeps its own order until `s` is pressed.
- A curb that's always free has a sign of no lines, which is saved as an empty file.
- A suggestion may loosen a rule or tighten it. On a sign of more than about ten lines, only the smallest ideas are tried.
- A suggestion moves the start or the end of a period, on one day or on all the days that share it, or repeats a short period on other days, or drops a line, or gives two lines the same hours. Other small changes aren't looked for, so the tips may miss a saving.
- The tip is the first suggestion. Its one row gives the hours of its first change, the rule that they'd get, and how many more changes there are. It offers `y` only if there are no more.
- `y` in the editor takes the tip as `v` and then `y` would, and one `u` takes that back. The cursor, any block and the chosen limit stay, and nothing is saved. With no tip, or at the question about quitting, it changes nothing.
- Because of rule 4, `y` takes a tip only if its row has shown the whole change. If the tip has more changes, `y` says to press `v`, however early it comes. It's ignored if the window cuts off the hours or the rule's name, which one of 80 by 18 never does.
- `y` takes a tip only once its row has been up for a second, with no other `y` in that second. An earlier `y` changes nothing and says to wait, even if the program was busy and comes to it later. The second counts from when the row is drawn. It starts again when the grid changes, or the row comes back after a suggestion's view, the question about quitting or a window that cut it off. No other key starts it again.
- Alt and a character counts as Esc alone, on any screen. So does Esc and a character that arrive together. Esc and a later key are two keys, and so are Esc and an arrow, or Esc and Ctrl-C. An arrow that the terminal marks as having Alt does nothing.
- If the top row is too wide, the file's name loses as much of its front as it must, marked by `…`, so that the rest of the row is whole.
- A window smaller than 80 by 18 may cut things off.
- A suggested change that's too wide for the window takes two rows. If the list then has no room under the grid, the grid and its legend are left out while that suggestion is shown. If it only just fits, the heading above the sign is left out.
- While a suggestion is shown, only `y`, `v`, Esc, scrolling and Ctrl-C work. It can't be approved in a window smaller than 80 by 18, which might hide its changes. A `y` that's typed before the suggestion has been drawn, or within a millisecond of that, is ignored.
- A file that was edited by hand may use lower case and blank lines. It's refused, with the line's number, if a line can't be read, contradicts one above it, exempts permits from a rule that's neither paid nor time-limited, or says just `PARKING` with no limit. It's also refused if a day after `EXCEPT` isn't among the days before it, or if none of the half hours that a line names ends up with that line's rule. A line that only repeats what's above still opens. A period has to end after it starts, so one that comes round to its own day says `NEXT`, as in `MON 6PM TO NEXT MON 3PM`.
- A missing file opens as a new sign only if its folder is there. For a link, that's the folder of the file that it leads to. Otherwise the program refuses to start, and makes no folder.
- The file has to be an ordinary file, or a link to one. Anything else is refused at once: at the start with exit code 1, and later as a failed save that says why.
- Saving replaces the whole file with the program's own wording. If it's no longer a sign, or can't be read, the save fails and says why, and she can move the file away and save again.
- Another sign is one whose grid is neither on this window's screen nor the one that it last saved (or opened, if it hasn't saved). Wording and order don't count, but an exemption does, and a missing file has nothing to lose. An empty file is a sign, so one that appears after she began a new sign is another sign too.
- A save that finds another sign writes nothing, and warns on the top row until she next tries to save. That save replaces the file if it still holds that grid, and warns afresh if it holds yet another. If it fails, the warning is used up. "Save and quit" warns in the same way, and stays in the editor.
- An `s` that's typed before the warning has been drawn, or within half a second of that, is ignored, even if the program was busy and comes to it later. Keys that she types meanwhile, even an ignored `s`, don't start the half second again, but a fresh warning does. At the question about quitting, it just closes the question.
- If a save fails after it has replaced the file, that grid counts as the one last saved, and brings no warning. If the file couldn't be read back just then either, nothing shows whose sign it holds, so rule 9 comes before rule 10, and she may be warned.
- A change that another program makes to the file in the instant between a save's look and its write may be lost.
- `q` asks first if there are unsaved changes. After a warning or a failed save, the sign counts as unsaved until a save works, even if she undoes. Ctrl-C or a signal saves nothing, and prints an unsaved sign to standard output.
- The exit code is 0 after `q`, 1 if the file or the terminal can't be used, 2 for a wrong command line, and 130 after Ctrl-C.
