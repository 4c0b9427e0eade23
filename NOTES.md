# Notes

## Open questions
None.

## Rules that must always hold
1. Every sign that the program writes opens again as exactly my grid, with every limit and exemption, even where a period crosses midnight or the end of the week. Every line of a file that opens is true of some half hour of my grid.
2. A driver who leaves by the time shown never breaks a rule, including one that starts after they arrive, and no driver is told to leave earlier than they have to.
3. A permit holder is excused from paying or a limit only where the sign says so, and never from no parking or loading. An exemption never makes them leave earlier, and never changes the leave-by time of a driver without a permit.
4. No rule changes unless I paint it (which includes `e`), undo, or approve a change that I was shown. Quick taps of `y`, or holding it down, take one tip at most, and a letter typed with Alt never changes a rule.
5. A suggested change is small, alters only what it lists, and does save a line.
6. No rule stands below a milder one without need. A sign leaves the strictest-first order only to save a line, and even then a rule comes straight after a milder one only where one of its lines gives way to that rule. Putting a sign in order adds no line to what the search for a short sign found.
7. The file that I save holds the sign that I see. My save leaves alone a file that isn't a sign, and never replaces another sign until I've been shown a warning about that sign and have asked again. When nothing else has touched the file, one `s` saves it.
8. In a window of 80 by 18 or more, I can read why a save failed, whatever the file is called.

## Other rules

### Parking
- The week repeats, from Monday to Sunday. There are no dates, holidays or clock changes.
- There are four drivers: one who doesn't pay, one who pays, a permit holder and a delivery. Each may use only free time, time-limited parking and their own kind of period.
- A limit starts when the car arrives or the period begins, whichever is later, and runs on through midnight. Any change of rule starts it again, even from 2 hr paid to 1 hr paid, or to 2 hr time-limited.
- A permit holder parks in exempt hours as in free time, so their limit starts no earlier than the end of the exemption. The other drivers' rows read as they would with no exemptions: their limit runs on where only the exemption begins or ends, and they name a rule without it. The Arriving row gives the whole name.
- A leave-by day is the first of that name from the day of arrival on, and "next" means the one a week after that.

### Painting
- A time limit is from 15 minutes to 4 hours. A paid or a loading period has none unless the officer picks one.
- Painting over a half hour drops its exemption.
- `w` with no limit chosen, or `e` with no paid or time-limited half hour selected, changes nothing, keeps the block and says why.
- The reason that `w`, `e` or `y` did nothing takes the place of the bottom row, until she next moves, selects, paints, undoes, chooses a limit, takes a tip or presses `v` or Esc.
- Alt and a character counts as Esc on any screen, but Esc and an arrow, or Esc and Ctrl-C, are two keys. An arrow that the terminal marks as having Alt does nothing.

### The sign's order
- Strictest first means no parking, loading, permit, paid, time-limited, free. Within a kind, the shortest limit comes first and no limit comes last, and at the same limit the rule without the exemption comes first. This goes for the screen, a suggestion and the file.
- Where a sign has to leave that order, it takes the strictest top rule that costs no line, then the strictest second, and so on. Free time gets a line only where that saves one. On a very ragged grid, these two searches may stop early.

### Suggestions
- A suggestion may loosen a rule or tighten it, and giving or taking an exemption counts like any other change. It moves the start or the end of a period, on one day or on all the days that share it, or repeats a short period on other days, or drops a line, or gives two lines the same hours. No other change is looked for, and on a sign of more than about ten lines only the smallest of these are tried.
- While a suggestion is shown, only `y`, `v`, Esc, scrolling and Ctrl-C work. A change that's too wide for the window takes two rows. If the list then has no room under the grid, the grid and its legend are left out, and if it only just fits, the heading above the sign is.
- `y` counts only for a change that she could read as she typed it, even if the program was busy and comes to the key later. With no tip, or at the question about quitting, it changes nothing.
  - In a suggestion's view, it's ignored in a window smaller than 80 by 18, and until a millisecond after the suggestion has been drawn.
  - In the editor, it's ignored if the window cuts off the tip's hours or its rule's name, which one of 80 by 18 never does. If the tip has more changes than its row shows, it says to press `v`, however early it comes. Otherwise an early `y` says to wait.
  - The tip's second counts from when its row is drawn. It starts again at a `y`, when the grid changes, and when the row comes back after a suggestion's view, the question about quitting or a window that cut it off. Nothing else starts it again.

### Opening a file
- The file has to be an ordinary file or a link to one, and anything else is refused at once. A missing file opens as a new sign only if its folder is there, which for a link is the folder of the file that it leads to. The program makes no folder.
- A file may use lower case and blank lines, repeat a line, and have its lines in any order that means the same. Its sign is shown in order and counts as saved, and the file keeps its own wording until `s` is pressed.
- A file is refused, with the line's number, if a line can't be read, contradicts one above it, exempts permits from a rule that's neither paid nor time-limited, or says just `PARKING` with no limit. A line has no effect if none of the half hours that it names ends up with its rule. A period has to end after it starts, so one that comes round to its own day says `NEXT`, as in `MON 6PM TO NEXT MON 3PM`.

### Saving and quitting
- Saving replaces the whole file with the program's own wording. A curb that's always free has a sign of no lines, which is saved as an empty file.
- If the file is no longer a sign, can't be read or isn't an ordinary file, the save fails and says why. She can move the file away and save again.
- Another sign is one whose grid is neither on this window's screen nor the one that it last saved (or opened, if it hasn't saved). Wording and order don't count, but an exemption does. A missing file has nothing to lose, while an empty one is a sign. If a save fails after it has replaced the file, that grid counts as the one last saved. If the file couldn't be read back just then either, nothing shows whose sign it holds, so she may be warned about her own.
- The warning about another sign stays until she next tries to save. That save replaces the file if it still holds that grid, warns afresh if it holds yet another, and uses the warning up if it fails. "Save and quit" warns in the same way, and stays in the editor. The half second in which `s` is ignored counts from when the warning is drawn, and goes by when she typed, even if the program was busy. Only a fresh warning starts it again. At the question about quitting, an ignored `s` just closes the question.
- `q` asks first if there are unsaved changes. After a warning or a failed save, the sign counts as unsaved until a save works, even if she undoes. Ctrl-C or a signal saves nothing, and prints an unsaved sign to standard output.
- If the top row is too wide, the file's name loses as much of its front as it must, marked by `…`, so that the rest of the row is whole.
- The exit code is 0 after `q`, 1 if the file or the terminal can't be used, 2 for a wrong command line, and 130 after Ctrl-C. After a signal, the program ends by that signal.
