# Notes

## Open questions
- **Should a sign always take its shortest order, even if that puts NO PARKING low?** Today it takes the shortest that a quick search finds. About 1 ordinary curb in 400, and 1 in 25 with nine blocks, has an order that's shorter still, and most of those get a tip that alters a rule for a line that the order alone would save. Rule 8 is kept only against the quick search. The alternative is to try every order, but that changes a curb for which you asked for six lines and a tip (2 hr paid MON-FRI NOON-3:30PM, permit DAILY 6PM-6AM and so on). It would get no tip, and these five lines:

      LOADING ONLY: MON-FRI, 9AM-NOON
      2 HR PAID PARKING: MON-FRI EXCEPT TUE, NOON-3:30PM
      2 HR PAID PARKING: TUE, 2PM-3:30PM
      NO PARKING: MON-FRI, 7AM-6:30PM (EXCEPT AS ABOVE)
      PERMIT ONLY: DAILY, 6PM-6AM NEXT DAY (EXCEPT AS ABOVE)
- **Should `s` warn if someone else has saved another sign to the file?** Today the last save wins, so of two officers who have one file open, the first loses her work with no warning. The alternative is to refuse the first `s`, and replace the file on a second.
- **Is it enough that tips are found nearly always?** Of 3,246 slips that cost an ordinary curb a line, one got no tip, and four needed two tips to win back all their lines. Of 617 curbs with no tip, one had a stretch of up to an hour that could be repainted to save a line. The alternative is to try every such change, which is thousands of signs for each key.

## Rules that must always hold
1. Reading my sign back gives exactly my grid, even where a period crosses midnight or the end of the week.
2. A driver who leaves by the time shown never breaks a rule, including one that starts after they arrive.
3. No driver is told to leave earlier than they have to.
4. No rule changes unless I paint it, undo, or approve a change that I was shown.
5. A suggested change is small, alters only what it lists, and does save a line.
6. The file that I save holds the sign that I see, and a file that isn't a sign is left alone.
7. No rule stands below a milder one without need. A sign leaves the strictest-first order only to save a line, and even then a rule comes straight after a milder one only where one of its lines gives way to that rule.
8. Putting a sign in order never costs it a line.

## Other rules
- The week repeats, from Monday to Sunday. There are no dates, holidays or clock changes.
- Time limits are optional. A paid or a loading period may have one, from 15 minutes to 4 hours, and has none unless the officer picks one.
- A limit starts when the car arrives or the period begins, whichever is later. It runs on through midnight while the rule stays the same, and starts again when the rule changes, even from 2 hr paid to 1 hr paid.
- There are four drivers: one who doesn't pay, one who pays, a permit holder and a delivery. Each may use only free time and their own kind of period, so a permit doesn't excuse paying.
- A leave-by day is the first of that name from the day of arrival on, and "next" means the one a week after that.
- A small change alters at most an hour of any day, and three hours of the week.
- Strictest first means no parking, loading, permit, paid, free. Within loading or paid, the shortest limit comes first and no limit comes last. A rule's lines stay together. This goes for the screen, a suggestion and the file.
- Where a sign has to leave that order, it takes the strictest top rule that costs no line, then the strictest second, and so on. Free time gets a line only where that saves one. On a very ragged grid, these two searches may stop early.
- A file whose lines are in another order still opens, and its sign is shown in order. It counts as saved, and keeps its own order until `s` is pressed.
- A curb that's always free has a sign of no lines, which is saved as an empty file.
- A suggestion may loosen a rule or tighten it. On a sign of more than about ten lines, only the smallest ideas are tried.
- A suggestion moves the start or the end of a period, on one day or on all the days that share it, or repeats a short period on other days, or drops a line, or gives two lines the same hours. Other small changes aren't looked for.
- While a suggestion is shown, only `y`, `v`, Esc, scrolling and Ctrl-C work. It can't be approved in a window smaller than 80 by 18, which might hide its changes. A `y` that's typed before the suggestion has been drawn, or within a millisecond of that, is ignored.
- A file that was edited by hand may use lower case and blank lines. It's refused, with the line's number, if a line can't be read or contradicts one above it. A period has to end after it starts, so one that comes round to its own day says `NEXT`, as in `MON 6PM TO NEXT MON 3PM`.
- Saving replaces the whole file with the program's own wording, even if it has become another sign since it was opened. If it's no longer a sign, or can't be read, the save fails and says why, and she can move the file away and save again.
- `q` asks first if there are unsaved changes. After a failed save, the sign counts as unsaved until a save works, even if she undoes. Ctrl-C or a signal saves nothing, and prints an unsaved sign to standard output.
- The exit code is 0 after `q`, 1 if the file or the terminal can't be used, 2 for a wrong command line, and 130 after Ctrl-C.
