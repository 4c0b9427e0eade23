# Notes

## Open questions
- **Are there time limits?** The spec names none, but it asks how long a driver may stay. So a paid or a loading period may have one, from 15 minutes to 4 hours. It has none unless the officer picks one.
- **When does a limit start?** When the car arrives or the period begins, whichever is later. It runs on through midnight while the rule stays the same, and starts again when the rule changes, even from 2 hr paid to 1 hr paid.
- **Who is the driver?** There's an answer for each of four: one who doesn't pay, one who pays, a permit holder and a delivery. Each may use free time and their own kind of period, and no other. So a permit doesn't excuse paying, which errs toward leaving early.
- **What's a small change?** One that alters at most an hour of any day, and three hours of the week.

## Rules that must always hold
1. Reading my sign back gives exactly my grid, even where a period crosses midnight or the end of the week.
2. A driver who leaves by the time shown never breaks a rule, including one that starts after they arrive.
3. No driver is told to leave earlier than they have to.
4. No rule changes unless I paint it, undo, or approve a change that I was shown.
5. A suggested change is small, alters only what it lists, and does save a line.
6. The file that I save holds the sign that I see, and a file that isn't a sign is left alone.

## Other rules
- The week repeats, from Monday to Sunday. There are no dates, holidays or clock changes.
