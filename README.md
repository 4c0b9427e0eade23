# Curb sign

This terminal program is for a city parking officer who knows what a curb should allow, and has to word its sign. You fill in a week of rules, half hour by half hour, and it writes the matching sign in few lines. It also shows when a car that's parked at any moment has to leave, and points out small changes that would save a line.

## Make a sign
Build the program, and start it on a new file, in a window of at least 80 columns by 18 rows.

    stet build
    tmp/main elm-street.txt

The cursor starts at 9AM on Monday.

1. Press `t` four times to choose a limit of two hours.
2. Press Space, Right 17 times and Down 4 times to select weekdays from 9AM to 6PM. Press `p` to paint them as paid parking.
3. Press Space, Left 3 times and Up 4 times to select the evening rush. Press `n` for no parking.
4. Press Left twice to arrive at 3PM on Monday. A driver who pays has to leave by 4PM, before the two hours are up.

```
Curb sign (unsaved changes): elm-street.txt
    12am  3am   6am   9am   noon  ▼     6pm   9pm      n  No parking      N
MON ··················P2hPPPPPPPPPPPNNNN············   l  Loading         L
TUE ··················P2hPPPPPPPPPPPNNNN············   p  Paid            P
WED ··················P2hPPPPPPPPPPPNNNN············   w  Time-limited    W
THU ··················P2hPPPPPPPPPPPNNNN············   r  Resident permit R
FRI ··················P2hPPPPPPPPPPPNNNN············   f  Free            ·
SAT ················································   e  Permits exempt  p w
SUN ················································   t  Time limit: 2 HR
Arriving MON 3PM: 2 HR PAID PARKING ────────────────────────────────────────────
Not paying     May not park
Paying         Leave by MON 4PM       1h         NO PARKING begins
Permit holder  May not park
Delivery       May not park
Sign: 2 lines ──────────────────────────────────────────────────────────────────
 N  NO PARKING: MON-FRI, 4PM-6PM
 P  2 HR PAID PARKING: MON-FRI, 9AM-4PM
Arrows move  +/- minute  Space select  u undo  PgUp/Dn scroll  s save  q quit
```

Press `s` to save and `q` to quit. The file holds just the sign:

    $ cat elm-street.txt
    NO PARKING: MON-FRI, 4PM-6PM
    2 HR PAID PARKING: MON-FRI, 9AM-4PM

The same command opens it again. If you name no file, the program uses sign.txt.

## Keys
| Key | What it does |
|-|-|
| Arrows, Home, End | Move by a half hour or a day, or to either end of the day. |
| `+` `-` | Move the arrival by a minute. |
| Space | Begin a block, which moving then extends. Go right past midnight for a night, and down to repeat it. Esc drops it. |
| `n` `l` `p` `r` `f` | Paint the block or the half hour as no parking, loading, paid, resident permit or free. |
| `w` | Paint it as time-limited parking, which anyone may use without paying. It needs a limit. |
| `e` | Exempt permit holders from the paid and time-limited half hours there, or take that back if they all have it. The grid shows exempt hours with a small `p` or `w`. |
| `t` | Choose the time limit for the loading, paid and time-limited periods that you paint next. |
| `y` | Take the tip. The cursor, the block and the limit stay as they are. |
| `v` | View a suggestion, or the next one. `y` approves it, and Esc keeps the rules as they are. |
| `u` | Undo the latest change to the grid. |
| PgUp, PgDn | Scroll a long sign. |
| `s`, `q` | `s` saves the sign's text, and `q` quits. Nothing is saved until you press `s`. |

Capitals work too. Alt and a character does what Esc does, and the character does nothing.

## Tips
The program suggests changes that would save a line, and that alter at most an hour of any day and three hours of the week. The first suggestion appears below the sign as a tip, with the hours of its first change and the rule that they'd get:

    Tip: SAT, 9AM-9:30AM → 2 HR PAID PARKING saves 1 line. y approve  v view

Press `y` to take it, and `u` if you want the old grid back. `y` works once the row has been up for a second with no other `y`. A tip that says `and 2 more` has changes that its row doesn't show, so it offers only `v`. Press `v` to see them all, and then `y`.

## Reading and editing a sign
Time that no line mentions is free. Hours belong to the day that they start on. `12AM` starts a day, and `MIDNIGHT` ends it. A line that says `(EXCEPT AS ABOVE)` or `ALL OTHER TIMES` gives way to the lines above it. `2 HR PARKING` is open to anyone without paying, for up to two hours. Where a line says `PERMITS EXEMPT`, a permit holder neither pays nor has a limit. A rule's lines stay together, and the strictest rule comes first, unless the program finds another order that saves a line.

You can edit the file by hand. It's refused, with the line's number and the reason, if a line would have no effect, or if a day after `EXCEPT` isn't among the days before it.

If another window or an edit by hand has put another sign in the open file, `s` writes nothing and warns on the top row. Press `s` again to replace that sign. For the first half second `s` is ignored, so a double tap replaces nothing.

## Limits
- A window smaller than 80 by 18 may cut things off.
- A sign may not be the shortest possible, and the tips may miss a saving. A sign that you wrote by hand can come back longer, and `s` then saves the longer one.
- A time limit starts again when the rule changes, so a stay through several periods can be longer than any of their limits.
- The top row goes on saying `saved` after the file is replaced or deleted, and `q` then quits without asking.
- A change that another window or program makes to the file at the instant of a save can be lost.
- Closing the terminal loses unsaved work.
- Terminals send Alt and a character as Esc and that character. So a character counts as Alt if it comes within 50 ms of Esc, or if both were typed while the program was busy.
- On a poor remote link, a key whose bytes arrive more than 50 ms apart can't be told from typing. Alt-F, or even End, may then paint, and Left may answer `d` at the question about quitting. The program also can't tell when a remote terminal shows what it drew.

## What is proved and what is tested
The rules behind the screen are proved, as far as this table says. What each key does, how one key's result is handed to the next, and everything that's drawn are only tested.

| | Proved | Only tested |
|-|-|-|
| **Leave-by time** | It's the first minute at which staying would break a rule, and if there's none, staying never would. An exemption never hurries a permit holder, or changes anyone else's time. | The words on the screen give that time. |
| **The sign** | Putting its lines in order adds none. A rule comes straight after a milder one only where it gives way to that rule. | It's short, needs every line, and leaves the order only to save one. Its words mean to a person what they mean to the program. |
| **Painting** | The grid changes only when you paint, exempt, undo or approve. Painting and exempting alter only the selected half hours, and undo gives back the earlier grid. | The right half hours are selected, and get the rule that you chose. |
| **Suggestions** | Each lists exactly what it would change, and approving it gives exactly its grid. A tip is taken only if it has one change. | Good suggestions are found. `y` counts only once you could read the change. |
| **Opening** | The editor starts only if the file is missing or reads as a sign. Each line, as the program reads it, is true of some half hour. | Lines are read correctly, and good signs open. Pipes, devices and missing folders are refused. |
| **Saving** | Only a save writes a file. It writes the current sign to your file, and counts as saved only if that worked. It reads the file first, and leaves alone what isn't a sign, or another sign that it hasn't yet warned about. | You get time to read the warning, and can read why a save failed. A failing disk or a power cut leaves the old sign or the new one. |

Two more rules are checked on every call, since the searches behind them aren't proved:
- Each sign's text is read back by separate code and compared with the grid, before it's shown or saved. If they ever differed, the key would be undone and an error shown, or the program would stop as it opened the file.
- A suggestion is offered only after its sign has been written and has fewer lines, and its change has been measured as small.

`stet prove --list-claims` prints each claim in full, and `stet test --scripts` runs the tests.
