# Curb sign

Fill in a week of curb rules, half hour by half hour, and get the matching parking sign in few lines. It shows when a car that's parked at the cursor has to leave, and points out small changes that would save a line.

    stet build
    tmp/main elm-street.txt    # opens the sign if it's there; the default is sign.txt

It needs a window of at least 80 columns by 18 rows. A smaller one may cut things off.

```
    12am  3am   6am   9am   noon  ▼     6pm   9pm
MON RRRRRRRRRRRR··L30mP2hPPPPPPPPPPPNNNNP2hP····RRRR
 …
SAT RRRRRRRRRRRR·······P2hPPPPPPPPPPPPPPPPPP····RRRR
SUN RRRRRRRRRRRR································RRRR
Arriving MON 3PM: 2 HR PAID PARKING ────────────────────────────────
Not paying     May not park
Paying         Leave by MON 4PM       1h         NO PARKING begins
 …
Sign: 5 lines ──────────────────────────────────────────────────────
 N  NO PARKING: MON-FRI, 4PM-6PM
 L  30 MIN LOADING ONLY: MON-FRI, 7AM-9AM
 R  PERMIT ONLY: DAILY, 10PM-6AM NEXT DAY
 P  2 HR PAID PARKING: MON-FRI, 9AM-8PM (EXCEPT AS ABOVE)
 P  2 HR PAID PARKING: SAT, 9:30AM-8PM
Tip: SAT, 9AM-9:30AM → 2 HR PAID PARKING saves 1 line. y approve  v view
```

| Key | What it does |
|-|-|
| Arrows, Home, End | Move by a half hour or a day, or to either end of the day |
| `+` `-` | Move the arrival by a minute |
| Space | Begin a block, which moving then extends. Go right past midnight for a night, and down to repeat it. Esc drops it |
| `n` `l` `p` `r` `f` | Paint the block or the half hour as no parking, loading, paid, resident permit or free |
| `w` | Paint it as time-limited parking, which anyone may use without paying. It needs a limit |
| `e` | Exempt permit holders from the paid and time-limited half hours there, or take that back if they all have it |
| `t` | Choose the time limit for the loading, paid and time-limited periods that you paint next |
| `y` | Take the tip, and stay in the editor |
| `v` | View a suggestion, or the next one. `y` approves it, and Esc keeps the rules as they are |
| `u` | Undo |
| PgUp, PgDn | Scroll a long sign |
| `s`, `q` | Save the sign's text, and quit |

Alt and a character does what Esc does, and the character does nothing. Terminals send it as Esc and that character, so there's a limit to telling the two apart. A character counts as Alt if it comes within 50 ms of Esc, or if both were typed while the program was busy. A key whose bytes arrive further apart than that, as they may on a poor remote link, can't be told from typing: Alt-F, or even End, may then paint, and Left may answer `d` at the question about quitting.

To try it, press Space, Right 17 times, Down 4 times and `p`. The sign reads `PAID PARKING: MON-FRI, 9AM-6PM`.

For a residential sign, start on a new one. Press Left twice, Space, Right 19 times and Down 4 times to select the hours, then `t` four times and `w`. The sign reads `2 HR PARKING: MON-FRI, 8AM-6PM`. Then press Home, Space, End and Down 6 times to select the whole week, and `e`:

    2 HR PARKING, PERMITS EXEMPT: MON-FRI, 8AM-6PM

The grid shows time-limited hours as `W`, and exempt hours with a small `w` or `p`.

The tip row gives some hours, and the rule that they'd get to save a line. Press `y` to take the tip, and `u` if you want the old grid back. Nothing is saved until you press `s`. `y` works once the row has been up for a second with no other `y`, so a double tap or a held key takes one tip at most. A tip that says `and 2 more` has changes that its row doesn't show, so it offers only `v`, and `y` won't take it there. Press `v` to see them all, and then `y`.

If another window or an edit by hand has put another sign in the file, `s` writes nothing and warns on the top row. Press `s` again to replace that sign. For the first half second `s` is ignored, so a double tap replaces nothing.

## Reading a sign
Time that no line mentions is free. Hours belong to the day that they start on. `12AM` starts a day, and `MIDNIGHT` ends it. A line that says `(EXCEPT AS ABOVE)` or `ALL OTHER TIMES` gives way to the lines above it. `2 HR PARKING` is open to anyone without paying, for up to two hours. Where a line says `PERMITS EXEMPT`, a permit holder neither pays nor has a limit. The strictest rule comes first, unless the program finds another order that saves a line.

You can edit the file by hand. It's refused, with the line's number and the reason, if a line would have no effect, or if a day after `EXCEPT` isn't among the days before it.

## How sure it is
**Proved**

These proofs stop short of the keyboard and the screen. What each key does, how one key's result is handed to the next, and the words that show a time, a tip, a change or a sign are only tested.

*The leave-by time*
- For any grid, driver and minute of arrival, it's the first minute at which staying would break a rule. If there's no leave-by time, staying never would. The proof has its own list of who may park, who is exempt and how long each limit lasts.
- A driver who obeys it is never in a no-parking period, or in one that's kept for someone else. Nor do they stand in a paid period without paying, unless it exempts their permit.
- They never outstay a limit within one period, unless it exempts their permit. A limit starts again when the rule changes, so a stay through several periods can be longer than any of their limits.
- Giving exemptions never changes the time for a driver without a permit, and never makes a permit holder's earlier.

*Changing the grid*
- The grid changes only when you paint (which includes `e`), undo or approve.
- Painting alters just the selected half hours. `e` alters only the exemption of the paid and time-limited ones: all get it if any lacked it, and otherwise all lose it. Which half hours a block selects, when it ends and which rule a brush paints are only tested.
- A suggestion lists every half hour that would change and no other, each with its rule before and after. Approving the one that you're viewing gives exactly its grid.
- The tip is the suggestion that `v` shows first. Approving it in the editor makes its change if it has only one, and otherwise leaves the grid alone. No other half hour changes, and the cursor, the block and the limit stay.
- Undo gives back the grid from before the latest change that hasn't been undone, and does nothing if there isn't one.

*The file*
- The editor starts only if your file is missing or reads as a sign.
- Every line of a file that opens is true of some half hour of its grid, going by the rule and the hours that the reading code finds in that line. Finding those, checking the days after `EXCEPT`, and that a good sign isn't refused are only tested.
- Nothing but a save writes a file. It writes the current sign's text to your file, and counts as saved only if the write succeeded.
- A save first reads the file again. It goes ahead if the file is missing, or holds the current grid, the one that you last saved (or opened, if you haven't saved), or the one that you're being warned about. If it holds any other sign, the save writes nothing and warns about that sign. If it isn't a sign, the save writes nothing.
- A change that another window or program makes in the instant between that reading and the write can still be lost.

*The sign's lines*
- The text that's saved is made from the same lines that the screen is given. That it has them in the same order is only tested.
- A rule comes straight after a milder one only where one of its lines gives way to that rule. The proof has its own list of which rule is the stricter.
- Putting the lines in order never makes a sign longer. It may still not be the shortest possible.

**Checked on every call**
- Each sign's text is read back and compared with the grid before it's shown or saved. The reading code has its own names for rules and days. If the two ever differed, the key would be undone and an error shown, or the program would stop as it opened the file.
- A suggestion is offered only after its sign has been written and has fewer lines, and its change has been measured as small. That measure is proved to accept just the changes of at most an hour of any day and three hours of the week.

**Only tested**
- That the words mean to a person what the reading code takes them to mean.
- The leave-by words. Every day and time, and every length of stay, is read back. On drawn grids, each driver's row is read off the screen and compared with the proved time, and the rows of drivers without a permit are compared with and without exemptions.
- That approving does what the screen lists, which is read off the smallest window, and that `y` does nothing until the suggestion has been drawn, even if it was typed during a slow key. The program can't tell when a remote terminal shows what it drew.
- That the tip row offers `y` just if `y` can take it, that `y` does what the row says, which is read off the smallest window, and that it does nothing if the window cuts off its hours or its rule.
- That `y` takes a tip just if its row has been up for a second, with the same grid and no other `y`. Drawn keys at drawn speeds are compared with a model.
- That Alt and a character does just what Esc does. Every printable ASCII character is tried in the editor, in a suggestion's view and at the question about quitting.
- That the warning is drawn and stays up, and that `s` does nothing until half a second after it has been drawn. Two windows and edits by hand take drawn turns on one file, and are compared with a model after every key.
- That the top row shows why a save failed at 80 columns, whatever the reason and the file's name.
- That her own failed save brings no warning.
- That a file in a missing folder is refused at the start, and that a pipe or a device is refused without waiting, at the start or at a save.
- That a rule's lines stay together, and that a sign leaves the order only to save a line. On grids of up to five rules, signs are compared with every order that would put a stricter rule higher.
- That no line of a sign could be left out.
- That signs are short and that suggestions are found. Both are searches, which can miss the best answer. A test puts a small slip in 150 ordinary curbs, and expects a suggestion that wins back any line that it costs.
- That a failing disk or a power cut leaves the old sign or the new one, and that `q` then asks first unless the file holds her sign.
- The rest of the keys, and of what's drawn.
