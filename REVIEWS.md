# Reviews

## 2027-01-09, of 9057995
One small bug was found. No sign, leave-by time, tip or saved file was wrong by the rules in NOTES.md.

### Bug: a long file name hides why a save failed
- **Input:** In a window of 80 by 24, open a sign named `Documents/parking-signs/2027/north-district/elm-street-100-block-east-side.txt`. In another editor, add the line `ask Dana about Sunday` to that file. Press `n` and `s`.
- **Right answer:** The save fails and says why, as NOTES.md has it. Only a window under 80 by 18 may cut things off, and she needs the reason to know that she should mend or move the file.
- **What it did:** The top row is `NOT SAVED: Documents/parking-signs/2027/north-district/elm-street-100-block-eas…`, and the reason is nowhere on the screen. It appears in a window of 160 columns. Nothing is lost.

### For the owner to decide
NOTES.md allows each of these, but each could hurt someone.
1. **A double tap on `y` can remove an unrelated rule.** Open the ticket's late Saturday with `NO PARKING: TUE, 8AM-9AM` added. Press `v`, and then `y` twice, 0.1 s apart. The first mends Saturday. The second takes the next tip, which makes Tuesday's no-parking hour free, and no message says so. On another sign, `y` repeated as a held key removed three one-hour rules in under half a second. `u` gives each back, if she notices. This bears on the second open question in NOTES.md.
2. **A stricter period can lengthen a stay,** since a limit starts again whenever the rule changes. Under `2 HR PARKING: MON-FRI, 8AM-6PM`, paint MON 10:30AM-11AM as 1 HR PARKING. A car that arrives at 8:30AM is told `Leave by MON 1PM 4h 30m 2 HR limit is up`. With 2 hours from 9AM to 2PM, and 1 hour from 11AM to noon, a 9AM arrival has `No need to leave`. Would a warden agree?
3. **A window still says `saved` after its file has been replaced or deleted,** and `q` then quits without asking, though the screen had the only copy of that sign.
4. **Two windows that save at the same instant both say `saved`,** with no warning, and one sign is lost. It happened in 15 of 15 tries when a script pressed both keys. A person would rarely manage it.
5. **Closing the terminal loses unsaved work,** since the sign is printed to the terminal that has gone.
6. **A sign written by hand can come back longer,** and `s` writes the longer one. That happened to 63 of 12,000 random signs of two to five lines, by one or two lines. These three become five:

       FREE PARKING: MON-FRI, 9PM-9AM NEXT DAY
       2 HR PAID PARKING: DAILY, 2AM-NOON (EXCEPT AS ABOVE)
       PERMIT ONLY: MON-SAT, ALL DAY (EXCEPT AS ABOVE)

### What was tried
- 10,000 random grids, with periods over midnight and the end of the week. A separate reader got each grid back from its sign, and no line could be left out. Each of their 11,000 suggestions made just its listed changes and saved a line.
- 5,700 random steps in the built program on a terminal, with about 280 tips and 150 viewed suggestions taken. After each, the sign, the block, all four drivers' rows and any saved file were compared with a separate model.
- Keys typed in bursts, at the question about quitting and during a suggestion. Pasted text, resizing down to 1 by 1, scrolling wrapped lines at 80 by 18, Ctrl-Z and four signals.
- Files that were cut short, doubled, 200,000 lines long, in lower case, or had CRLF, a byte-order mark or odd days and times. Odd names, links, devices and pipes. A file replaced, deleted or relinked while open, two windows on one file, and a write that fails. File permissions weren't tried, as the review ran as root.
- The most ragged grids, with up to all 36 rules. The slowest paint took 0.4 s.

## 2027-01-09, of 7d2dcfb
A second review of the same code, which looked where the first didn't. No new bug was found. The bug and the six questions above are still open.

### For the owner to decide
Each of these is deliberate or allowed, but could hurt someone.
1. **Alt and a letter paints.** Open `NO PARKING: MON-FRI, 7AM-9:30AM` and press Alt-F, which is also what a Mac's Terminal sends for Option-Right. MON 9AM-9:30AM becomes free, and a driver is told `Leave by TUE 7AM`. Alt-E and Alt-N change rules too, though Ctrl-F and Ctrl-N do nothing. A comment in main.stet chooses this, but neither README.md nor NOTES.md says it. A key whose bytes arrive 0.1 s apart, as they might on a poor remote link, is read as a letter too: End painted free, and Left at the question about quitting discarded the sign. Does rule 4 allow that?
2. **The grid doesn't always show the rule that a tip would replace,** which is the ticket's reason for not naming it. The grid for this sign is the same as for its second line alone, in every letter, color and underline, at 100 by 24:

       15 MIN PAID PARKING: FRI, 7PM-8PM
       2 HR PAID PARKING: MON-FRI, 9AM-8PM (EXCEPT AS ABOVE)

   So `Tip: FRI, 7PM-8PM → 2 HR PAID PARKING` seems to change nothing on the grid, and `y` drops the 15-minute limit. The sign's lines show it, unless they're scrolled away.
3. **About half of all tips say `y approve`, and then refuse `y`.** Of 3,617 tips on random curbs, 1,876 had `and 1 more` or more. At 80 columns the row can also lose the key that works: with Sunday as late as the late Saturday, it ends `y approve  v …`. Nothing is changed, and the bottom row then says to press `v`. This bears on the first open question in NOTES.md.
4. **A tip can alter a rule to save a line that needs no change at all.** These four lines open as five:

       2 HR PAID PARKING: MON-FRI, NOON-1PM
       2 HR PAID PARKING: SAT, 9AM-5PM
       LOADING ONLY: MON, 7AM-3PM (EXCEPT AS ABOVE)
       PERMIT ONLY: ALL OTHER TIMES

   The tip `MON, NOON-1PM → LOADING ONLY saves 1 line` then gives up Monday's paid hour to get back to four. At least 22 of the 3,617 tips were like that. It follows from question 6 above.
5. **Words in a hand-written file that have no effect are dropped without warning.** `NO PARKING: MON-FRI EXCEPT WED, SAT, 9AM-5PM` opens with Saturday free, since all that follows `EXCEPT` is taken as an exception, even a day outside the range. `NO PARKING: TUE, 8AM-10AM (EXCEPT AS ABOVE)` vanishes under `PAID PARKING: MON-FRI, 8AM-6PM`. The top row says `saved`, and `s` would write the sign without them.

### What was tried
- The order of lines, on 24,000 random curbs, against a separate search through every order. No sign had a line for free time without need, and each of the rest had the strictest order that its length allows. 198 could have been shorter: 180 by one line, 16 by two and 2 by three. Moving 8,000 curbs by a day never changed a sign's length.
- Missed tips, on 4,700 curbs of up to 11 lines. Every small move of a period's start or end was tried, on one day and on all that share it, and none saved more than the tip.
- A search for the slowest grid. It found a sign of 15 lines on which a change takes 1.7 s, four times as long as on the most ragged grids.
- File permissions, with root's power to ignore them dropped: read-only and unreadable files, and folders that can't be written, listed or entered. Each was saved, or refused with its reason and left as it was. A save keeps the file's mode, and leaves the old sign under a second hard link.
- A folder that's renamed, or deleted and restored, while its sign is open. The default file as a link to another folder. Odd command lines, redirected input and output, other values of `TERM`, and no color.
- About 30 other keys and terminal replies, such as function keys, the keypad and mouse reports. The warning in windows down to 80 by 2 and 10 by 24, scrolling as a sign shrinks, Ctrl-C at the question and during a suggestion, and both of README.md's walk-throughs.
