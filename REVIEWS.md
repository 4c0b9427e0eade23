# Reviews

## 2027-01-09, of 9057995
One small bug was found. No sign, leave-by time, tip or saved file was wrong by the rules in NOTES.md.

### Bug: a long file name hides why a save failed
- **Input:** In a window of 80 by 24, open a sign named `Documents/parking-signs/2027/north-district/elm-street-100-block-east-side.txt`. In another editor, add the line `ask Dana about Sunday` to that file. Press `n` and `s`.
- **Right answer:** The save fails and says why, as NOTES.md has it. Only a window under 80 by 18 may cut things off, and she needs the reason to know that she should mend or move the file.
- **What it did:** The top row is `NOT SAVED: Documents/parking-signs/2027/north-district/elm-street-100-block-eas…`, and the reason is nowhere on the screen. It appears in a window of 160 columns. Nothing is lost.

### For the owner to decide
NOTES.md allows each of these, but each could hurt someone.
1. **A double tap on `y` can remove an unrelated rule.** Open the ticket's late Saturday with `NO PARKING: TUE, 8AM-9AM` added. Press `v`, and then `y` twice, 0.1 s apart. The first mends Saturday. The second takes the next tip, which makes Tuesday's no-parking hour free, and no message says so. On another sign, `y` repeated as a held key removed three one-hour rules in under half a second. `u` gives each back, if she notices. This bears on the second open question in NOTES.md.
2. **A stricter period can lengthen a stay,** since a limit starts again whenever the rule changes. Under `2 HR PARKING: MON-FRI, 8AM-6PM`, paint MON 10:30AM-11AM as 1 HR PARKING. A car that arrives at 8:30AM is told `Leave by MON 1PM 4h 30m 2 HR limit is up`. With 2 hours from 9AM to 2PM, and 1 hour from 11AM to noon, a 9AM arrival has `No need to leave`. Would a warden agree?
3. **A window still says `saved` after its file has been replaced or deleted,** and `q` then quits without asking, though the screen had the only copy of that sign.
4. **Two windows that save at the same instant both say `saved`,** with no warning, and one sign is lost. It happened in 15 of 15 tries when a script pressed both keys. A person would rarely manage it.
5. **Closing the terminal loses unsaved work,** since the sign is printed to the terminal that has gone.
6. **A sign written by hand can come back longer,** and `s` writes the longer one. That happened to 63 of 12,000 random signs of two to five lines, by one or two lines. These three become five:

       FREE PARKING: MON-FRI, 9PM-9AM NEXT DAY
       2 HR PAID PARKING: DAILY, 2AM-NOON (EXCEPT AS ABOVE)
       PERMIT ONLY: MON-SAT, ALL DAY (EXCEPT AS ABOVE)

### What was tried
- 10,000 random grids, with periods over midnight and the end of the week. A separate reader got each grid back from its sign, and no line could be left out. Each of their 11,000 suggestions made just its listed changes and saved a line.
- 5,700 random steps in the built program on a terminal, with about 280 tips and 150 viewed suggestions taken. After each, the sign, the block, all four drivers' rows and any saved file were compared with a separate model.
- Keys typed in bursts, at the question about quitting and during a suggestion. Pasted text, resizing down to 1 by 1, scrolling wrapped lines at 80 by 18, Ctrl-Z and four signals.
- Files that were cut short, doubled, 200,000 lines long, in lower case, or had CRLF, a byte-order mark or odd days and times. Odd names, links, devices and pipes. A file replaced, deleted or relinked while open, two windows on one file, and a write that fails. File permissions weren't tried, as the review ran as root.
- The most ragged grids, with up to all 36 rules. The slowest paint took 0.4 s.
