# Reviews

## 2027-01-07, at 0497398
One small bug was found, and none in the timecodes, the steps or the pre-roll.

### Bugs
1. **Ctrl-U doesn't clear the text once the cursor has moved left.**
   - Input: open examples/documentary.txt, type `10203`, press Left twice and then Ctrl-U, type
     `500` and press Enter.
   - Right answer: 150, as it is without the two Lefts. README.md says that "Ctrl-U clears the
     text", and the screen's last line says "Ctrl-U clear".
   - What it did: `03` stayed in the field, so the text became `50003`. It printed 8993, which is
     00:05:00;03, and exited with 0. The field and the row did show that text and that frame. After
     Home, Ctrl-U clears nothing at all.

### For the owner to decide
Each of these follows README.md or NOTES.md, but could send the player somewhere unexpected.
- **A marker that's found by its full timecode has no pre-roll.** With `--pre-roll 60` in
  examples/broadcast.txt, `music` prints 4499, and so does `1020` and then Down, but `10203` prints
  4559. All three choose "Music in", and the ticket wants the pre-roll "whether I found it by
  typing" or not. If two markers share the typed frame, the second has it and the first doesn't.
  This is NOTES.md's first open question.
- **A pre-roll that's cut short isn't pointed out.** There, `bars` prints 0, with no run-up. This is
  the second open question.
- **A name that's all digits doesn't come first among the markers.** NOTES.md says that "101" is
  reached by `101` and then Down, but ties go in timeline order. With `00:00:10;00 101A` and
  `00:00:30;00 101`, one Down and Enter print 300, and not 900. An earlier marker at 10:10:00;00
  comes ahead of it too, whatever it's called.
- **Case never chooses between two names.** With `00:00:10;00 Take a` and `00:00:20;00 Take A`,
  typing `Take A` prints 300.
- **One semicolon turns off the warning about colons.** A list with `01:00:00:00 x` and
  `01:10:00;00 y` shows none, and `x` prints 107892, where non-drop would be 108000.
- **Only LF and CR end a line.** If two markers are parted by U+2028, U+0085 or a form feed, the
  second becomes part of the first one's name. Typing its name prints the first one's frame.

### What was tried
All of it was through the built program, on a terminal.
- 2,500 random timelines, playheads and pre-rolls against a separate model, with names, Down,
  timecodes and steps, mostly at the edges of minutes, hours and the timeline. All agreed.
- 45 names in many scripts, composed and decomposed, and typed in either case. Each was found,
  except that `STRASSE` doesn't find "Straße", nor `FINAL` a name with the ligature ﬁ.
- Clicks, the wheel, paging, a resize, pastes, keys after Enter, and 400 random runs of keys.
  Screens from 20 to 80 columns and down to 3 rows, with wide, long and control characters in names.
- Odd values and repeats of both options. The last of a repeated option wins.
- Lists that are empty, cut short, doubled, not UTF-8, linked, piped, or replaced while open.
- SIGTERM, and output that's full or closed. The latter says so and exits with 101, which isn't
  among README.md's exit codes.
- 86,400 markers with accented names, where no run took over 4 seconds, and a name of 160 KB.
