# Reviews

## 2027-01-07, at 0497398
One small bug was found, and none in the timecodes, the steps or the pre-roll.

### Bugs
1. **Ctrl-U doesn't clear the text once the cursor has moved left.**
   - Input: open examples/documentary.txt, type `10203`, press Left twice and then Ctrl-U, type
     `500` and press Enter.
   - Right answer: 150, as it is without the two Lefts. README.md says that "Ctrl-U clears the
     text", and the screen's last line says "Ctrl-U clear".
   - What it did: `03` stayed in the field, so the text became `50003`. It printed 8993, which is
     00:05:00;03, and exited with 0. The field and the row did show that text and that frame. After
     Home, Ctrl-U clears nothing at all.

### For the owner to decide
Each of these follows README.md or NOTES.md, but could send the player somewhere unexpected.
- **A marker that's found by its full timecode has no pre-roll.** With `--pre-roll 60` in
  examples/broadcast.txt, `music` prints 4499, and so does `1020` and then Down, but `10203` prints
  4559. All three choose "Music in", and the ticket wants the pre-roll "whether I found it by
  typing" or not. If two markers share the typed frame, the second has it and the first doesn't.
  This is NOTES.md's first open question.
- **A pre-roll that's cut short isn't pointed out.** There, `bars` prints 0, with no run-up. This is
  the second open question.
- **A name that's all digits doesn't come first among the markers.** NOTES.md says that "101" is
  reached by `101` and then Down, but ties go in timeline order. With `00:00:10;00 101A` and
  `00:00:30;00 101`, one Down and Enter print 300, and not 900. An earlier marker at 10:10:00;00
  comes ahead of it too, whatever it's called.
- **Case never chooses between two names.** With `00:00:10;00 Take a` and `00:00:20;00 Take A`,
  typing `Take A` prints 300.
- **One semicolon turns off the warning about colons.** A list with `01:00:00:00 x` and
  `01:10:00;00 y` shows none, and `x` prints 107892, where non-drop would be 108000.
- **Only LF and CR end a line.** If two markers are parted by U+2028, U+0085 or a form feed, the
  second becomes part of the first one's name. Typing its name prints the first one's frame.

### What was tried
All of it was through the built program, on a terminal.
- 2,500 random timelines, playheads and pre-rolls against a separate model, with names, Down,
  timecodes and steps, mostly at the edges of minutes, hours and the timeline. All agreed.
- 45 names in many scripts, composed and decomposed, and typed in either case. Each was found,
  except that `STRASSE` doesn't find "Straße", nor `FINAL` a name with the ligature ﬁ.
- Clicks, the wheel, paging, a resize, pastes, keys after Enter, and 400 random runs of keys.
  Screens from 20 to 80 columns and down to 3 rows, with wide, long and control characters in names.
- Odd values and repeats of both options. The last of a repeated option wins.
- Lists that are empty, cut short, doubled, not UTF-8, linked, piped, or replaced while open.
- SIGTERM, and output that's full or closed. The latter says so and exits with 101, which isn't
  among README.md's exit codes.
- 86,400 markers with accented names, where no run took over 4 seconds, and a name of 160 KB.

## 2027-01-07, at 155fcbd
This second review looked where the one above didn't. It found two small bugs, both in the order of
names. In each, the number that's printed is still the one on the selected row. No code has changed
since the review above, so its bug is still open.

### Bugs
1. **A capital inside a word chooses between two names, even against the case that was typed.**
   - Input: a list with `00:00:10;00 Voiceover` and `00:00:20;00 VoiceOver`. Type `Voiceover` and
     press Enter.
   - Right answer: 300. NOTES.md says that "Case never chooses between two names", so these are one
     name and go in timeline order. The first is also just what was typed.
   - What it did: it put "VoiceOver" first and printed 600. It prints 300 if the second marker is
     "Voiceover" or "VOICEOVER". "Youtube cut" loses to a later "YouTube cut" in the same way.
2. **A shorter name doesn't go first if it has letters that aren't ASCII.**
   - Input: a list with `00:00:10;00 Interview Иван` and `00:00:20;00 Interview Robert`. Type
     `interview` and press Enter.
   - Right answer: 300, as it is with "Interview Ivan". NOTES.md says that "names that match equally
     well go shortest first", and the first name is both shorter and earlier.
   - What it did: it put "Interview Robert" first and printed 600. Likewise "Interview Zoë" goes
     below a later "Interview Tom", where "Interview Zoe" stays above it.

### For the owner to decide
README.md and NOTES.md rule out none of these. Where two names are given, they're at 00:00:10;00
and 00:00:20;00.
- **A second Enter in README.md's loop sends the player to the first marker.** `music` and then
  Enter twice, up to 0.2 seconds apart, gives "seek 4559" and then "seek 0". The next picker opens
  at once, with its first row selected whatever `--at` says, and the playhead's place is lost.
- **A slash makes a name a worse match.** With "Music in (L/R)" and "Musical interlude", `music in`
  prints 600. With "(L+R)" it prints 300. "Interview w/ Tom" drops below longer names too.
- **A take's number isn't recognized after a zero or a `#`.** `take 1` prefers "Take 10" to a later
  "Take 01", and "Take #11" to a later "Take #1 alt".
- **A long name is cut at its end, even if that's what matched.** At 80 columns with
  `--pre-roll 60`, `take 2` finds "Interview with the harbor master at the lamp room, take 2", but
  its row has nothing lit, and the name looks the same as take 1's.
- **With 6 rows or fewer, Enter jumps though no row can be seen.**
- **A list with hundredths of a second gets no warning.** `00:00:10.25` is read as frame 25, and
  prints 325. Such a list is only refused if one of its fractions is over 29, or is a skipped label.
- **The picker doesn't open if standard input is redirected,** as in a `while read` loop, or in
  `cat list | jumper /dev/stdin`. It exits with 1 and says "can't use the terminal: the path or the
  operation is invalid", which doesn't say what to change. `jumper <(cat list)` works.
- **A no-break space makes a list wrong, and the message hides why.** After a timecode, or alone on
  a line that looks blank, it gives "a marker has to begin with a timecode". So does the second byte
  order mark where two lists have been joined.

### What was tried
All of it was through the built program, on a terminal.
- README.md's loop, with keys typed ahead and repeated, and each standard stream redirected.
- Ctrl-Z and `fg`, alone, in a pipe and in a script. Inside `$(…)` at a prompt, where the job can't
  be stopped, the picker goes away for a second and comes back with its text.
- SIGHUP, SIGINT, SIGQUIT and a closed terminal, which each end it with no number.
- Undo, yank, Ctrl-W, the keypad's Enter, older mouse codes, drags, and a terminal's own replies.
  Also `TERM=dumb`, `NO_COLOR`, and a terminal that reports no size.
- The order and the lit characters of names with capitals, punctuation, emoji, Korean and Turkish.
- 4,000 random Unicode names, each typed or pasted in full after random editing keys. None panicked.
  All were reached but 21, which were typed with a run of rare spacing marks in another order than
  the list's. Those runs aren't real words, so that isn't counted as a bug.
- Pastes of up to 100 KB into a list of 2,000 markers, where the slowest took 3 seconds. Sent as
  single keys, 500 words took 13 seconds. 300 Downs among 86,400 markers took 7.
- The numbers that the ticket's six cases print, apart from its wrong options, which all agreed.
