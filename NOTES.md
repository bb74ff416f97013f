# Notes

## Rules that must always hold
1. A frame number turned into its label and back is the same frame.
2. Labels rise with frame numbers, and the only ones left out are the first two of each minute that
   isn't a tenth minute.
3. A typed label that's skipped lands on the next label that exists. Any other stays where it is.
4. Digits are read from the right as frames, seconds, minutes and hours, and a field that's out of
   range is refused and never carried.
5. When I type a timecode or a step and press Enter, I land on that frame, or nowhere if it's
   refused. A marker that only looks like it never takes the jump.
6. A step, and then the opposite step from where I landed, brings me back to the same frame.
7. When I type a marker's whole name, and it doesn't read as a timecode or a step, Enter takes me to
   a marker with that name, less any pre-roll, whatever the others are called.
8. No jump leaves the timeline. Only the number on the row that I choose is printed, and counting
   that many frames from the start gives the row's label, which is the one after "from" if it has
   two. If I cancel, nothing is printed.
9. Every marker that matches what I typed is listed once, with the characters that matched lit. If
   it's listed for its name, and the row has ten columns for the name, a lit character is in view.
   One that a step lands on is listed for its frame, so it has nothing lit.
10. Which markers are listed, their order, and where Enter takes me never change with the case of a
    name's letters. Nor do they change if a quote or a dash that README.md lists is swapped for its
    plain form, in a name or in what I type.
11. A pre-roll never changes which markers are listed, their order, or which characters match.
12. The warning about colons changes no jump.

## Other rules
These are the ones that neither SPEC.md nor README.md gives.

**Reading what's typed**
- Spaces around the text are ignored. So are invisible characters, such as direction marks and soft
  hyphens, which make no difference to a name's group either. Joiners and a flag's tags still count,
  since they change how a word is drawn.
- A timecode's separators are `:`, `;` and `.`. Text that's neither a timecode nor a step, such as
  `act 2`, `+` or `+ 3`, is matched against names alone.
- With separators, a timecode has up to four fields of up to two digits. An empty field is zero, so
  `5..` is five minutes. Without them, all the digits before the last six are the hours, which run
  from 00 to 23.
- A field that's out of range is refused before a timecode or a step is refused for leaving the
  timeline.
- The notice of a snap shows the hour that was taken. A refusal or a step has no such notice.
- A jump may go past the last marker, as far as the timeline's end.

**The rows for a timecode or a step**
- If no marker is on the frame, the first row is the frame itself, or else why it's refused.
- Below a timecode, even a refused one, are the markers that have its digits in order in their
  labels, or its text in their names. So a marker named "101" is reached by `101` and then Down.
  These rows go by the typed digits, without the hour that was taken, and aren't grouped as names
  are. Text with a long field or a fifth one, such as `102:03`, is only looked for in names.
- The markers below a step are found by its text with the sign, and grouped and lit as for any name.
- The first row goes without the pre-roll however it comes to be selected. A second marker on that
  same frame has the pre-roll.

**The rows for a name**
- Names match whatever their accents, and typed words match in any order.
- Words are parted by tabs or any kind of space, however many, and those around a name are ignored.
- A letter's other case is the one letter that Unicode's default rules pair it with, so that of "ß"
  isn't "SS".
- A typed word that ends in a digit, of any script, doesn't begin a word where another digit
  follows, so `1` begins "1A" but not "11". One that starts with a digit passes over only one
  leading `#`, leading zeros of any script, or the `#` and then the zeros. So `1` begins "#001B",
  but not "010" or "#11".
- If the typed words begin a name's, those beginnings are lit, in the earliest words that serve. A
  `#` or a zero that's passed over isn't lit.
- In a name's length, a letter with its accents counts as one character, as does an emoji, and an
  invisible character as none.
- With nothing typed, or an accent alone, every marker is listed in timeline order, with nothing
  lit.
- If neither `/` nor `+` is typed, a name ranks as it would with a plus for each slash, below a
  timecode too. A typed one doesn't find the other, and a slash may then change a name's place.

**The keys and the screen**
- Changing the text selects the first row again. Enter does nothing on a refusal or an empty list.
- Ctrl-Y or Ctrl-_ brings back what Ctrl-U cleared, if the cursor was at the end of the text.
- The timeline's ends and the playhead are in the top border, so they take no row and hide nothing.
  The ends are shown even if the one that the list gives is the default.
- The warning about colons needs at least one marker, and names, comments, the start, the end and
  what's typed have no say in it. It replaces the dividing line above the rows, so it hides no
  count, notice or row, and paging and clicks land where they would.
- A row that's too wide gives up its name first, and then the landing's label.
- A later stretch of a long name has "…" at each cut. It has all the matched characters if they fit
  together, and else the last one. It runs to the name's end if there's room for that too, and
  otherwise has them in its middle. A tab counts as eight columns in this.
- If no stretch has room for the last matched character, the name is cut at its end. In ten
  columns, that only happens to a character that's over eight columns wide.

**The marker list and the options**
- The list is plain lines, and no editing program's own export is read. A line ends with LF, CR LF
  or CR alone, and they may be mixed.
- A timecode there has four fields of two digits, with any of the separators. A skipped label is
  refused and never snapped, since it suggests that the list isn't drop-frame.
- A name may be empty or repeated, and the list may be empty.
- A `start` or `end` line has spaces or tabs after its word. It's wrong if a marker couldn't have
  its timecode, or if even a comment follows that.
- The first line that's wrong in itself is reported with its number, and the picker doesn't open. If
  there's none, an end before the start is reported at the end's line, or else the file's first
  marker that's outside the timeline.
- A wrong pre-roll is reported before the list is read, and a wrong list before an `--at` that's out
  of range.
- A pre-roll may be longer than the timeline.
