# Notes

## Open questions
- Is "I" the capital of Turkish "ı", and "İ" of "i"? Rule 16 would then make "kır" and "kir" one
  name, since both are "KIR", and typing one could land on the other, against rule 8. So "I" pairs
  only with "i". The same markers are listed either way, but "IŞIK" counts as "ışık" with other
  accents, so it can go below another name that differs only in accents.

## Rules that must always hold
1. A frame number turned into its label and back is the same frame.
2. Labels rise with frame numbers, and the only ones left out are the first two of each minute that
   isn't a tenth minute.
3. A typed label that's skipped lands on the next label that exists. Any other stays where it is.
4. Digits are read from the right as frames, seconds, minutes and hours, and a field that's out of
   range is refused and never carried.
5. When I type a timecode or a step and press Enter, I land on that frame, or nowhere if it's
   refused. A marker that only looks like it never takes the jump.
6. No jump leaves the timeline, and counting the printed number of frames from its start gives the
   label on the row that I chose, which is the one after "from" if it has two. If I cancel, nothing
   is printed.
7. Every marker that matches what I typed is listed once, with the characters that matched lit. One
   that a step lands on is listed for its frame, so it has nothing lit.
8. When I type a marker's whole name, and it doesn't read as a timecode or a step, Enter takes me to
   a marker with that name, less any pre-roll, whatever the others are called.
9. Swapping one of the quotes or dashes that README.md lists for its plain form, in a name or in
   what I type, never changes which markers are listed, their order, or where Enter takes me.
10. The warning about colons changes no jump, and only the frame's number is printed.
11. A step, and then the opposite step from where I landed, brings me back to the same frame.
12. A list with no start or end, opened without `--at`, is a timeline of the whole day: its numbers
    count from 00:00:00;00, missing hours are zero, nothing is a step, and no ends are shown.
13. The number on the row that I choose is the number that's printed.
14. A pre-roll never changes which markers are listed, their order, or which characters match.
15. Without `--pre-roll`, or with 0, every row lands on its own frame, and none shows "from".
16. Changing the case of a name's letters never changes which markers are listed, their order, or
    where Enter takes me.
17. A marker that's listed for its name shows a lit character of it, if the row has ten columns for
    the name.

## Other rules
- The rate is 29.97 fps, so frames run from 00 to 29. Hours run from 00 to 23.
- Text that's only digits and the separators `:`, `;` and `.` is a timecode. With `--at`, a `+` or
  `-` directly before one makes a step. Anything else is matched against names alone, so `act 2`,
  `+` and `+ 3` are names. Spaces around the text are ignored.
- With separators, a timecode has up to four fields of up to two digits. An empty field is zero, so
  `5..` is five minutes. Without them, all the digits before the last six are the hours.
- A typed timecode's row comes first: the markers on that frame, or else the frame itself, or else
  why it's refused. Below it are the markers that have those digits in order in their timecodes, or
  that text in their names. So a marker named "101" is reached by `101` and then Down. Text with a
  long field or a fifth one, such as `102:03`, is only looked for in names.
- A timecode has no hours if it's at most six loose digits, or at most three fields. It then takes
  the earliest hour that puts it inside the timeline, after snapping. Typed hours are kept, even if
  they're zero or empty. The rows below go by the typed digits, without the hour that was taken.
- A field that's out of range is refused before a timecode or a step is refused for leaving the
  timeline. The notice of a snap shows the hour that was taken, and a refusal or a step has none.
- A step's rows begin as a timecode's do. Below them are the other markers that its text, with the
  sign, finds as a name, grouped and lit as for any name.
- A jump may go past the last marker, as far as the timeline's end.
- Invisible characters, such as direction marks and soft hyphens, are left out of what's typed or
  pasted, and make no difference to a name's group. Joiners and a flag's tags still count, since
  they change how a word is drawn.
- Names match whatever their case or accents, and typed words match in any order.
- Case never chooses between two names, so "Take a" and "Take A" are one name. A letter's other case
  is the one letter that Unicode's default rules pair it with, so that of "ß" isn't "SS".
- When the text is a name, the matches are ranked in three groups. Words are parted by tabs or
  any kind of space, however many, and those around a name are ignored.
  1. The name has exactly the typed words, in order. Those that also have just the typed accents or
     other marks go first, so "Resume" and "Résumé" each lead to their own marker.
  2. Each typed word begins a word of the name, a later one each time. A typed word that ends in a
     digit, of any script, doesn't count where another follows, so `1` begins "1A" but not "11".
     One that starts with a digit may also come after one leading `#`, leading zeros of any script,
     or the `#` and then the zeros. So `1` begins "01", "#1" and "#001B", but not "010" or "#11".
  3. Every other match.
- In the first two groups, the beginnings that matched are lit, in the earliest words that serve. A
  `#` or a zero that's passed over isn't lit.
- Within a group, better matches go first, and names that match equally well go shortest first.
  A letter with its accents counts as one character, as does an emoji, and an invisible character
  as none. Other ties, and the list with nothing typed, are in timeline order, and markers on one
  frame keep the file's order. An accent that's typed alone lists every marker in that order too,
  with nothing lit.
- If neither `/` nor `+` is typed, a name ranks as it would with a plus for each slash, below a
  timecode too. A typed one doesn't find the other, and a slash may then change a name's place.
- The rows below a timecode aren't grouped, even if it's refused. Better matches go first, and those
  that match equally well go in timeline order, however long their names are.
- Changing the text selects the first row again. Enter does nothing on a refusal or an empty list.
- Ctrl-Y or Ctrl-_ brings back what Ctrl-U cleared, if the cursor was at the end of the text.
- In the list, a timecode has four fields of two digits, with any of the three separators, and is
  always read as drop-frame. A name may be empty or repeated, and the list may be empty.
- The warning about colons shows if the list has a marker, and every marker's timecode is written
  with colons alone. Names, comments, the start, the end and what's typed have no say. It replaces
  the dividing line above the rows, so it hides no count, notice or row, and paging and clicks land
  where they would.
- The list is plain lines, and no editing program's own export is read. A skipped label in it is
  refused and never snapped, since it suggests that the list isn't drop-frame.
- A line of the list ends with LF, CR LF or CR alone, and they may be mixed.
- A `start` or `end` line has spaces or tabs after its word. It's wrong if it's the second of its
  kind, if a marker couldn't have its timecode, or if anything follows that, even a comment.
- The first line of the list that's wrong in itself is reported with its number, and the picker
  doesn't open. If there's none, an end before the start is reported at the end's line, or else the
  file's first marker that's outside the timeline.
- The timeline's ends and the playhead are shown in the top border, so they take no row and hide
  nothing. The ends are shown if the list gives either, even as the default.
- `--at` is compared with the timeline once the list is read, so a wrong list is reported before a
  number that's out of range.
- Only the first row of a typed timecode or step goes without the pre-roll, however it comes to be
  selected. Every marker below it has the pre-roll, even a second one on that same frame.
- A pre-roll may be longer than the timeline. One that's wrong is reported before the list is read.
- A row that's too wide gives up its name first, and then the landing's label.
- A name is cut at its end, unless that would hide a matched character. Then a later stretch is
  shown, with "…" at each cut. It has all the matched characters if they fit together, and else the
  last one. It runs to the name's end if there's room for that too, and otherwise has them in its
  middle. A tab counts as eight columns in this.
- If no stretch has room for the last matched character, the name is cut at its end. In ten
  columns, that only happens to a character that's over eight columns wide.
