import ./helpers { backspace, click, ctrl_u, documentary, down, page_down, page_up, up, wheel_down }
import ./screen { Screen, broadcast_screen, frame_after, jump_after, reel, shots }
import ./screen { chosen_row, drawn_rows, lit_lines }

test "the screen shows the ranked markers, with their timecodes and frames" {
  expect frame_after("int").text().trim_end() == """
    ╭ Jump to ─────────────────────────────────────────────────╮
    │ int                                                      │
    │ 3 of 4 markers                                           │
    │ ──────────────────────────────────────────────────────── │
    │ 00:10:00;00  Intro                               17982   │
    │ 00:01:02;03  Interview with Zoe\u{308}                   1861   │
    │ 00:00:10;00  Print master                          300   │
    │                                                          │
    │                                                          │
    ╰──────────────────────────────────────────────────────────╯
     Enter jump   Up/Down choose   Ctrl-U clear   Esc cancel
    """
}

test "the matched characters are lit" {
  expect lit_lines(frame_after("int")) == ["Int", "Int", "int"]
  expect lit_lines(frame_after("zoe")) == ["Zoe\u{308}"]
  expect lit_lines(frame_after("10203")) == ["10203"]
  expect lit_lines(frame_after("")).is_empty()
}

test "a whole name is the first row with every word lit, and Enter jumps to it" {
  var screen = Screen.new("00:00:40;00 Scene 21 take 1\n00:00:50;00 Scene 21 take 2")
  expect lit_lines(screen.press("SCENE  21 take 2")) == ["Scene21take2", "Scene21take"]
  _ = screen.press("\r")
  expect screen.app.jump == 1500
}

test "in the documentary, the interview with Zoë is as short as Tom's, and comes first" {
  var screen = Screen.new(documentary)
  expect chosen_row(screen.press("int")) == "00:02:18;20 Interview: Zoë Marsh 4156"
  _ = screen.press("\r")
  expect screen.app.jump == 4156
}

test "a curly quote is shown as the list has it, and is lit for a straight one" {
  var screen = Screen.new("""
    00:00:10;00 Tom's take two
    00:00:20;00 Tom’s take
    00:00:50;00 Title “The Keepers”
    """)
  frame = screen.press("Tom's take")
  expect chosen_row(frame) == "00:00:20;00 Tom’s take 600"
  expect lit_lines(frame) == ["Tom’stake", "Tom'stake"]
  expect lit_lines(screen.press(ctrl_u + `"the keepers"`)) == ["“TheKeepers”"]
}

test "a timecode with no marker has a row, and Enter jumps to it" {
  frame = frame_after("100")
  expect chosen_row(frame) == "00:00:01;00 Go to this frame 30"
  expect drawn_rows(frame)[0].contains("00:00:01;00  Go to this frame")
  expect jump_after("100\r") == 30
}

test "a skipped label says where it snaps to" {
  expect frame_after("10000").text().contains("00:01:00;00 is skipped, so it snaps to 00:01:00;02")
  expect jump_after("10000\r") == 1800
  expect not frame_after("100000").text().contains("skipped")
}

test "a refused timecode says why, and Enter does nothing until a marker is chosen" {
  expect chosen_row(frame_after("45")) == "Refused: frames only go up to 29"
  expect jump_after("45\r") is none
  expect jump_after("45\r{down}\r") == 35_964
}

test "a name can't send codes to the terminal" {
  var screen = Screen.new("00:00:00;00 a\x1b[2Jb\x07")
  expect screen.press("").text().contains("a?[2Jb?")
}

test "a screen of any size can be drawn" (columns: u8, rows: u8) {
  var screen = Screen.new(reel, (Int(columns), Int(rows)))
  _ = screen.press("1{down}")
}

const colon_warning = "This list has only colons, but is read as drop-frame"

fn two_acts(last_timecode: Str) -> Text {
  "# reel 1; rough\n01:00:00:00 Start; bars\n{last_timecode} Act 2"
}

test "a list with only colons opens with a warning, and its frames are still drop-frame" {
  var screen = Screen.new(two_acts("01:10:00:00"), (60, 9))
  expect screen.press("").text().trim_end() == """
    ╭ Jump to ─────────────────────────────────────────────────╮
    │ a name, or digits such as 10203                          │
    │ 2 of 2 markers                                           │
    │ This list has only colons, but is read as drop-frame     │
    │ 01:00:00;00  Start; bars                        107892   │
    │ 01:10:00;00  Act 2                              125874   │
    │                                                          │
    ╰──────────────────────────────────────────────────────────╯
     Enter jump   Up/Down choose   Ctrl-U clear   Esc cancel
    """
  _ = screen.press("act\r")
  expect screen.app.jump == 125_874
}

test "the warning stays whatever is typed, beside the count or the notice of a snap" {
  (typed, status) = each(
    ("act", "1 of 2 markers"),
    ("zzz", "0 of 2 markers"),
    ("45", "0 of 2 markers"),
    ("1;2", "0 of 2 markers"),
    ("1010000", "01:01:00;00 is skipped, so it snaps to 01:01:00;02"),
  )
  var screen = Screen.new(two_acts("01:10:00:00"))
  shown = screen.press(typed).text()
  expect shown.contains(colon_warning) and shown.contains(status)
}

test "there's no warning if a timecode has another separator, or there's no marker" {
  var screen =
    Screen.new(each(two_acts("01:10:00;00"), two_acts("01:10:00.00"), "", "# 01:00:00:00 Start"))
  expect not screen.press(each("", "1:2")).text().contains("colons")
}

test "the warning changes no other line and no jump, whatever the keys and the screen's height" (
  choices: List<u8>,
) {
  first_row = click(0)
  keys = ["0", "1", "3", "s", backspace, up, down, page_up, page_down, wheel_down, first_row[..]]
  pressed = choices.first_items(12).map(choice => copy keys[choice % keys.size])
  size = (60, each(1..12))
  var warned = Screen.new(shots().replace(";", ":"), size), usual = Screen.new(shots(), size)
  for key in [Text()] + pressed + ["\r"] {
    without_warning = warned.press(key).text().replace(colon_warning.pad_end(56), "─".repeat(56))
    expect without_warning == usual.press(key).text()
  }

  expect warned.app.jump == usual.app.jump
}

test "the notice of a snap shows the hour that was taken" {
  (typed, status) = each(
    ("590000", "00:59:00;00 is skipped, so it snaps to 00:59:00;02"),
    ("20000", "01:02:00;00 is skipped, so it snaps to 01:02:00;02"),
  )
  var screen = broadcast_screen()
  expect screen.press(typed).text().contains(status)
}

test "a timecode outside the timeline is refused with both its ends, and Enter does nothing" {
  var screen = broadcast_screen()
  frame = screen.press(each("273001", "582929", "1273001", "0010203", ".1.2.3", "280000") + "\r")
  expect chosen_row(frame) == "Refused: the timeline runs from 00:58:30;00 to 01:27:30;00"
  expect not frame.text().contains("snaps")
  expect not screen.session.has_quit() and screen.app.jump is none
}

test "a field that's out of range is refused before the timeline has a say" {
  var screen = broadcast_screen()
  expect chosen_row(screen.press("10275")) == "Refused: frames only go up to 29"
}

test "the screen shows the timeline's ends, and counts frames from its start" {
  var screen = broadcast_screen()
  expect screen.press("").text().trim_end() == """
    ╭ Jump to ─ Timeline 00:58:30;00 to 01:27:30;00 ───────────────────────────────╮
    │ a name, or digits such as 10203                                              │
    │ 6 of 6 markers                                                               │
    │ ──────────────────────────────────────────────────────────────────────────── │
    │ 00:58:30;00  Bars and tone                                               0   │
    │ 01:00:00;00  Cold open                                                2698   │
    │ 01:01:02;03  Music in                                                 4559   │
    │ 01:10:00;00  Act 2                                                   20680   │
    │ 01:12:00;02  +3                                                      24278   │
    │ 01:27:00;02  End credits                                             51250   │
    ╰──────────────────────────────────────────────────────────────────────────────╯
     Enter jump   Up/Down choose   Ctrl-U clear   Esc cancel
    """
  expect chosen_row(screen.press("273000")) == "01:27:30;00 Go to this frame 52148"
}

test "either end is enough to show both, even if it's the default" {
  var screen = Screen.new(each("start 00:00:00;00", "end 23:59:59;29"), (80, 12))
  shown = screen.press("").text()
  expect shown.contains("00:00:00;00 to 23:59:59;29") and shown.contains("0 of 0 markers")
}

test "a timeline of one frame shows its ends beside the warning about colons" {
  var screen = Screen.new("start 01:00:00;00\nend 01:00:00;00\n01:00:00:00 start", (80, 12))
  frame = screen.press("")
  expect frame.text().contains("01:00:00;00 to 01:00:00;00")
    and frame.text().contains(colon_warning)
  expect chosen_row(frame) == "01:00:00;00 start 0"
}

test "the playhead's label is shown, with the timeline's ends if the list has them" {
  var bounded = broadcast_screen(at: 2698), unbounded = Screen.new(reel, (80, 12), at: 1800)
  expect bounded.press("").text().lines()[0]
    == "╭ Jump to ─ Timeline 00:58:30;00 to 01:27:30;00 ─ Playhead 01:00:00;00 ────────╮"
  expect unbounded.press("").text().lines()[0]
    == "╭ Jump to ─ Playhead 00:01:00;02 ──────────────────────────────────────────────╮"
}

test "the ends and the playhead change no other line and no jump, whatever the keys and the size" (
  choices: List<u8>,
) {
  set_time_limit(120s)
  first_row = click(0)
  keys = ["0", "1", "3", "s", backspace, up, down, page_up, page_down, wheel_down, first_row[..]]
  pressed = choices.first_items(12).map(choice => copy keys[choice % keys.size])
  size = (each(30, 80), each(1..12))
  list = shots().replace(";", each(":", ";"))
  var labeled = Screen.new("start 00:00:00;00\n{list}", size, at: 5), usual = Screen.new(list, size)
  for key in [Text()] + pressed + ["\r"] {
    (_, below_title) = labeled.press(key).text().cut('\n')
    expect below_title == usual.press(key).text().cut('\n').1
  }

  expect labeled.app.jump == usual.app.jump
}

test "a step has no notice of a snap, and lights nothing on the marker that it lands on" {
  var screen = broadcast_screen(at: 2698)
  snapped = screen.press("+10000")
  expect chosen_row(snapped) == "01:01:00;02 Go to this frame 4498"
  expect snapped.text().contains("0 of 6 markers") and not snapped.text().contains("snaps")

  on_marker = screen.press("0")
  expect chosen_row(on_marker) == "01:10:00;00 Act 2 20680" and lit_lines(on_marker).is_empty()
  expect lit_lines(screen.press("{ctrl_u}+3")) == ["+3"]
}

test "a step is refused for its fields or for leaving the timeline, and Enter does nothing" {
  outside = "the timeline runs from 00:58:30;00 to 01:27:30;00"
  (typed, reason) =
    each(("-13001", outside), ("+273001", outside), ("+45", "frames only go up to 29"))
  var screen = broadcast_screen(at: 2698)
  expect chosen_row(screen.press("{typed}\r")) == "Refused: {reason}"
  expect not screen.session.has_quit() and screen.app.jump is none
}

test "a marker's row shows where it lands, unless that's its own frame" {
  var screen = broadcast_screen(pre_roll: 60)
  expect screen.press("").text().trim_end() == """
    ╭ Jump to ─ Timeline 00:58:30;00 to 01:27:30;00 ───────────────────────────────╮
    │ a name, or digits such as 10203                                              │
    │ 6 of 6 markers                                                               │
    │ ──────────────────────────────────────────────────────────────────────────── │
    │ 00:58:30;00  Bars and tone                                               0   │
    │ 01:00:00;00  Cold open                           from 00:59:58;00     2638   │
    │ 01:01:02;03  Music in                            from 01:01:00;03     4499   │
    │ 01:10:00;00  Act 2                               from 01:09:58;00    20620   │
    │ 01:12:00;02  +3                                  from 01:11:58;00    24218   │
    │ 01:27:00;02  End credits                         from 01:26:58;00    51190   │
    ╰──────────────────────────────────────────────────────────────────────────────╯
     Enter jump   Up/Down choose   Ctrl-U clear   Esc cancel
    """
}

test "a marker's row has its landing, however it's chosen" {
  (pre_roll, keys, row) = each(
    (60, copy "music", "01:01:02;03 Music in from 01:01:00;03 4499"),
    (60, copy "credits", "01:27:00;02 End credits from 01:26:58;00 51190"),
    (60, copy down, "01:00:00;00 Cold open from 00:59:58;00 2638"),
    (60, click(2), "01:01:02;03 Music in from 01:01:00;03 4499"),
    (61, copy "music", "01:01:02;03 Music in from 01:01:00;02 4498"),
    (62, copy "music", "01:01:02;03 Music in from 01:00:59;29 4497"),
    (1800, copy "act 2", "01:10:00;00 Act 2 from 01:08:59;28 18880"),
    (0, copy "music", "01:01:02;03 Music in 4559"),
  )
  var screen = broadcast_screen(pre_roll: pre_roll)
  expect chosen_row(screen.press(keys)) == row
}

test "a pre-roll that's cut short shows the timeline's start" {
  var screen = Screen.new("start 01:00:00;00\n01:00:01;00 Slate", (80, 12), pre_roll: 60)
  expect chosen_row(screen.press("")) == "01:00:01;00 Slate from 01:00:00;00 0"
}

test "the row of a typed timecode or step, or its refusal, is the same with a pre-roll" {
  (typed, row) = each(
    ("500", "01:00:05;00 Go to this frame 2848"),
    ("10203", "01:01:02;03 Music in 4559"),
    ("+100000", "01:10:00;00 Act 2 20680"),
    ("10275", "Refused: frames only go up to 29"),
    ("273001", "Refused: the timeline runs from 00:58:30;00 to 01:27:30;00"),
  )
  var screen = broadcast_screen(at: 2698, pre_roll: 60)
  expect chosen_row(screen.press(typed)) == row
}

test "nothing in a landing's label is searched or lit" {
  var screen = broadcast_screen(pre_roll: 60)
  expect lit_lines(screen.press("music")) == ["Music"]
  expect screen.press(ctrl_u + each("from", "265800")).text().contains("0 of 6 markers")

  // The landing has some of these digits too.
  below = screen.press("{ctrl_u}2702")
  expect below.text().contains("from 01:26:58;00") and lit_lines(below) == ["2702"]
}

test "at 80 columns a long name is cut, and both labels and the number are whole" {
  (label, landing) =
    each(("00:10:00;00", "from 00:09:59;00    17952"), ("23:59:59;29", "from 23:59:58;29  2589377"))
  letter = each("a", "港")

  // Twenty markers bring up the scrollbar.
  list = "{label} {letter.repeat(100)}\n".repeat(each(1, 20))
  var screen = Screen.new(list, (80, 12), pre_roll: 30)
  row = ui.highlighted_text(screen.press("")).trim_end()
  expect row.starts_with("{label}  {letter.repeat(15)}") and row.contains("…")
  expect row.ends_with("  {landing}")
}

const lamp_room = """
  00:00:10;00 Interview with the harbor master at the lamp room, take 1
  00:00:20;00 Interview with the harbor master at the lamp room, take 2
  """

fn lamp_room_screen() -> Screen { Screen.new(lamp_room, (80, 8), pre_roll: 60) }

test "a long name shows its end if that's what matched, even if its start matched too" {
  var screen = lamp_room_screen()
  frame = screen.press(each("take 2", "int take 2"))
  expect drawn_rows(frame)
    == ["│ 00:00:20;00  …r master at the lamp room, take 2  from 00:00:18;00      540   │"]
  expect lit_lines(frame) == ["take2"]
  _ = screen.press("\r")
  expect screen.app.jump == 540
}

test "long names that differ only after what matched can be told apart" {
  var screen = lamp_room_screen()
  expect drawn_rows(screen.press("take")) == [
    "│ 00:00:10;00  …r master at the lamp room, take 1  from 00:00:08;00      240   │",
    "│ 00:00:20;00  …r master at the lamp room, take 2  from 00:00:18;00      540   │",
  ]
}

test "a long name is cut at its end if that hides nothing that matched" {
  var screen = lamp_room_screen()
  frame = screen.press("int")
  expect drawn_rows(frame) == [
    "│ 00:00:10;00  Interview with the harbor master …  from 00:00:08;00      240   │",
    "│ 00:00:20;00  Interview with the harbor master …  from 00:00:18;00      540   │",
  ]
  expect lit_lines(frame) == ["Int", "Int"]
}

test "a row that's too wide gives up its name first, and then the landing's label" {
  (columns, row) = each(
    (48, "00:00:20;00 …2 from 00:00:18;00 540"),
    (47, "00:00:20;00 … from 00:00:18;00 540"),
    (44, "00:00:20;00 … from 00:00:1… 540"),
  )
  var screen = Screen.new(lamp_room, (columns, 8), pre_roll: 60)
  expect chosen_row(screen.press("take 2")) == row
}

type Shape = narrow | wide | accented
type NameColumns = Int where 10 <= it <= 30

// No two places have the same character, so a stretch of a name shows where it's from.
fn character_at(place: Size, shape: Shape) -> Text {
  first = if shape is :wide { 0x4e00 } else { 0x561 }
  char = Char.of(u32(first + place)) else panic("these are Chinese or Armenian")
  if shape is :accented { "{char}\u{301}" } else { "{char}" }
}

// A stretch of the name, with "…" at each cut.
fn stretch_of(name: [Text], start: Size, end: Size) -> Text {
  before = if start > 0 { "…" } else { "" }
  after = if end < name.size { "…" } else { "" }
  before + name[start..end].join("") + after
}

// A model that tries every stretch, and returns those that the rule allows.
fn allowed_stretches(name: [Text], first: Size, last: Size, columns: Int) -> List<Text> {
  var fitting = List<(Size, Size)>()
  for start in 0..=last {
    for end in last + 1..=name.size {
      if tui.display_width(stretch_of(name, start, end)) <= columns { fitting.push((start, end)) }
    }
  }

  if fitting.any(((start, _)) => start == 0) { return [tui.truncate(name.join(""), columns)] }
  if fitting.any(((start, _)) => start <= first) { fitting.retain(((start, _)) => start <= first) }
  if fitting.any(((_, end)) => end == name.size) { fitting.retain(((_, end)) => end == name.size) }
  fitting.map(((start, end)) => stretch_of(name, start, end))
}

// The border, the label, the number and the gaps take these columns, and a landing takes more.
const columns_around_name = 28
const columns_of_landing = 18

test "a row shows all that matched if it fits, or else the last, and the end if there's room" (
  shapes: List<Shape>,
  picks: (u8, u8),
  columns: NameColumns,
) {
  set_time_limit(120s)
  var name = List<Text>()
  for place, shape in shapes.first_items(38) { name.push(character_at(place, shape)) }
  while name.size < 38 { name.push(character_at(name.size, :narrow)) }

  // The first marker is on the start, so its row has no landing, and more room for the name.
  list = "00:00:00;00 {name.join("")}\n00:00:10;00 {name.join("")}"
  var screen =
    Screen.new(list, (columns_around_name + columns_of_landing + columns, 8), pre_roll: 60)
  gap = each(Int(picks.0) % 38, Int(picks.1) % 10, 0)
  for last in gap..38 {
    matched = if gap > 0 { name[last - gap] + name[last] } else { copy name[last] }
    frame = screen.press(ctrl_u + matched)
    for index, row in drawn_rows(frame) {
      room = columns + [columns_of_landing, 0][index]
      shown = row.words().get(2) else panic("it has no name")
      expect allowed_stretches(name, last - gap, last, room).any(allowed => allowed == shown)
      expect lit_lines(frame)[index]
        == if shown.contains(name[last - gap]) { copy matched } else { copy name[last] }
    }
  }
}

test "in ten columns or more, any name shows a lit character, and the rest of its row stays put" (
  before: List<u8>,
  after: List<u8>,
  columns: NameColumns,
) {
  parts = "note, ,\t,\x07,港,e\u{308},👩\u{200d}🎤,\u{200e},\u{ad},क्ष्मी".split(',').list()
  (typed, part) = each(("x", "X"), ("45", "45"), ("\u{1112}\u{1161}", "하"))
  name = before.first_items(20).map(choice => parts[choice % parts.size]).join("")
    + part
    + after.first_items(20).map(choice => parts[choice % parts.size]).join("")

  // Twenty markers bring up the scrollbar.
  list = "00:00:10;00 {name}\n".repeat(each(1, 20))
  var screen =
    Screen.new(list, (columns_around_name + columns_of_landing + columns, 9), pre_roll: 60)
  frame = screen.press(typed)
  rows = drawn_rows(frame)
  expect rows.size > 0 and lit_lines(frame) == List.filled(rows.size, copy part)
  for row in rows {
    (up_to_landing, rest) = row.cut_text("from 00:00:08;00      240 ")
    expect row.starts_with("│ 00:00:10;00  ") and rest is not none
    expect tui.display_width(up_to_landing) == 17 + columns
  }
}
