import ./helpers { backspace, click, ctrl_u, documentary, down, page_down, page_up, up, wheel_down }
import ./screen { Screen, broadcast_screen, frame_after, jump_after, reel, shots }
import ./screen { chosen_row, drawn_rows, lit_lines }

// The rows, and what's lit

test "the screen shows the ranked markers, with their timecodes and frames" {
  expect frame_after("int").text().trim_end() == """
    ╭ Jump to ─────────────────────────────────────────────────╮
    │ int                                                      │
    │ 3 of 4 markers                                           │
    │ ──────────────────────────────────────────────────────── │
    │ 00:10:00;00  Intro                               17982   │
    │ 00:01:02;03  Interview with Zoe\u{308}                   1861   │
    │ 00:00:10;00  Print master                          300   │
    │                                                          │
    │                                                          │
    ╰──────────────────────────────────────────────────────────╯
     Enter jump   Up/Down choose   Ctrl-U clear   Esc cancel
    """
}

test "the first jump in README.md goes as it's shown there" {
  var screen = Screen.new(documentary, (60, 8))
  expect screen.press("music").text().trim_end() == """
    ╭ Jump to ─────────────────────────────────────────────────╮
    │ music                                                    │
    │ 2 of 18 markers                                          │
    │ ──────────────────────────────────────────────────────── │
    │ 00:01:02;03  Music in                             1861   │
    │ 00:26:12;18  Music out                           47130   │
    ╰──────────────────────────────────────────────────────────╯
     Enter jump   Up/Down choose   Ctrl-U clear   Esc cancel
    """
  _ = screen.press("\r")
  expect screen.app.jump == 1861
}

test "the matched characters are lit" {
  expect lit_lines(frame_after("int")) == ["Int", "Int", "int"]
  expect lit_lines(frame_after("zoe")) == ["Zoe\u{308}"]
  expect lit_lines(frame_after("10203")) == ["10203"]
  expect lit_lines(frame_after("")).is_empty()
}

test "a whole name is the first row with every word lit, and Enter jumps to it" {
  var screen = Screen.new("00:00:40;00 Scene 21 take 1\n00:00:50;00 Scene 21 take 2")
  expect lit_lines(screen.press("SCENE  21 take 2")) == ["Scene21take2", "Scene21take"]
  _ = screen.press("\r")
  expect screen.app.jump == 1500
}

test "in the documentary, the interview with Zoë is as short as Tom's, and comes first" {
  var screen = Screen.new(documentary)
  expect chosen_row(screen.press("int")) == "00:02:18;20 Interview: Zoë Marsh 4156"
  _ = screen.press("\r")
  expect screen.app.jump == 4156
}

test "a curly quote is shown as the list has it, and is lit for a straight one" {
  var screen = Screen.new("""
    00:00:10;00 Tom's take two
    00:00:20;00 Tom’s take
    00:00:50;00 Title “The Keepers”
    """)
  frame = screen.press("Tom's take")
  expect chosen_row(frame) == "00:00:20;00 Tom’s take 600"
  expect lit_lines(frame) == ["Tom’stake", "Tom'stake"]
  expect lit_lines(screen.press(ctrl_u + `"the keepers"`)) == ["“TheKeepers”"]
}

test "a name can't send codes to the terminal" {
  var screen = Screen.new("00:00:00;00 a\x1b[2Jb\x07")
  expect screen.press("").text().contains("a?[2Jb?")
}

test "a screen of any size can be drawn" (columns: u8, rows: u8) {
  var screen = Screen.new(reel, (Int(columns), Int(rows)))
  _ = screen.press("1{down}")
}

// Timecodes and steps

test "a timecode with no marker has a row, and Enter jumps to it" {
  frame = frame_after("100")
  expect chosen_row(frame) == "00:00:01;00 Go to this frame 30"
  expect drawn_rows(frame)[0].contains("00:00:01;00  Go to this frame")
  expect jump_after("100\r") == 30
}

test "a skipped label says where it snaps to" {
  expect frame_after("10000").text().contains("00:01:00;00 is skipped, so it snaps to 00:01:00;02")
  expect jump_after("10000\r") == 1800
  expect not frame_after("100000").text().contains("skipped")
}

test "the notice of a snap shows the hour that was taken" {
  (typed, status) = each(
    ("590000", "00:59:00;00 is skipped, so it snaps to 00:59:00;02"),
    ("20000", "01:02:00;00 is skipped, so it snaps to 01:02:00;02"),
  )
  var screen = broadcast_screen()
  expect screen.press(typed).text().contains(status)
}

test "a refused timecode says why, and Enter does nothing until a marker is chosen" {
  expect chosen_row(frame_after("45")) == "Refused: frames only go up to 29"
  expect jump_after("45\r") is none
  expect jump_after("45\r{down}\r") == 35_964
}

test "a field that's out of range is refused before the timeline has a say" {
  var screen = broadcast_screen()
  expect chosen_row(screen.press("10275")) == "Refused: frames only go up to 29"
}

test "a timecode outside the timeline is refused with both its ends, and Enter does nothing" {
  var screen = broadcast_screen()
  frame = screen.press(each("273001", "582929", "1273001", "0010203", ".1.2.3", "280000") + "\r")
  expect chosen_row(frame) == "Refused: the timeline runs from 00:58:30;00 to 01:27:30;00"
  expect not frame.text().contains("snaps")
  expect not screen.session.has_quit() and screen.app.jump is none
}

test "a step has no notice of a snap, and lights nothing on the marker that it lands on" {
  var screen = broadcast_screen(at: 2698)
  snapped = screen.press("+10000")
  expect chosen_row(snapped) == "01:01:00;02 Go to this frame 4498"
  expect snapped.text().contains("0 of 6 markers") and not snapped.text().contains("snaps")

  on_marker = screen.press("0")
  expect chosen_row(on_marker) == "01:10:00;00 Act 2 20680" and lit_lines(on_marker).is_empty()
  expect lit_lines(screen.press("{ctrl_u}+3")) == ["+3"]
}

test "a step is refused for its fields or for leaving the timeline, and Enter does nothing" {
  outside = "the timeline runs from 00:58:30;00 to 01:27:30;00"
  (typed, reason) =
    each(("-13001", outside), ("+273001", outside), ("+45", "frames only go up to 29"))
  var screen = broadcast_screen(at: 2698)
  expect chosen_row(screen.press("{typed}\r")) == "Refused: {reason}"
  expect not screen.session.has_quit() and screen.app.jump is none
}

// The pre-roll

test "a marker's row shows where it lands, unless that's its own frame" {
  var screen = broadcast_screen(pre_roll: 60)
  expect screen.press("").text().trim_end() == """
    ╭ Jump to ─ Timeline 00:58:30;00 to 01:27:30;00 ───────────────────────────────╮
    │ a name, or digits such as 10203                                              │
    │ 6 of 6 markers                                                               │
    │ ──────────────────────────────────────────────────────────────────────────── │
    │ 00:58:30;00  Bars and tone                                               0   │
    │ 01:00:00;00  Cold open                           from 00:59:58;00     2638   │
    │ 01:01:02;03  Music in                            from 01:01:00;03     4499   │
    │ 01:10:00;00  Act 2                               from 01:09:58;00    20620   │
    │ 01:12:00;02  +3                                  from 01:11:58;00    24218   │
    │ 01:27:00;02  End credits                         from 01:26:58;00    51190   │
    ╰──────────────────────────────────────────────────────────────────────────────╯
     Enter jump   Up/Down choose   Ctrl-U clear   Esc cancel
    """
}

test "a marker's row has its landing, however it's chosen" {
  (pre_roll, keys, row) = each(
    (60, copy "music", "01:01:02;03 Music in from 01:01:00;03 4499"),
    (60, copy "credits", "01:27:00;02 End credits from 01:26:58;00 51190"),
    (60, copy down, "01:00:00;00 Cold open from 00:59:58;00 2638"),
    (60, click(2), "01:01:02;03 Music in from 01:01:00;03 4499"),
    (61, copy "music", "01:01:02;03 Music in from 01:01:00;02 4498"),
    (62, copy "music", "01:01:02;03 Music in from 01:00:59;29 4497"),
    (1800, copy "act 2", "01:10:00;00 Act 2 from 01:08:59;28 18880"),
    (0, copy "music", "01:01:02;03 Music in 4559"),
  )
  var screen = broadcast_screen(pre_roll: pre_roll)
  expect chosen_row(screen.press(keys)) == row
}

test "a pre-roll that's cut short shows the timeline's start" {
  var screen = Screen.new("start 01:00:00;00\n01:00:01;00 Slate", (80, 12), pre_roll: 60)
  expect chosen_row(screen.press("")) == "01:00:01;00 Slate from 01:00:00;00 0"
}

test "the row of a typed timecode or step, or its refusal, is the same with a pre-roll" {
  (typed, row) = each(
    ("500", "01:00:05;00 Go to this frame 2848"),
    ("10203", "01:01:02;03 Music in 4559"),
    ("+100000", "01:10:00;00 Act 2 20680"),
    ("10275", "Refused: frames only go up to 29"),
    ("273001", "Refused: the timeline runs from 00:58:30;00 to 01:27:30;00"),
  )
  var screen = broadcast_screen(at: 2698, pre_roll: 60)
  expect chosen_row(screen.press(typed)) == row
}

test "of two markers on a typed frame, just the second has the pre-roll" {
  list = "00:01:02;03 Interview\n00:01:02;03 Music in"
  var screen = Screen.new(list, (80, 12), pre_roll: 60)
  expect drawn_rows(screen.press("10203")) == [
    "│ 00:01:02;03  Interview                                                1861   │",
    "│ 00:01:02;03  Music in                            from 00:01:00;03     1801   │",
  ]

  (keys, jump) = each(("{down}\r", 1801), ("{down}{up}\r", 1861))
  _ = screen.press(keys)
  expect screen.app.jump == FrameNumber(jump)
}

test "a marker that's chosen below a refused step has the pre-roll" {
  var screen = broadcast_screen(at: 52_146, pre_roll: 60)
  expect drawn_rows(screen.press("+3\r"))[1..] == [
    "│ Refused: the timeline runs from 00:58:30;00 to 01:27:30;00                   │",
    "│ 01:12:00;02  +3                                  from 01:11:58;00    24218   │",
  ]
  expect not screen.session.has_quit() and screen.app.jump is none

  _ = screen.press("{down}\r")
  expect screen.app.jump is some(jump) and screen.app.picker.timeline.number_of(jump) == 24_218
}

test "nothing in a landing's label is searched or lit" {
  var screen = broadcast_screen(pre_roll: 60)
  expect lit_lines(screen.press("music")) == ["Music"]
  expect screen.press(ctrl_u + each("from", "265800")).text().contains("0 of 6 markers")

  // The landing has some of these digits too.
  below = screen.press("{ctrl_u}2702")
  expect below.text().contains("from 01:26:58;00") and lit_lines(below) == ["2702"]
}

// The warning about colons

const colon_warning = "This list has only colons, but is read as drop-frame"

fn two_acts(last_timecode: Str) -> Text {
  "# reel 1; rough\n01:00:00:00 Start; bars\n{last_timecode} Act 2"
}

test "a list with only colons opens with a warning, and its frames are still drop-frame" {
  var screen = Screen.new(two_acts("01:10:00:00"), (60, 9))
  expect screen.press("").text().trim_end() == """
    ╭ Jump to ─────────────────────────────────────────────────╮
    │ a name, or digits such as 10203                          │
    │ 2 of 2 markers                                           │
    │ This list has only colons, but is read as drop-frame     │
    │ 01:00:00;00  Start; bars                        107892   │
    │ 01:10:00;00  Act 2                              125874   │
    │                                                          │
    ╰──────────────────────────────────────────────────────────╯
     Enter jump   Up/Down choose   Ctrl-U clear   Esc cancel
    """
  _ = screen.press("act\r")
  expect screen.app.jump == 125_874
}

test "the warning stays whatever is typed, beside the count or the notice of a snap" {
  (typed, status) = each(
    ("act", "1 of 2 markers"),
    ("zzz", "0 of 2 markers"),
    ("45", "0 of 2 markers"),
    ("1;2", "0 of 2 markers"),
    ("1010000", "01:01:00;00 is skipped, so it snaps to 01:01:00;02"),
  )
  var screen = Screen.new(two_acts("01:10:00:00"))
  shown = screen.press(typed).text()
  expect shown.contains(colon_warning) and shown.contains(status)
}

test "there's no warning if a timecode has another separator, or there's no marker" {
  var screen =
    Screen.new(each(two_acts("01:10:00;00"), two_acts("01:10:00.00"), "", "# 01:00:00:00 Start"))
  expect not screen.press(each("", "1:2")).text().contains("colons")
}

test "the warning changes no other line and no jump, whatever the keys and the screen's height" (
  choices: List<u8>,
) {
  first_row = click(0)
  keys = ["0", "1", "3", "s", backspace, up, down, page_up, page_down, wheel_down, first_row[..]]
  pressed = choices.first_items(12).map(choice => copy keys[choice % keys.size])
  size = (60, each(1..12))
  var warned = Screen.new(shots().replace(";", ":"), size), usual = Screen.new(shots(), size)
  for key in [Text()] + pressed + ["\r"] {
    without_warning = warned.press(key).text().replace(colon_warning.pad_end(56), "─".repeat(56))
    expect without_warning == usual.press(key).text()
  }

  expect warned.app.jump == usual.app.jump
}

// The timeline's ends and the playhead

test "the screen shows the timeline's ends, and counts frames from its start" {
  var screen = broadcast_screen()
  expect screen.press("").text().trim_end() == """
    ╭ Jump to ─ Timeline 00:58:30;00 to 01:27:30;00 ───────────────────────────────╮
    │ a name, or digits such as 10203                                              │
    │ 6 of 6 markers                                                               │
    │ ──────────────────────────────────────────────────────────────────────────── │
    │ 00:58:30;00  Bars and tone                                               0   │
    │ 01:00:00;00  Cold open                                                2698   │
    │ 01:01:02;03  Music in                                                 4559   │
    │ 01:10:00;00  Act 2                                                   20680   │
    │ 01:12:00;02  +3                                                      24278   │
    │ 01:27:00;02  End credits                                             51250   │
    ╰──────────────────────────────────────────────────────────────────────────────╯
     Enter jump   Up/Down choose   Ctrl-U clear   Esc cancel
    """
  expect chosen_row(screen.press("273000")) == "01:27:30;00 Go to this frame 52148"
}

test "either end is enough to show both, even if it's the default" {
  var screen = Screen.new(each("start 00:00:00;00", "end 23:59:59;29"), (80, 12))
  shown = screen.press("").text()
  expect shown.contains("00:00:00;00 to 23:59:59;29") and shown.contains("0 of 0 markers")
}

test "a timeline of one frame shows its ends beside the warning about colons" {
  var screen = Screen.new("start 01:00:00;00\nend 01:00:00;00\n01:00:00:00 start", (80, 12))
  frame = screen.press("")
  expect frame.text().contains("01:00:00;00 to 01:00:00;00")
    and frame.text().contains(colon_warning)
  expect chosen_row(frame) == "01:00:00;00 start 0"
}

test "the playhead's label is shown, with the timeline's ends if the list has them" {
  var bounded = broadcast_screen(at: 2698), unbounded = Screen.new(reel, (80, 12), at: 1800)
  expect bounded.press("").text().lines()[0]
    == "╭ Jump to ─ Timeline 00:58:30;00 to 01:27:30;00 ─ Playhead 01:00:00;00 ────────╮"
  expect unbounded.press("").text().lines()[0]
    == "╭ Jump to ─ Playhead 00:01:00;02 ──────────────────────────────────────────────╮"
}

test "the ends and the playhead change no other line and no jump, whatever the keys and the size" (
  choices: List<u8>,
) {
  set_time_limit(120s)
  first_row = click(0)
  keys = ["0", "1", "3", "s", backspace, up, down, page_up, page_down, wheel_down, first_row[..]]
  pressed = choices.first_items(12).map(choice => copy keys[choice % keys.size])
  size = (each(30, 80), each(1..12))
  list = shots().replace(";", each(":", ";"))
  var labeled = Screen.new("start 00:00:00;00\n{list}", size, at: 5), usual = Screen.new(list, size)
  for key in [Text()] + pressed + ["\r"] {
    (_, below_title) = labeled.press(key).text().cut('\n')
    expect below_title == usual.press(key).text().cut('\n').1
  }

  expect labeled.app.jump == usual.app.jump
}
