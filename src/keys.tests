// What the keys and the mouse do on the screen.
import extra/term_ui as ui
import extra/tui
import ./helpers {
  backspace, ctrl_u, documentary, escape, home, left, right, undo, word_left, yank,
}
import ./helpers { click, down, lines_above_list, page_down, page_up, up, wheel_down, wheel_up }
import ./screen { Screen, chosen_row, jump_after, shots }
import ./timecode { FrameNumber, label_of, last_frame }
import ./timeline { PreRoll, Timeline, whole_day }

// Enter and Esc

test "Enter jumps to the selected marker" {
  expect jump_after("\r") == 300
  expect jump_after("int\r") == 17_982
  expect jump_after("int{down}\r") == 1861
  expect jump_after("int{down}{down}{up}\r") == 1861
  expect jump_after("{down}{down}take\r") == 35_964
}

test "Enter does nothing if nothing matches" { expect jump_after("zzz\r") is none }

test "Esc quits with no jump" {
  var screen = Screen.new()
  _ = screen.press("int{escape}")
  expect screen.session.has_quit() and screen.app.jump is none
}

// Presses the keys and then Enter, which has to jump to the last label and the number on the chosen
// row, or else nowhere if there's no such row or it's a refusal.
fn expect_jump_to_chosen_row(
  edit screen: Screen,
  keys: Str,
  timeline: Timeline = whole_day,
  pre_roll: PreRoll = 0,
) {
  frame = screen.press(keys)
  row = chosen_row(frame)
  _ = screen.press("\r")
  if row.is_empty() or row.contains("Refused") {
    expect screen.app.jump is none
    return
  }

  labels = row.words().filter(word => word.contains(";"))
  expect ui.highlighted_text(frame).starts_with(labels[0])
  expect screen.app.jump is some(jump)
    and timeline.start <= jump <= timeline.end
    and labels.last() == "{label_of(jump)}"
    and row.words().last() == "{jump - timeline.start}"
  expect if row.contains("from") {
    pre_roll > 0 and labels is [own, landing] and landing < own
  } else {
    labels.size == 1
  }
}

test "after any keys and clicks, Enter jumps to the frame on the highlighted row" (
  choices: List<u8>,
) {
  keys = ["0", "1", "2", "4", "5", ":", "i", "t", " ", backspace, up, down, "\t"]
  var screen = Screen.new()
  _ = screen.press("")
  for choice in choices.first_items(40) {
    clicks = screen.session.active_events().filter(event => not event is :key(_, _))
    if choice % 8 == 0 and not clicks.is_empty() {
      screen.session.send_event(clicks[choice / 8 % clicks.size])
    }

    _ = screen.press(keys[choice % keys.size])
  }

  expect_jump_to_chosen_row(edit screen, "")
}

test "in any timeline, the chosen row's number is how far its label is from the start" (
  timeline: Timeline,
  drawn: List<FrameNumber>,
  choices: List<u8>,
) {
  numbers = drawn.first_items(8).map(frame => frame % (timeline.end - timeline.start + 1))
  lines = numbers.map(number => "{label_of(timeline.start + number)} Shot -{number}\n")
  list = "start {label_of(timeline.start)}\nend {label_of(timeline.end)}\n" + lines.join("")
  var screen = Screen.new(list, (80, 12), at: numbers.first())
  keys = ["0", "1", "2", "5", ":", down, up]
  typed = choices.first_items(8).map(choice => keys[choice % keys.size]).join("")
  expect_jump_to_chosen_row(edit screen, each("", "+", "-") + typed, timeline)
}

test "with any pre-roll, Enter jumps to the number and the last label on the chosen row" (
  start: FrameNumber,
  drawn: List<u16>,
  pre_roll: PreRoll,
  choices: List<u8>,
) {
  // Many of these are nearer to the start than the pre-roll is long.
  frames = drawn.first_items(8).map(far => min(start + Int(far) % 3000, last_frame))
  lines = frames.map(frame => "{label_of(frame)} Shot -{frame % 10}\n")
  list = "start {label_of(start)}\n" + lines.join("")
  var screen =
    Screen.new(list, (80, 10), at: frames.first().map(frame => frame - start), pre_roll: pre_roll)
  second_row = click(1)
  keys = ["0", "1", "2", "s", down, up, page_down, wheel_down, second_row[..]]
  typed = choices.first_items(4).map(choice => keys[choice % keys.size]).join("")
  timeline = Timeline { ..whole_day, start }
  expect_jump_to_chosen_row(edit screen, each("", "-") + typed, timeline, pre_roll)
}

// Editing the text

test "the rows follow the text as it's erased" {
  expect jump_after("takex{backspace}\r") == 35_964
  expect jump_after("take{ctrl_u}\r") == 300
}

test "Ctrl-U clears the text after the cursor too" {
  expect jump_after("10203{left}{left}{ctrl_u}500\r", documentary) == 150
}

test "Ctrl-U at the start of the text brings back every marker, and selects the first" {
  var screen = Screen.new(documentary)
  frame = screen.press("music{home}{ctrl_u}")
  expect screen.app.picker.input == "" and frame.text().contains("18 of 18 markers")
  expect chosen_row(frame) == "00:00:00;00 Bars and tone 0"
}

test "after any editing, what's typed after Ctrl-U does what it would in a new picker" (
  choices: List<u8>,
) {
  paste = "\x1b[200~a 2\x1b[201~"
  keys = ["1", "ë", " ", "\t", paste, left, right, home, word_left, backspace, ctrl_u, yank, undo]
  edits =
    choices.first_items(20).map(choice => keys[choice % keys.size]).join("") + each("", left, home)
  typed = each("", "500")
  var edited = Screen.new(), fresh = Screen.new()
  expect edited.press("{edits}{ctrl_u}{typed}").runs() == fresh.press(typed).runs()
  _ = edited.press("\r")
  expect edited.app.jump == jump_after("{typed}\r")
}

test "text that's cleared from its end can be brought back" {
  expect jump_after("take{ctrl_u}{each(undo, yank)}\r") == 35_964
}

// Moving in a list that scrolls

test "Page Up and Page Down move by a screen less one row, and stop at the ends" {
  expect jump_after(page_down + "\r", shots()) == 400
  expect jump_after(page_down.repeat(3) + "\r", shots()) == 1200
  expect jump_after(page_down.repeat(3) + page_up + "\r", shots()) == 800
  expect jump_after(page_down.repeat(12) + "\r", shots()) == 3900
  expect jump_after(down + page_up + "\r", shots()) == 0
}

test "a click in a list that has scrolled chooses the row that's drawn there" {
  expect jump_after(page_down.repeat(3) + click(1) + "\r", shots()) == 900
  expect jump_after(down.repeat(50) + click(0) + "\r", shots()) == 3500
}

test "a row that's paged to is one of the matches, and not the marker at that position" {
  // These are Shot 3, Shots 30 to 39, and then Shots 13 and 23.
  expect jump_after("shot 3{page_down}\r", shots()) == 3300
  expect jump_after("shot 3" + page_down.repeat(3) + "\r", shots()) == 2300
}

test "typing in a list that has scrolled brings its first row back into view" {
  var screen = Screen.new(shots())
  _ = screen.press(page_down.repeat(12))
  expect chosen_row(screen.press("s")) == "00:00:00;00 Shot 0 0"
}

test "paging does nothing if nothing matches, and doesn't get past a refusal that stands alone" {
  expect jump_after(each("zzz", "9999") + each(page_up, page_down) + "\r", shots()) is none
}

// Below the list are the border and the line of keys.
const lines_around_list = lines_above_list + 2

type ListHeight = Int where 2 <= it <= 12
type Move = up | down | page_up | page_down | wheel_up | wheel_down | click(u8) | resize(ListHeight)

fn shot_on_line(frame: tui.Frame, list_line: Int) -> Int {
  text = frame.text()
  (_, after) = text.lines()[lines_above_list + list_line].cut_text("Shot ")
  after?.words().first()?.to_int() else panic("no shot is drawn there")
}

test "after any moves in a list that scrolls, the chosen row is in view and Enter jumps to it" (
  moves: List<Move>,
) {
  var screen = Screen.new(shots()), height = 5, chosen = 0
  var frame = screen.press("")
  for move in moves.first_items(30) {
    (keys, wanted) = match move {
      :up => (copy up, chosen - 1)
      :down => (copy down, chosen + 1)
      :page_up => (copy page_up, chosen - (height - 1))
      :page_down => (copy page_down, chosen + (height - 1))
      :wheel_up => (copy wheel_up, chosen - 1)
      :wheel_down => (copy wheel_down, chosen + 1)
      :click(drawn) => (click(drawn % height), shot_on_line(frame, drawn % height))
      :resize(new_height) => {
        height = new_height
        screen.session.resize((60, lines_around_list + height))
        (Text(), chosen)
      }
    }

    chosen = wanted.clamp(0, 39)
    frame = screen.press(keys)
    expect chosen_row(frame) == "{label_of(chosen * 100)} Shot {chosen} {chosen * 100}"
  }

  _ = screen.press("\r")
  expect screen.app.jump is some(jump) and jump == chosen * 100
}
