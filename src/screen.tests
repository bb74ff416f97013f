// Runs the view with no terminal, and reads what it shows.
import extra/term_ui as ui
import extra/tui
import ./helpers { broadcast }
import ./markers
import ./timecode { FrameNumber, label_of }
import ./timeline { PreRoll }
import ./view { App, show }

pub const reel = """
  00:00:10;00 Print master
  00:01:02;03 Interview with Zoe\u{308}
  00:10:00;00 Intro
  00:20:00;00 Take 45
  """

// Forty markers, with "Shot 7" at frame 700. The usual screen has room for five.
pub fn shots() -> Text {
  List.filled_by(40, n => "{label_of(n * 100)} Shot {n}\n").join("")
}

pub data Screen { app: App, session: ui.Session }

pub fn Screen.new(
  list: Str = reel,
  size: (Int, Int) = (60, 11),
  at: Int? = none,
  pre_roll: PreRoll = 0,
) -> Screen {
  parsed = markers.parse(list)
  playhead = at.map(number => parsed.timeline.frame_at(number) else panic("it's outside"))
  Screen { app: App.new(parsed, playhead, pre_roll), session: ui.Session.new(size) }
}

pub fn broadcast_screen(at: Int? = none, pre_roll: PreRoll = 0) -> Screen {
  Screen.new(broadcast, (80, 12), at, pre_roll)
}

// Sends the keys all at once, as a fast typist would, and returns what's then on the screen.
pub fn Screen.press(edit self, keys: Str) -> tui.Frame {
  @session.send_keys(keys)
  @session.render((edit provider) => with ui.View = edit provider { show(edit @app) })
}

pub fn frame_after(keys: Str) -> tui.Frame {
  var screen = Screen.new()
  screen.press(keys)
}

pub fn jump_after(keys: Str, list: Str = reel) -> FrameNumber? {
  var screen = Screen.new(list)
  _ = screen.press(keys)
  expect screen.session.has_quit() == (screen.app.jump is not none)
  screen.app.jump
}

// The highlighted row, with one space between its words.
pub fn chosen_row(frame: tui.Frame) -> Text { ui.highlighted_text(frame).words().list().join(" ") }

// The lines that have a label, just as they're drawn.
pub fn drawn_rows(frame: tui.Frame) -> List<Text> {
  frame.text().lines().filter(line => line.contains(";")).map(line => copy line)
}

// The lit characters of each line that has any.
pub fn lit_lines(frame: tui.Frame) -> List<Text> {
  frame.runs()
    .map(runs => runs.filter(run => run.style.color is :yellow).map(run => copy run.text).join(""))
    .filter(line => not line.is_empty())
}
