// jumper [--at N] [--pre-roll N] FILE
//
// Shows the markers in FILE, and prints the number of the frame that the user jumps to.
import cli
import io
import screen_io { ScreenIo }
import system
import terminal
import extra/term_ui as ui
import ./markers { MarkerList }
import ./view { App }
import ./timecode { FrameNumber }
import ./timeline { PreRoll, Timeline }

// Picks one of a timeline's markers by name or timecode, and prints its frame number.
//
// FILE may have a line such as `start 00:58:30;00` and one such as `end 01:27:30;00`, for the
// timeline's first and last frames. By default it's the whole day, and it can't cross midnight.
// Frame numbers count from the start, which is 0, and a jump outside the timeline is refused.
//
// A timecode that's typed with no hours, such as 10203 or 1:2:3, takes the earliest hour that puts
// it inside the timeline. Typed hours are kept, even if they're zero.
//
// With --at, a + or - directly before a timecode steps from the playhead: +10 goes ten frames on,
// and -100 one second back. Pass the number that one jump printed as the next one's --at.
//
// With --pre-roll, picking a marker lands N frames before it, or on the timeline's start if that's
// nearer. Its row shows "from" and the landing's label. A typed timecode or step still lands on
// its very frame, even if a marker is there.
//
// The top of the screen shows the timeline's ends if FILE gives either, and the playhead with --at.
data Options {
  file: cli.File,         // the marker list, with lines such as: 00:01:02;03 Opening titles
  at: Int?,               // the frame that your player is on, counted as the printed numbers are
  pre_roll: PreRoll = 0,  // how many frames before a marker to land
}

Options is cli.Cli { file as "FILE", at as "--at N", pre_roll as "--pre-roll N" }

// How long the program has to finish after a signal such as SIGTERM.
const time_to_stop = 5s

// As a shell reports Ctrl-C.
const canceled: u8 = 130

type Failure { message: LogLine }

fn Failure.report(self) -> u8 { io.report(1, "jumper: {@message}") }

fn load(path: Path) -> MarkerList {
  text = io.read_text(path) catch e { fail Failure { message: "{e}" } }
  markers.parse(text) catch bad {
    fail Failure {
      message: "line {bad.line_number}: {system.unquoted_line(bad.problem.message())}",
    }
  }
}

// Fails with a `cli.Error` if the timeline has no frame with that number.
fn playhead_at(number: Int?, timeline: Timeline) -> FrameNumber? {
  frame = timeline.frame_at(number else return none) else {
    last = timeline.number_of(timeline.end)
    fail cli.invalid("jumper", "--at has to be from 0 to {last}, which is the timeline's end")
  }

  frame
}

// Returns the frame that was chosen, or none if the user canceled.
fn pick(take list: MarkerList, playhead: FrameNumber?, pre_roll: PreRoll) -> FrameNumber? {
  proved require markers.in_timeline_order(list.markers)
  proved require markers.all_inside(list.markers, list.timeline)

  // Ctrl-C or a signal never gives a frame.
  claim if succeeds and result is not none {
    any ui.run<App>(_, _, _) returned ending { ending is :quit }
  }

  claim if succeeds and result is not none { Signals.exit_with_signal never called }

  var app = App.new(list, playhead, pre_roll)

  // The screen goes to the terminal even if the frame number is going to a player.
  (ending, received) = terminal.take_over_output(() => {
    terminal.full_screen(time_to_stop, screen => with ScreenIo = screen.io() {
      ui.run(edit app, (edit draft, edit provider) => with ui.View = edit provider {
        view.show(edit draft)
      })
    })
  }) catch e {
    fail Failure { message: "can't use the terminal: {e}" }
  }

  // If a signal stopped the program, it exits by that signal once main has returned.
  if received is some(signal) {
    Signals.exit_with_signal(signal)
    return none
  }

  if ending is :quit { app.jump } else { none }
}

fn main() -> u8 {
  // It prints the frame that was chosen, counted from the timeline's start, once, or else nothing,
  // and the exit code says which.
  claim before Console.print(line) {
    any pick(list, _, _) returned some(frame) {
      list.timeline.start <= frame <= list.timeline.end and line == "{frame - list.timeline.start}"
    }
  }

  claim Console.print.calls.size == if result == 0 and pick called { 1 } else { 0 }
  claim if any pick(_, _, _) returned jump { jump is not none } { result == 0 }
  claim never uses Stdout except [Console.print, pick, cli.read, cli.report]

  options = cli.read<Options>("jumper") catch e { return cli.report(e) }
  list = load(options.file.path()) catch failure { return failure.report() }
  timeline = list.timeline
  playhead = playhead_at(options.at, timeline) catch e { return cli.report(e) }
  jump = pick(list, playhead, options.pre_roll) catch failure { return failure.report() }

  frame = jump else return canceled
  Console.print("{timeline.number_of(frame)}")
  0
}
