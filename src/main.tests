// These tests run the real main on a fake terminal. Time is simulated, so waiting takes no time.
import sockets { FakeSignals }
import system { FakeDisk, FakeEnv, FakeLog, FakeStdin, FakeStdout }
import unix { FakeTerminal }
import ./helpers { broadcast, click, down, page_down, up }

const leave_screen = "\x1b[?1049l"

fn disk_with_markers() -> FakeDisk {
  var disk = FakeDisk.new()
  disk.files["reel.txt"] = copy "00:00:10;00 Titles\n00:01:02;03 Interview\n".bytes
  disk
}

with Env = FakeEnv { vars: Map(), arguments: ["reel.txt"] },
  Fs, Disk = disk_with_markers(),
  Log = FakeLog.new(),
  Signals = FakeSignals.new(),
  Stdin = FakeStdin { input: [], stays_open: true },
  Stdout, Console = FakeStdout.new(),
  Terminal = FakeTerminal.new()

// What was printed after the picker's screen had gone.
fn printed() -> Text {
  (_, after) = Stdout.out.cut_bytes(leave_screen)
  (after else panic("the screen wasn't left")).utf8_lossy()
}

test "a jump prints its frame, after the terminal is put back" {
  // If a key were lost, the program would rightly keep running.
  run_as_written()
  Stdin.after(1s, "inter\r")
  expect main() == 0 and Terminal.mode is :normal
  expect printed() == "1861\n" and not Stdout.out.contains("colons")
}

test "the picker works when its output is piped" {
  run_as_written()
  Terminal.has_piped_output = true
  Stdin.after(1s, "inter\r")
  expect main() == 0 and printed() == "1861\n"
}

test "a list with only colons is warned about on the screen, and only the frame is printed" {
  run_as_written()
  Fs.files["reel.txt"] = copy "# reel 1; rough\n01:00:00:00 Start; bars\n01:10:00:00 Act 2\n".bytes
  (keys, line) = each(("act\r", "125874\n"), ("1010000\r", "109692\n"))
  Stdin.after(1s, keys)
  expect main() == 0 and printed() == line and Log.lines.is_empty()
  expect Stdout.out.contains("This list has only colons, but is read as drop-frame")
}

test "keys that come after Enter don't change the jump" {
  run_as_written()
  Stdin.after(1s, "10000\r5\r")
  expect main() == 0 and printed() == "1800\n"
}

test "the frame that's printed is that of a row that was scrolled to" {
  run_as_written()
  lines = List.filled_by(200, n => "{timecode.label_of(n * 100)} Shot {n}\n")
  Fs.files["reel.txt"] = lines.join("").into_bytes()
  Stdin.after(1s, page_down.repeat(200) + up.repeat(2) + "\r")
  expect main() == 0 and printed() == "19700\n"
}

test "Esc and Ctrl-C print nothing, and aren't a success" {
  run_as_written()
  Stdin.after(1s, "inter")
  Stdin.after(2s, each("\x1b", "\x03"))
  expect main() == 130 and Terminal.mode is :normal and printed() == ""
}

test "nothing is printed if the input ends before a row is chosen" {
  run_as_written()
  Stdin.stays_open = false
  Stdin.after(1s, "inter")
  expect main() == 130 and Terminal.mode is :normal and printed() == ""
}

test "the terminal is put back after SIGTERM" {
  run_as_written()  // If the signal were lost, the program would rightly keep running.
  Signals.after(1s, :term)
  _ = main()
  expect Terminal.mode is :normal and Signals.exit_signal == :term and printed() == ""
}

test "a mistake in the list is reported with its line, and no screen is shown" {
  run_as_written()
  Fs.files["reel.txt"] = copy "00:00:10;00 Titles\n00:00:60;00 Interview\n".bytes
  expect main() == 1 and Stdout.out.is_empty()
  expect Log.lines == ["jumper: line 2: seconds only go up to 59"]
}

test "it says so if the list is missing" {
  run_as_written()
  Fs.files.clear()
  expect main() == 1 and Log.lines == [`jumper: "reel.txt": no such file or folder`]
}

test "it says so if the list isn't UTF-8" {
  run_as_written()
  Fs.files["reel.txt"] = concat(["00:00:10;00 Caf", [0xe9]])
  expect main() == 1 and Log.lines == [`jumper: "reel.txt": it isn't UTF-8 text`]
}

test "a command line without one file is refused" {
  Env.arguments = each([], ["reel.txt", "other.txt"])
  expect main() == 2 and Stdout.out.is_empty()
}

test "it says so if there's no terminal" {
  Terminal.attached = false
  expect main() == 1 and Log.lines.any(line => line.contains("can't use the terminal"))
}

fn expect_to_print(number: Int, list: [u8], keys: Str) {
  run_as_written()
  Fs.files["reel.txt"] = copy list
  Stdin.after(1s, "{keys}\r")
  expect main() == 0 and printed() == "{number}\n"
}

test "the number that's printed counts from the timeline's start" {
  (keys, number) = each(
    ("credits", 51_250),
    ("+3", 24_278),
    ("10203", 4559),
    ("1:2:3", 4559),
    ("583000", 0),
    ("0", 2698),
    ("273000", 52_148),
    ("1273000", 52_148),
    ("590000", 900),
    ("20000", 6296),
  )
  expect_to_print(number, broadcast, keys)
}

test "a marker below a timecode that's outside the timeline can still be chosen" {
  expect_to_print(4559, broadcast, each("0010203", ".1.2.3") + "\r" + down)
}

test "a timeline needs no markers, and may be one frame long" {
  (list, keys, number) = each(
    ("start 00:59:00;02", "590000", 0),
    ("start 00:59:00;02", "585929", 107_891),
    ("start 01:00:00;00\nend 01:00:00;00\n01:00:00:00 start", "", 0),
  )
  expect_to_print(number, list, keys)
}

test "without a start, numbers count from midnight" {
  expect_to_print(156_444, "01:00:00;00 Cold open\n01:27:00;02 End credits", "credits")
}

test "the last field of a list's timecode is frames, even after a dot" {
  expect_to_print(325, "00:00:10.25 Door", "door")
  expect Stdout.out.contains("00:00:10;25")
}

test "a wrong start or end, or a marker outside them, is reported with its line" {
  run_as_written()
  (lines, line_number) = each(
    ("start 01:00:00;00 / start 01:00:00;00", 2),
    ("start 01:01:00;00", 1),
    ("start 1000000", 1),
    ("start 01:00:00;00 reel 1", 1),
    ("end", 1),
    ("end 00:59:00;02 / 00:10:00;00 Slate / start 01:00:00;00", 1),
    ("01:30:00;00 Late / 00:10:00;00 Early / start 01:00:00;00 / end 01:20:00;00", 1),
    ("start 01:00:00;00 / 00:10:00;00 Early / oops", 3),
  )
  Fs.files["reel.txt"] = lines.replace(" / ", "\n").into_bytes()
  expect main() == 1 and Stdout.out.is_empty()
  expect Log.lines is [line] and line.starts_with("jumper: line {line_number}: ")
}

test "the playhead may be on either end of the timeline, and moves no timecode" {
  (at, label) = each(("0", "00:58:30;00"), ("20680", "01:10:00;00"), ("52148", "01:27:30;00"))
  Env.arguments = each(["--at", copy at, "reel.txt"], ["reel.txt", "--at={at}"])
  expect_to_print(4559, broadcast, "10203")
  expect Stdout.out.contains("Playhead {label}")
}

test "a playhead that isn't one of the timeline's numbers is refused, and no screen is shown" {
  run_as_written()
  out_of_range = "--at has to be from 0 to 52148, which is the timeline's end"
  (at, reason) = each(
    ("52149", out_of_range),
    ("-1", out_of_range),
    ("9223372036854775807", out_of_range),
    ("1:00", "--at has to be an integer"),
    ("1.5", "--at has to be an integer"),
    ("", "--at has to be an integer"),
  )
  Fs.files["reel.txt"] = copy broadcast.bytes
  Env.arguments = ["--at", at, "reel.txt"]
  expect main() == 2 and Stdout.out.is_empty()
  expect Log.lines.any(line => line.contains(reason))
}

test "a wrong list is reported before a playhead that's out of range" {
  run_as_written()
  (list, code, reason) = each(
    ("00:00:60;00 Door", 1, "line 1: seconds only go up to 59"),
    ("00:00:10;00 Door", 2, "--at has to be from 0 to 2589407"),
  )
  Fs.files["reel.txt"] = copy list.bytes
  Env.arguments = ["--at", "9999999", "reel.txt"]
  expect Int(main()) == code and Stdout.out.is_empty()
  expect Log.lines is [line] and line.contains(reason)
}

test "a step goes forward or back from the playhead" {
  (at, keys, number) = each(
    (2698, "+10", 2708),
    (2698, "-10", 2688),
    (2698, "–10", 2688),
    (2698, "+0", 2698),
    (2698, "+10000", 4498),
    (2698, "+100000", 20_680),
    (20_680, "-100000", 2698),
    (2698, "-13000", 0),
    (2698, "+273000", 52_148),
    (2698, "+3", 2701),
  )
  Env.arguments = ["--at", "{at}", "reel.txt"]
  expect_to_print(number, broadcast, keys)
}

test "with a playhead, a marker named like a step is reached by Down, or by its sign alone" {
  Env.arguments = ["--at", "2698", "reel.txt"]
  expect_to_print(24_278, broadcast, each("+3{down}", "+"))
}

test "with a pre-roll, the number that's printed is the landing's" {
  click_on_third_row = click(2)
  (pre_roll, keys, number) = each(
    (60, "music", 4499),
    (60, "credits", 51_190),
    (60, down, 2638),
    (60, click_on_third_row[..], 4499),
    (60, "bars", 0),
    (61, "music", 4498),
    (62, "music", 4497),
    (1800, "act 2", 18_880),
    (0, "music", 4559),
  )
  Env.arguments = ["--pre-roll", "{pre_roll}", "reel.txt"]
  expect_to_print(number, broadcast, keys)
}

test "a pre-roll goes before or after --at, and moves no playhead, timecode or step" {
  Env.arguments = each(
    ["--at", "2698", "--pre-roll", "60", "reel.txt"],
    ["--pre-roll", "60", "--at", "2698", "reel.txt"],
  )
  (keys, number) = each(("act 2", 20_620), ("500", 2848), ("10203", 4559), ("+100000", 20_680))
  expect_to_print(number, broadcast, keys)
  expect Stdout.out.contains("Playhead 01:00:00;00")
}

test "a pre-roll needs no start in the list" {
  Env.arguments = ["reel.txt", "--pre-roll=30"]
  expect_to_print(17_952, "00:10:00;00 {"a".repeat(100)}", "")
}

test "a pre-roll that isn't a whole number from 0 to 1800 is refused, and no screen is shown" {
  run_as_written()
  (pre_roll, reason) = each(
    ("1801", "must be 0 to 1800"),
    ("-1", "must be 0 to 1800"),
    ("99999999999999999999", "is out of range"),
    ("2s", "has to be an integer"),
    ("1.5", "has to be an integer"),
    ("", "has to be an integer"),
  )
  Env.arguments = ["--pre-roll", pre_roll, each("reel.txt", "missing.txt")]
  expect main() == 2 and Stdout.out.is_empty()
  expect Log.lines == ["jumper: --pre-roll {reason} (see --help)"]
}
