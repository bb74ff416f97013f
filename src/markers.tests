fn problem_in(text: Str) -> Text {
  _ = parse(text) catch bad { return "{bad.line_number}: {bad.problem.message()}" }
  "none"
}

test "markers are put in timeline order, and those on one frame keep their order" {
  expect parse("00:10:00;00 Late\n00:01:00;02 Zoom\n00:01:00;02 Audio\n").markers == [
    Marker { frame: 1800, name: "Zoom" },
    Marker { frame: 1800, name: "Audio" },
    Marker { frame: 17_982, name: "Late" },
  ]
}

test "comments, blank lines, tabs, colons and a Windows file are all accepted" {
  expect parse("\u{feff}# Reel 1\r\n\r\n  00:00:01:00\t Café  #2 \r\n").markers
    == [Marker { frame: 30, name: "Café  #2" }]
}

test "lines may end with a carriage return alone" {
  expect parse(each("", "# Reel 1\r") + "00:00:01;00 Slate\r00:00:03;00 Credits\r").markers
    == [Marker { frame: 30, name: "Slate" }, Marker { frame: 90, name: "Credits" }]
}

test "a marker needs no name, and a list needs no markers" {
  expect parse("00:00:00;05").markers == [Marker { frame: 5, name: "" }]
  expect parse("").markers.is_empty()
}

test "a line without a full timecode is refused" {
  line = each("Intro", "1800 Intro", "00010203 Intro", "1:02:03 Intro", "00:01:02;03Intro", "é")
  expect parse("\n{line}") fails BadLine { line_number: 2, problem: :no_timecode }
}

test "a timecode that doesn't exist is refused, with its line" {
  expect problem_in("00:00:00;00 A\n00:00:00;30 B") == "2: frames only go up to 29"
  expect problem_in("24:00:00;00 A") == "1: hours only go up to 23"
  expect problem_in("00:01:00;01 A")
    == "1: drop-frame skips 00:01:00;01, so this list may be at another rate"
}

test "a marker is read at the frame that its label was written for" (frames: List<FrameNumber>) {
  text = frames.map(frame => "{timecode.label_of(frame)} At {frame}\n").join("")
  expect parse(text).markers == frames.sorted().map(frame => Marker { frame, name: "At {frame}" })
}

test "no text makes the parser panic" (text: Text) {
  _ = problem_in(text)
  _ = problem_in("00:00:00;00{text}")
}

table LineEnd | text: Str {
  unix        | "\n"
  windows     | "\r\n"
  classic_mac | "\r"
}

type LineKind = marker(FrameNumber) | unnamed(FrameNumber) | comment | spaces

test "each line counts by itself, however it ends, so no marker or mistake is hidden" (
  lines: List<(LineKind, LineEnd)>,
) {
  var text = "", expected = List<Marker>()
  for index, (line, ending) in lines {
    match line {
      :marker(frame) => {
        text.add("{timecode.label_of(frame)} Shot {index}")
        expected.push(Marker { frame, name: "Shot {index}" })
      }
      :unnamed(frame) => {
        text.add("{timecode.label_of(frame)}")
        expected.push(Marker { frame, name: "" })
      }
      :comment => text.add("# 00:00:00;00 Cut")
      :spaces => text.add(" \t")
    }

    text.add(ending.text)
  }

  expect parse(text).markers == expected.sorted_by(marker => marker.frame)
  expect parse("{text}Mistake") fails BadLine { line_number, .. } and line_number == lines.size + 1
}

table Separator | text: Str {
  colon         | ":"
  semicolon     | ";"
  dot           | "."
}

fn written_with(frame: FrameNumber, separators: [Separator; 3]) -> Text {
  label = "{timecode.label_of(frame)}"
  [a, b, c] = separators
  "{label[..2]}{a.text}{label[3..5]}{b.text}{label[6..8]}{c.text}{label[9..]}"
}

test "a list has only colons if every timecode has, whatever its names and comments have" (
  frames: List<FrameNumber>,
  last: FrameNumber,
  name: List<Separator>,
) {
  ending = each("", " ", "\t")
  tail = if ending.is_empty() { "" } else { ending + name.map(mark => mark.text).join("") }
  lines = frames.map(frame => "{written_with(frame, [:colon; 3])}{tail}\n# 00:00:00;00 a.b\n")
  expect parse(lines.join("")).has_only_colons == (frames.size > 0)

  // One more marker goes first, in the middle or last, with any separators.
  separators = [each(Separator.all), each(Separator.all), each(Separator.all)]
  for place in [0, lines.size / 2, lines.size] {
    list = parse(
      "{lines[..place].join("")}  {written_with(last, separators)}{tail}\n{lines[place..].join("")}"
    )
    expect list.has_only_colons == (separators == [:colon; 3])
    expect list.markers.map(marker => marker.frame) == (frames + [last]).sorted()
  }
}

// A slash parts the lines.
fn problem_among(lines: Str) -> Text { problem_in(lines.replace(" / ", "\n")) }

test "a start and an end may be anywhere, in any case, and aren't markers" {
  start = each("start 00:58:30;00", " Start\t00.58.30.00 ", "START   00:58:30:00")
  end = each("end 01:27:30;00", "END 01:27:30;00")
  marker = "01:00:00;00 Cold open"
  list = parse(each([start, marker, end], [end, start, marker], [marker, end, start]).join("\n"))
  expect list.markers == [Marker { frame: 107_892, name: "Cold open" }]
  expect "{list.timeline}" == "00:58:30;00 to 01:27:30;00" and list.has_bounds
}

test "a timeline starts and ends with the day, unless the list says otherwise" {
  (text, ends, has_bounds) = each(
    ("# start 01:00:00;00", "00:00:00;00 to 23:59:59;29", false),
    ("start 00:00:00;00", "00:00:00;00 to 23:59:59;29", true),
    ("start 00:59:00;02", "00:59:00;02 to 23:59:59;29", true),
    ("end 00:59:00;02", "00:00:00;00 to 00:59:00;02", true),
  )
  list = parse(text)
  expect "{list.timeline}" == ends and list.has_bounds == has_bounds and list.markers.is_empty()
}

test "a start and an end have no say in whether a list has only colons" {
  list = parse("start 01:00:00;00\nend 01:00:00;00\n01:00:00:00 start")
  expect list.markers == [Marker { frame: 107_892, name: "start" }] and list.has_only_colons
  expect not parse("start 01:00:00:00\nend 02:00:00:00").has_only_colons
}

test "a second start or end is refused, even if it's the same" {
  expect problem_among("start 01:00:00;00 / start 01:00:00;00")
    == "2: the timeline's start was already given"
  expect problem_among("end 02:00:00;00 / start 01:00:00;00 / END 03:00:00;00")
    == "3: the timeline's end was already given"
  expect problem_among("end 02:00:00;00 / end") == "2: the timeline's end was already given"
}

test "a start or an end needs a timecode that a marker could have, and nothing more" {
  word = each("start", "end")
  expect problem_in("{word} 01:01:00;00")
    == "1: drop-frame skips 01:01:00;00, so this list may be at another rate"
  expect problem_in("{word} 24:00:00;00") == "1: hours only go up to 23"
  expect problem_in(word + each("", " 1000000", " 01:00:00;00 reel 1", " 01:00:00;00 # bars"))
    == "1: {word} takes a timecode such as 01:00:00;00, and nothing after it"
}

test "a word that only begins like start or end is a line with no timecode" {
  line = each("start01:00:00;00", "starts 01:00:00;00", "end: 01:00:00;00")
  expect parse(line) fails BadLine { line_number: 1, problem: :no_timecode }
}

test "an end before the start is reported at the end's line, ahead of any marker" {
  expect problem_among("end 00:59:00;02 / 00:10:00;00 Slate / start 01:00:00;00")
    == "1: the end is before the start, 01:00:00;00"
  expect problem_among("00:10:00;00 Slate / start 01:00:00;00 / end 00:59:59;29")
    == "3: the end is before the start, 01:00:00;00"
}

test "the file's first marker outside the timeline is reported, and not the earliest" {
  expect problem_among("01:30:00;00 Late / 00:10:00;00 Early / start 01:00:00;00 / end 01:20:00;00")
    == "1: this marker is outside the timeline, which runs from 01:00:00;00 to 01:20:00;00"
}

test "a line that's wrong in itself is reported before one that doesn't fit the timeline" {
  misfit = each("00:10:00;00 Early", "end 00:10:00;00")
  expect problem_among("start 01:00:00;00 / {misfit} / oops")
    == "3: a marker has to begin with a timecode such as 00:01:02;03"
}

test "a marker may be on either end of the timeline, but not a frame beyond" (timeline: Timeline) {
  frame = FrameNumber.of(each(timeline.start, timeline.end) + each(-1, 0, 1)) else return
  text = "start {label_of(timeline.start)}\n\n{label_of(frame)}\nend {label_of(timeline.end)}"
  if frame < timeline.start or frame > timeline.end {
    expect parse(text) fails BadLine { line_number: 3, problem: :outside(_) }
  } else {
    expect parse(text).timeline == timeline and parse(text).markers == [Marker { frame, name: "" }]
  }
}
