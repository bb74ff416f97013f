fn problem_in(text: Str) -> Text {
  _ = parse(text) catch bad { return "{bad.line_number}: {bad.problem.message()}" }
  "none"
}

test "markers are put in timeline order, and those on one frame keep their order" {
  expect parse("00:10:00;00 Late\n00:01:00;02 Zoom\n00:01:00;02 Audio\n").markers == [
    Marker { frame: 1800, name: "Zoom" },
    Marker { frame: 1800, name: "Audio" },
    Marker { frame: 17_982, name: "Late" },
  ]
}

test "comments, blank lines, tabs, colons and a Windows file are all accepted" {
  expect parse("\u{feff}# Reel 1\r\n\r\n  00:00:01:00\t Café  #2 \r\n").markers
    == [Marker { frame: 30, name: "Café  #2" }]
}

test "lines may end with a carriage return alone" {
  expect parse(each("", "# Reel 1\r") + "00:00:01;00 Slate\r00:00:03;00 Credits\r").markers
    == [Marker { frame: 30, name: "Slate" }, Marker { frame: 90, name: "Credits" }]
}

test "a marker needs no name, and a list needs no markers" {
  expect parse("00:00:00;05").markers == [Marker { frame: 5, name: "" }]
  expect parse("").markers.is_empty()
}

test "a line without a full timecode is refused" {
  line = each("Intro", "1800 Intro", "00010203 Intro", "1:02:03 Intro", "00:01:02;03Intro", "é")
  expect parse("\n{line}") fails BadLine { line_number: 2, problem: :no_timecode }
}

test "a timecode that doesn't exist is refused, with its line" {
  expect problem_in("00:00:00;00 A\n00:00:00;30 B") == "2: frames only go up to 29"
  expect problem_in("24:00:00;00 A") == "1: hours only go up to 23"
  expect problem_in("00:01:00;01 A")
    == "1: drop-frame skips 00:01:00;01, so this list may be at another rate"
}

test "a marker is read at the frame that its label was written for" (frames: List<FrameNumber>) {
  text = frames.map(frame => "{timecode.label_of(frame)} At {frame}\n").join("")
  expect parse(text).markers == frames.sorted().map(frame => Marker { frame, name: "At {frame}" })
}

test "no text makes the parser panic" (text: Text) {
  _ = problem_in(text)
  _ = problem_in("00:00:00;00{text}")
}

table LineEnd | text: Str {
  unix        | "\n"
  windows     | "\r\n"
  classic_mac | "\r"
}

type Line = marker(FrameNumber) | unnamed(FrameNumber) | comment | spaces

test "each line counts by itself, however it ends, so no marker or mistake is hidden" (
  lines: List<(Line, LineEnd)>,
) {
  var text = "", expected = List<Marker>()
  for index, (line, ending) in lines {
    match line {
      :marker(frame) => {
        text.add("{timecode.label_of(frame)} Shot {index}")
        expected.push(Marker { frame, name: "Shot {index}" })
      }
      :unnamed(frame) => {
        text.add("{timecode.label_of(frame)}")
        expected.push(Marker { frame, name: "" })
      }
      :comment => text.add("# 00:00:00;00 Cut")
      :spaces => text.add(" \t")
    }

    text.add(ending.text)
  }

  expect parse(text).markers == expected.sorted_by(marker => marker.frame)
  expect parse("{text}Mistake") fails BadLine { line_number, .. } and line_number == lines.size + 1
}

table Separator | text: Str {
  colon         | ":"
  semicolon     | ";"
  dot           | "."
}

fn written_with(frame: FrameNumber, separators: [Separator; 3]) -> Text {
  label = "{timecode.label_of(frame)}"
  [a, b, c] = separators
  "{label[..2]}{a.text}{label[3..5]}{b.text}{label[6..8]}{c.text}{label[9..]}"
}

test "a list has only colons if every timecode has, whatever its names and comments have" (
  frames: List<FrameNumber>,
  last: FrameNumber,
  name: List<Separator>,
) {
  ending = each("", " ", "\t")
  tail = if ending.is_empty() { "" } else { ending + name.map(mark => mark.text).join("") }
  lines = frames.map(frame => "{written_with(frame, [:colon; 3])}{tail}\n# 00:00:00;00 a.b\n")
  expect parse(lines.join("")).has_only_colons == (frames.size > 0)

  // One more marker goes first, in the middle or last, with any separators.
  separators = [each(Separator.all), each(Separator.all), each(Separator.all)]
  for place in [0, lines.size / 2, lines.size] {
    list = parse(
      "{lines[..place].join("")}  {written_with(last, separators)}{tail}\n{lines[place..].join("")}"
    )
    expect list.has_only_colons == (separators == [:colon; 3])
    expect list.markers.map(marker => marker.frame) == (frames + [last]).sorted()
  }
}
