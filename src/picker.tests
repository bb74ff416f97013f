import ./helpers
import ./markers { MarkerList, parse }
import ./samples { Piece, written_out }
import ./typing { after_typing, list_of }

const broadcast = parse(helpers.broadcast)

const reel = parse("""
  00:01:00;02 Titles
  00:01:02;03 Interview
  00:01:02;03 Music in
  00:20:00;00 Take 45
  00:30:00;00 Slate 102:03
  01:02:07;25 Credits
  """)

// Typing and selecting

test "a new picker lists every marker, and selects the first" {
  picker = Picker.new(reel.markers)
  expect picker.rows.size == 6 and picker.destination() == 1800
}

test "a name leads to its marker, and one that matches nothing leads nowhere" {
  expect after_typing("music", reel).jump == 1861
  expect after_typing("zzz", reel).names.is_empty() and after_typing("zzz", reel).jump is none
}

test "typing selects the first row again" {
  var picker = Picker.new(reel.markers)
  picker.select(5)
  picker.search("t")
  expect picker.selected == 0
}

test "no typed text or marker name makes the search panic" (list: List<Marker>, typed: Text) {
  var picker = Picker.new(list)
  picker.search(typed)
  expect picker.input == typed
}

// Timecodes

test "the markers at a typed timecode come first, once each" {
  expect after_typing(each("10203", " 10203 "), reel).names
    == ["Interview", "Music in", "Slate 102:03"]
  expect after_typing("1:2:3", reel).names == ["Interview", "Music in"]
}

test "a timecode with no marker comes before the markers that look like it" {
  expect after_typing("725", reel).names == ["frame 235", "Credits"]
  expect after_typing("725", reel).jump == 235
}

test "a skipped label snaps, onto a marker if one is there" {
  expect after_typing(each("10000", "10001"), reel).names[0] == "Titles"
  expect after_typing(each("20000", "20001", "20002"), reel).jump == 3598
  expect after_typing("100000", reel).jump == 17_982
}

test "a refused timecode leads nowhere, but a marker that matches it can still be chosen" {
  expect after_typing("10275", reel).names == ["refused frames", "Credits"]
  expect after_typing("102:03", reel).names == ["refused shape", "Slate 102:03"]

  outcome = after_typing("45", reel)
  expect outcome.jump is none and outcome.numbers == [none, 35_964]
}

test "typing a frame's label leads to that frame, whatever the markers are" (
  list: List<Marker>,
  frame: FrameNumber,
) {
  var picker = Picker.new(list)
  picker.search("{timecode.label_of(frame)}")
  expect picker.destination() == frame
}

// The hour that a timecode takes

fn landing_label(typed: Str, list: MarkerList) -> Text? {
  after_typing(typed, list).jump.map(frame => "{timecode.label_of(frame)}")
}

test "a timecode with no hours takes the earliest hour that's inside the timeline" {
  expect after_typing(each("10203", "010203", "1:2:3"), broadcast).names[0] == "Music in"
  expect landing_label("583000", broadcast) == "00:58:30;00"
  expect landing_label("0", broadcast) == "01:00:00;00"
  expect landing_label(each("273000", "1273000"), broadcast) == "01:27:30;00"
  expect landing_label("0", parse("start 09:00:00;00")) == "09:00:00;00"
  expect landing_label("0", parse("start 22:00:00;01")) == "23:00:00;00"
  expect after_typing("0", parse("start 23:00:00;01")).names == ["outside"]
}

test "the hour is chosen after snapping" {
  expect landing_label("590000", parse("start 00:59:00;02")) == "00:59:00;02"
  expect landing_label("585929", parse("start 00:59:00;02")) == "01:58:59;29"
  expect after_typing("590000", parse("end 00:58:59;29")).names == ["outside"]
}

test "a timecode that can't land inside is refused, and typed hours are kept" {
  expect after_typing(each("273001", "582929", "1273001"), broadcast).names == ["outside"]
  expect after_typing(each("0010203", ".1.2.3"), broadcast).names == ["outside", "Music in"]
  expect after_typing(each("10275", "2010275"), broadcast).names == ["refused frames"]
}

test "the rows below a timecode, and what's lit, go by the typed digits and not the hour taken" {
  list = parse("start 01:00:00;00\n01:01:02;03 Here\n02:01:02;03 Later")
  expect after_typing("10203", list).rows is [:marker(here), :marker(later)]
    and here.lit_in_label == [4, 6, 7, 9, 10]
    and later.marker.name == "Later"
}

// A model that walks the timeline from its start, and compares the labels' text.
test "a timecode lands on the timeline's first frame that has its fields, or else nowhere" (
  start: FrameNumber,
  drawn: FrameNumber,
  label: Label,
) {
  end = min(start + drawn % 250_000, timecode.last_frame)
  full = "{label}"
  typed = each(full[..], full[3..])
  wanted = "{label.snapped()}"
  wanted_end = wanted.last_bytes(typed.size)
  var expected: FrameNumber? = none
  for frame in start..=end {
    shown = timecode.label_of(frame)
    if shown.seconds == label.seconds and "{shown}".ends_with(wanted_end) {
      expected = frame
      break
    }
  }

  var picker = Picker.new([], Timeline { start, end })
  picker.search(each(copy typed, typed.replace(":", "").replace(";", "")))
  expect picker.destination() == expected
}

// Steps

test "a step's row comes first, and a marker that's named like it is listed below" {
  expect after_typing("+3", broadcast, at: 2698).names == ["frame 107895", "+3"]
  expect after_typing("+100000", broadcast, at: 2698).names == ["Act 2"]
  expect after_typing("+3", broadcast, at: 52_146).names == ["outside", "+3"]
  expect after_typing("+45", parse("00:00:01;00 Gain +45"), at: 0).names
    == ["refused frames", "Gain +45"]
  expect after_typing("-102:03", parse("00:00:01;00 A–102:03"), at: 0).names
    == ["refused shape", "A–102:03"]
}

test "the markers below a step are grouped as for any name" {
  outcome = after_typing("+3", list_of(["Gain +3 dB", "+3", "Gain +03", "Gain +31"]), at: 0)
  expect outcome.names == ["frame 3", "+3", "Gain +3 dB", "Gain +31", "Gain +03"]
  expect outcome.jump == 3
}

test "a marker that a step lands on is listed once with nothing lit, even if it's named like it" {
  expect after_typing("+3", broadcast, at: 24_275).rows is [:marker(found)]
    and found == Match { marker: found.marker }
    and found.marker.name == "+3"
}

test "a sign makes a name without a playhead, or without a timecode directly after it" {
  expect after_typing("+3", broadcast).names == ["+3"]
  expect after_typing(each("+", "+ 3"), broadcast, at: 2698).names == ["+3"]
}

test "any dash that counts as a plain one steps back, whatever is unseen around it" {
  dash = each("-", "\u{2010}", "\u{2011}", "–", "—")
  expect after_typing(each("{dash}10", " \u{200e}{dash}\u{200e}10 "), reel, at: 25).jump == 15
}

test "a step that leaves the day is refused, and doesn't wrap around midnight" {
  expect after_typing("-1", parse(""), at: 0).names == ["outside"]
  expect after_typing("+1", parse(""), at: timecode.last_frame).names == ["outside"]
  expect after_typing("+23595929", parse(""), at: 0).jump == timecode.last_frame
  expect after_typing("+24000000", parse(""), at: 0).names == ["refused hours"]
}

test "below a step come the other markers that its text finds without a playhead" (
  drawn: List<List<Piece>>,
  from: u8,
) {
  prefix = each("", "-")
  names = drawn.first_items(20).map(name => prefix + written_out(name.first_items(4)))
  list = list_of(names, index => index / 3).markers
  var stepping = Picker.new(list, playhead: from % 8), naming = Picker.new(list)
  for text in ["-1", "-45", "-145:1"] {
    stepping.search(text)
    naming.search(text)
    landing = stepping.destination()
    here = list.filter(marker => marker.frame == landing)
    expect landing == if text == "-1" { FrameNumber.of(Int(from) % 8 - 1) } else { none }
    expect stepping.rows[..here.size] == here.map(marker => Row.marker(Match { marker }))
    expect stepping.rows[max(here.size, 1)..]
      == naming.rows.filter(row => row.own_frame() != landing)
  }
}

test "a step is never cut short, and the opposite step comes back" (frames: [FrameNumber; 4]) {
  // The playhead and the target may be anywhere from one end of the timeline to the other.
  [start, a, b, end] = frames.sorted() else panic("there are four")
  (from, to) = each((a, b), (b, a), (start, end), (end, start))
  (there, back) = if from <= to { ("+", "-") } else { ("-", "+") }
  length = timecode.label_of((to - from).abs())
  var picker = Picker.new([], Timeline { start, end }, from)
  picker.search("{there}{length}")
  expect picker.destination() == to

  picker = Picker.new([], Timeline { start, end }, to)
  picker.search("{back}{length}")
  expect picker.destination() == from

  if from != to {
    shorter = if from < to {
      Timeline { start, end: to - 1 }
    } else {
      Timeline { start: to + 1, end }
    }

    picker = Picker.new([], shorter, from)
    picker.search("{there}{length}")
    expect picker.rows == [:refused(:outside)]
  }
}

// The pre-roll

test "a marker lands a pre-roll early, and skipped labels don't count" {
  (pre_roll, number, label) = each(
    (0, 4559, "01:01:02;03"),
    (60, 4499, "01:01:00;03"),
    (61, 4498, "01:01:00;02"),
    (62, 4497, "01:00:59;29"),
    (1800, 2759, "01:00:02;01"),
  )
  expect after_typing("music", broadcast, pre_roll: pre_roll).numbers == [number]
  expect after_typing("music", broadcast, pre_roll: pre_roll).jump is some(frame)
    and "{timecode.label_of(frame)}" == label
}

test "a pre-roll stops at the timeline's start" {
  expect after_typing("", broadcast, pre_roll: 60).numbers
    == [0, 2638, 4499, 20_620, 24_218, 51_190]

  markers_near_start = "00:00:00;00\n00:00:00;01\n00:00:01;29\n00:00:02;00\n00:00:02;01"
  later = "start 01:00:00;00\n" + markers_near_start.replace("00:00:0", "01:00:0")
  expect after_typing("", parse(each(copy markers_near_start, copy later)), pre_roll: 60).numbers
    == [0, 0, 0, 0, 1]

  one_frame = parse("start 01:00:00;00\nend 01:00:00;00\n01:00:00;00")
  expect after_typing("", one_frame, pre_roll: 1800).numbers == [0]
}

test "a typed timecode or step lands on its own frame with a pre-roll, even if a marker is there" {
  (typed, number) = each(
    ("500", 2848),
    ("10203", 4559),
    ("01:01:02;03", 4559),
    ("120000", 24_278),
    ("+10", 2708),
    ("+0", 2698),
    ("+100000", 20_680),
  )
  expect after_typing(typed, broadcast, at: 2698, pre_roll: 60).numbers[0] == number
}

test "the markers below a timecode, a step or a refusal have the pre-roll" {
  expect after_typing("725", reel, pre_roll: 60).numbers == [235, 111_663]
  expect after_typing("10203", reel, pre_roll: 60).numbers == [1861, 1801, 53_886]
  expect after_typing("45", reel, pre_roll: 60).numbers == [none, 35_904]
  expect after_typing("0010203", broadcast, pre_roll: 60).numbers == [none, 4499]
  expect after_typing("+3", broadcast, at: 2698, pre_roll: 60).numbers == [2701, 24_218]
}

test "with a pre-roll, a step from one marker to another and the opposite step come back" {
  expect after_typing("+100000", broadcast, at: 2698, pre_roll: 60).numbers == [20_680]
  expect after_typing("-100000", broadcast, at: 20_680, pre_roll: 60).numbers == [2698]
}

test "a pre-roll changes no row and no light, whatever the names and the text" (
  drawn: List<List<Piece>>,
  pre_roll: PreRoll,
) {
  names = drawn.first_items(10).map(name => written_out(name.first_items(4)))
  list = list_of(names, index => index / 2 * 31).markers
  var early = Picker.new(list, playhead: 32, pre_roll: pre_roll)
  var usual = Picker.new(list, playhead: 32)
  for text in ["", "a", "B a", "0", "1", "101", "45", "145:1", "-1", "-45"] {
    early.search(text)
    usual.search(text)
    expect early.rows == usual.rows and early.reading == usual.reading
  }
}
