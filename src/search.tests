const reel = """
  00:00:10;00 Print master
  00:01:02;03 Interview with Zoë
  00:10:02;03 Intro
  00:20:00;00 Take 12
  01:02:03;04 Credits
  """

// Puts brackets around each lit character.
fn bracketed(text: Str, lit: [Size]) -> Text {
  var out = ""
  for (offset, char) in unicode.char_indices(text) {
    out.add(if lit.has(offset) { "[{char}]" } else { "{char}" })
  }

  out.replace("][", "")
}

fn describe(found: Match) -> Text {
  label = bracketed("{label_of(found.marker.frame)}", found.lit_in_label)
  "{label} {bracketed(found.marker.name, found.lit_in_name)}"
}

fn named(typed: Str) -> List<Text> { by_name(markers.parse(reel), typed).map(describe) }

fn numbered(digits: Str) -> List<Text> {
  by_timecode(markers.parse(reel), digits, digits).map(describe)
}

test "with nothing typed, every marker is listed in order" { expect named("").join("\n") == reel }

test "the start of a word ranks first, and then a shorter name, in either case" {
  expect named(each("int", "INT"))
    == ["00:10:02;03 [Int]ro", "00:01:02;03 [Int]erview with Zoë", "00:00:10;00 Pr[int] master"]
}

test "words match in any order, and accents are ignored" {
  expect named("zoe int") == ["00:01:02;03 [Int]erview with [Zoë]"]
  expect named("xyz").is_empty()
}

test "digits in a run rank above scattered ones" {
  expect numbered("10203") == [
    "00:0[1]:[02];[03] Interview with Zoë",
    "0[1]:[02]:[03];04 Credits",
    "00:[1]0:[02];[03] Intro",
  ]
}

test "digits match names too" { expect numbered("12")[0] == "00:20:00;00 Take [12]" }

test "an exact match lights the typed digits, but not one that snapped" {
  marker = Marker { frame: 1800, name: "A" }
  expect describe(exact(marker, "10002")) == "00:0[1]:[00];[02] A"
  expect describe(exact(marker, "10000")) == "00:0[1]:[00];[0]2 A"
  expect describe(exact(marker, "000000010002")) == "[00]:[01]:[00];[02] A"
}

fn has_in_order(text: Str, typed: Str) -> Bool {
  var matched = 0
  for byte in text.bytes {
    if typed.get(matched) == byte { matched += 1 }
  }

  matched == typed.size
}

fn lit_text(text: Str, lit: [Size]) -> Text { lit.map(offset => text[offset..offset + 1]).join("") }

// A small alphabet makes matches common.
fn spell(choices: [u8], alphabet: Str) -> Text {
  choices.map(choice => "{Char(alphabet[choice % alphabet.size])}").join("")
}

fn markers_from(drawn: [(FrameNumber, List<u8>)]) -> List<Marker> {
  drawn.map(((frame, name)) => Marker { frame, name: spell(name, "abcAB12 /") })
}

fn in_order(found: [Marker]) -> List<(Int, Text)> {
  found.map(marker => (Int(marker.frame), copy marker.name)).sorted()
}

test "a name is listed once if it has the typed letters in order, and they're lit" (
  drawn: List<(FrameNumber, List<u8>)>,
  keys: List<u8>,
) {
  list = markers_from(drawn)
  typed = spell(keys.first_items(3), "abc")
  found = by_name(list, typed)
  expect in_order(found.map(hit => hit.marker))
    == in_order(list.filter(marker => has_in_order(marker.name.lower_ascii(), typed)))

  for hit in found {
    expect lit_text(hit.marker.name, hit.lit_in_name).lower_ascii() == typed
  }
}

test "a marker is listed once if it has the typed digits in order, and they're lit" (
  drawn: List<(FrameNumber, List<u8>)>,
  keys: List<u8>,
) {
  list = markers_from(drawn)
  typed = "1" + spell(keys.first_items(2), "012")
  found = by_timecode(list, typed, typed)
  expect in_order(found.map(hit => hit.marker)) == in_order(list.filter(marker => {
    has_in_order("{label_of(marker.frame)}", typed) or has_in_order(marker.name, typed)
  }))

  for hit in found {
    for (text, lit) in [
      ("{label_of(hit.marker.frame)}", hit.lit_in_label),
      (hit.marker.name, hit.lit_in_name),
    ] {
      expect lit_text(text, lit) == if has_in_order(text, typed) { typed } else { "" }
    }
  }
}
