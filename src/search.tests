import unicode
import ./markers { parse }
import ./samples { names_from, takes }
import ./typing { after_typing, list_of }

const reel = """
  00:00:10;00 Print master
  00:01:02;03 Interview with Zoë
  00:10:02;03 Intro
  00:20:00;00 Take 12
  01:02:03;04 Credits
  """

// Puts brackets around each lit character.
fn bracketed(text: Str, lit: [Size]) -> Text {
  var out = ""
  for (offset, char) in unicode.char_indices(text) {
    out.add(if lit.has(offset) { "[{char}]" } else { "{char}" })
  }

  out.replace("][", "")
}

fn describe(found: Match) -> Text {
  label = bracketed("{label_of(found.marker.frame)}", found.lit_in_label)
  "{label} {bracketed(found.marker.name, found.lit_in_name)}"
}

fn named(typed: Str) -> List<Text> { by_name(parse(reel).markers, Typed(typed)).map(describe) }

fn numbered(digits: Str) -> List<Text> {
  by_timecode(parse(reel).markers, Typed(digits), digits).map(describe)
}

fn has_in_order(text: Str, typed: Str) -> Bool {
  var matched = 0
  for byte in text.bytes {
    if typed.get(matched) == byte { matched += 1 }
  }

  matched == typed.size
}

fn lit_text(text: Str, lit: [Size]) -> Text { lit.map(offset => text[offset..offset + 1]).join("") }

// A small alphabet makes matches common.
fn spell(choices: [u8], alphabet: Str) -> Text {
  choices.map(choice => "{Char(alphabet[choice % alphabet.size])}").join("")
}

fn markers_from(drawn: [(FrameNumber, List<u8>)]) -> List<Marker> {
  drawn.map(((frame, name)) => Marker { frame, name: spell(name, "abcAB12 /") })
}

fn in_order(found: [Marker]) -> List<(Int, Text)> {
  found.map(marker => (Int(marker.frame), copy marker.name)).sorted()
}

// Which names are listed, and what's lit

test "with nothing typed, every marker is listed in order" { expect named("").join("\n") == reel }

test "with nothing typed, a marker that has no name stays in its place" {
  expect after_typing(each("", " "), parse("00:00:01;00 Titles\n00:00:02;00")).names
    == ["Titles", ""]
}

test "an accent that's typed alone is as good as nothing, so the list stays in timeline order" {
  expect after_typing("\u{301}", list_of(["Titles", "End"])).names == ["Titles", "End"]
}

test "words match in any order, and accents are ignored" {
  expect named("zoe int") == ["00:01:02;03 [Int]erview with [Zoë]"]
  expect named("xyz").is_empty()
}

test "words that no name has in order still match" {
  expect after_typing("take 3 scene 4", takes).frames == [2098, 1800]
}

test "scattered letters and digits are lit in a name that isn't ASCII" {
  list = parse("00:00:00;00 Été à Łódź 4½ 7").markers
  expect by_name(list, Typed("td")).map(describe) == ["00:00:00;00 É[t]é à Łó[d]ź 4½ 7"]
  expect by_timecode(list, Typed("47"), "47").map(describe) == ["00:00:00;00 Été à Łódź [4]½ [7]"]
}

test "what's lit after a dash is in its place, even where typed words share a letter" {
  list = parse("00:00:00;00 —한글 “cut” 47").markers
  expect by_name(list, Typed("ut u 글 한글")).map(describe) == ["00:00:00;00 —[한글] “c[ut]” 47"]
  expect by_timecode(list, Typed("47"), "47").map(describe) == ["00:00:00;00 —한글 “cut” [47]"]
}

test "a name is listed once if it has the typed letters in order, and they're lit" (
  drawn: List<(FrameNumber, List<u8>)>,
  keys: List<u8>,
) {
  list = markers_from(drawn)
  typed = spell(keys.first_items(3), "abc")
  found = by_name(list, Typed(typed))
  expect in_order(found.map(hit => hit.marker))
    == in_order(list.filter(marker => has_in_order(marker.name.lower_ascii(), typed)))

  for hit in found {
    expect lit_text(hit.marker.name, hit.lit_in_name).lower_ascii() == typed
  }
}

test "in a long list, every match is listed once, even if names and frames repeat" {
  list = List.filled_by(1000, n => {
    Marker { frame: n / 4, name: "{["Shot", "Zoë's shot"][n / 2 % 2]} {n / 8}" }
  })

  typed = each("", "shot", "t1", "ht12", "z7")
  expect in_order(by_name(list, Typed(typed)).map(hit => hit.marker))
    == in_order(list.filter(marker => has_in_order(marker.name.lower_ascii(), typed)))
}

// The groups of names. whole_names.tests has more on the first two.

test "a name whose words begin with the typed ones, in order, comes before other matches" {
  expect after_typing("sc 2 t 1", takes).jump == 900
  expect after_typing("scene 3 take 4", takes).frames == [1800, 2098]
  expect after_typing("take 1", takes).frames == [900, 1200, 300, 600, 1500]
}

test "a take's number is found after a zero, which isn't lit" {
  list = list_of(["Take 01", "Take 10", "Take 11"])
  outcome = after_typing("take 1", list)
  expect outcome.rows.size == 3 and outcome.jump == 300
  expect outcome.rows[0] is :marker(found) and found.lit_in_name == [0, 1, 2, 3, 6]
  expect after_typing("take 10", list).jump == 600
}

test "a name with a zero before its number is still another name" {
  list = list_of(["Take 01", "Take 10", "Take 11", "Take 1"])
  expect after_typing("take 1", list).numbers[..2] == [1200, 300]
  expect after_typing("take 01", list).numbers == [300]
}

test "a take's number is found after a #, or after several zeros" {
  expect after_typing("take 1", list_of(["Take #11", "Take #1 alt"])).jump == 600
  expect after_typing("sc 1", list_of(["Scene 010", "Scene 001B"])).jump == 600
}

// `plain` is the word without its case and accents. Many of these begin one another.
table Spelling | written: Str | plain: Str {
  one          | "1"          | "1"
  eleven       | "11"         | "11"
  one_a        | "1A"         | "1a"
  zero_one     | "01"         | "01"
  zero_ten     | "010"        | "010"
  hash_one     | "#1"         | "#1"
  hash_one_a   | "#001Á"      | "#001a"
  a_one        | "a1"         | "a1"
  a_twelve     | "Á12"        | "a12"
  a            | "A"          | "a"
  accented_a   | "a\u{308}"   | "a"
  ao           | "a\u{301}Ø," | "ao,"
  o            | "o"          | "o"
}

fn write_out(words: [Spelling], gap: Str) -> Text { words.map(word => word.written).join(gap) }

// If the typed word begins this one, returns how many characters are passed over.
fn begins_after(typed: Spelling, word: Spelling) -> Size? {
  for padding in ["", "#", "0", "00", "#0", "#00"] {
    if not padding.is_empty() and not typed.plain[0].is_digit() { continue }
    rest = word.plain.strip_prefix(padding + typed.plain) else continue
    if not (typed.plain.bytes.last() is some('0'..='9') and rest.get(0) is some('0'..='9')) {
      return padding.size
    }
  }

  none
}

// Tries every way to give each typed word a later word of the name, and returns the earliest.
fn places(typed: [Spelling], name: [Spelling], from: Size = 0) -> List<Size>? {
  first = typed.first() else return []
  for place in from..name.size {
    if begins_after(first, name[place]) is not none
        and places(typed[1..], name, place + 1) is some(rest) {
      return [place] + rest
    }
  }

  none
}

// The group that a matching name belongs in, and what should be lit in it.
fn model(typed: [Spelling], name: [Spelling], gap: Str) -> (Group, List<Size>) {
  chosen = places(typed, name) else {
    query = fuzzy.query(unicode.lower_simple(write_out(typed, " ")))
    return (:rest, query.match_offsets(write_out(name, gap)))
  }

  var lit = List<Size>()
  for index, place in chosen {
    start = name[..place].sum(word => word.written.size + gap.size)
    letters = unicode.char_indices(name[place].written)
      .filter(((_, char)) => char is not '\u{300}'..='\u{36f}')
    passed = begins_after(typed[index], name[place]) else panic("it was chosen for beginning it")
    for (offset, _) in letters[passed..].first_items(typed[index].plain.size) {
      lit.push(start + offset)
    }
  }

  // No two spellings differ only in case.
  if typed == name { return (:spelled, lit) }
  (if typed.map(word => word.plain) == name.map(word => word.plain) { :whole } else { :begun }, lit)
}

test "the fuzzy matches are listed once each, in groups, and keep their order in each" (
  drawn: List<List<Spelling>>,
  first: Spelling,
  more: List<Spelling>,
) {
  gap = each(" ", "\t", " \t ")
  typed = [first] + more.first_items(2)
  spelled = drawn.first_items(20).map(name => copy name.first_items(5)) + [typed.reversed(), typed]
  names = spelled.map(name => write_out(name, gap))
  list = list_of(names, index => index).markers

  query = fuzzy.query(unicode.lower_simple(write_out(typed, " ")))
  var ranks = List<(Int, Int, Size)>()
  for index, name in names {
    score = query.score(unicode.lower(name)) else continue
    characters = spelled[index].map(word => word.plain).join(gap).size
    ranks.push((-score, characters, index))
  }

  var expected = List<Match>()
  for wanted in [Group.spelled, :whole, :begun, :rest] {
    for (_, _, index) in ranks.sorted() {
      (group, lit_in_name) = model(typed, spelled[index], gap)
      if group == wanted { expected.push(Match { marker: list[index], lit_in_name }) }
    }
  }

  expect by_name(list, Typed(write_out(typed, gap))) == expected
}

// The order within a group

test "the start of a word ranks first, and then a shorter name, in either case" {
  expect named(each("int", "INT"))
    == ["00:10:02;03 [Int]ro", "00:01:02;03 [Int]erview with Zoë", "00:00:10;00 Pr[int] master"]
}

test "a name's length is counted in characters, however they're encoded" {
  expect after_typing("interview", list_of(["Interview Иван", "Interview Robert"])).jump == 300
  zoe = each("Interview Zoë", "Interview Zoe\u{308}")
  expect after_typing("interview", list_of([zoe, "Interview Tom"])).jump == 300
  expect after_typing("interview", list_of(["Interview Tom", zoe])).jump == 300
}

test "names that match equally well go by how many characters are seen, and then by frame" (
  drawn: List<List<u8>>,
) {
  // Each of these is seen as one character, and none of them is typed.
  characters = "x ë e\u{308} И 港 \u{1112}\u{1161} कु 🇫🇷 👩\u{200d}🎤 — x\u{200e} \u{ad}x"
  names = names_from(drawn, characters.words().list()).map(ending => "Cut {ending}.")
  expected = List
    .filled_by(names.size, index => FrameNumber(index))
    .sorted_by(index => min(drawn[index].size, 6))

  // These have the names in the group of words that are begun, and in the last group.
  expect after_typing(each("cut", "ut"), list_of(names, index => index)).frames == expected
}

test "names that match equally well and are as long go in timeline order, and then the file's" {
  list = parse("00:00:09;00 Take A\n00:00:03;00 Take C\n00:00:03;00 Take B")
  expect after_typing(each("", "take", "ake"), list).names == ["Take C", "Take B", "Take A"]
}

// The markers that a timecode finds

test "digits in a run rank above scattered ones" {
  expect numbered("10203") == [
    "00:0[1]:[02];[03] Interview with Zoë",
    "0[1]:[02]:[03];04 Credits",
    "00:[1]0:[02];[03] Intro",
  ]
}

test "digits match names too" { expect numbered("12")[0] == "00:20:00;00 Take [12]" }

test "a name is matched by the text as it was typed, even if that reads as a timecode" {
  outcome = after_typing("1.2", parse("00:00:00;00 Scene 1.2"))
  expect outcome.rows is [:frame(32), :marker(found)] and found.lit_in_name == [6, 7, 8]
}

test "a marker is listed once if it has the typed digits in order, and they're lit" (
  drawn: List<(FrameNumber, List<u8>)>,
  keys: List<u8>,
) {
  list = markers_from(drawn)
  typed = "1" + spell(keys.first_items(2), "012")
  found = by_timecode(list, Typed(typed), typed)
  expect in_order(found.map(hit => hit.marker)) == in_order(list.filter(marker => {
    has_in_order("{label_of(marker.frame)}", typed) or has_in_order(marker.name, typed)
  }))

  for hit in found {
    for (text, lit) in [
      ("{label_of(hit.marker.frame)}", hit.lit_in_label),
      (hit.marker.name, hit.lit_in_name),
    ] {
      expect lit_text(text, lit) == if has_in_order(text, typed) { typed } else { "" }
    }
  }
}

test "a marker at the typed frame has the typed digits lit, but not one that snapped" {
  marker = Marker { frame: 1800, name: "A" }
  expect describe(at_typed_frame(marker, "10002")) == "00:0[1]:[00];[02] A"
  expect describe(at_typed_frame(marker, "10000")) == "00:0[1]:[00];[0]2 A"
  expect describe(at_typed_frame(marker, "000000010002")) == "[00]:[01]:[00];[02] A"
}

test "the rows below a timecode aren't ranked by their words, even if it's refused" {
  expect after_typing("21", takes).frames == [21, 1200, 1500, 600, 900]
  expect after_typing("102:03", parse("00:00:01;00 Slate 102:03\n00:00:02;00 102:034")).names
    == ["refused shape", "102:034", "Slate 102:03"]
}

test "below a timecode, a better match goes before an earlier one" {
  list = parse("00:00:03;00 Slate 1 0 2 : 0 3\n00:00:09;00 Slate 102:03")
  expect after_typing(each("102", "102:03"), list).names[1..]
    == ["Slate 102:03", "Slate 1 0 2 : 0 3"]
}

test "rows below a timecode that match equally well go in timeline order, and not shortest first" {
  // These are a frame, a field that's out of range, and a field that's too long.
  typed = each("21", "45", "102:03")
  list = parse("""
    00:00:09;00 Slate {typed}
    00:00:07;00 Slate {typed} pickup
    00:00:07;00 Slate {typed} again
    00:00:03;00 Slate {typed} from the top
    """)
  expect after_typing(typed, list).names[1..]
    == [" from the top", " pickup", " again", ""].map(ending => "Slate {typed}{ending}")
}

test "timecodes that match equally well go in timeline order, whatever they're called" {
  list = parse("00:09:07;25 A\n00:03:07;25 Zoom out\n00:06:07;25 Mid")
  expect after_typing("725", list).names == ["frame 235", "Zoom out", "Mid", "A"]
}
