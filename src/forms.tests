// What makes no difference when text is compared, mostly as it shows in the picker's rows.
import ./markers { Marker, parse }
import ./picker { Picker, Row }
import ./samples { Piece, leaves_no_trace, names_from, takes, with_plain_forms, written_out }
import ./typing { after_typing, list_of }
import ./timecode { FrameNumber }

// Spaces and invisible characters

test "a name is reached as it looks, though it has a no-break space or an invisible mark" {
  name = each("Scene\u{a0}2 take 1", "\u{200e}Scene 2 take 1")
  list = parse("00:00:01;00 Scene 1 take 2\n00:00:02;00 {name}")
  expect after_typing("Scene 2 take 1", list).jump == 60
}

test "a wide space, as a Japanese keyboard types, parts words too" {
  expect after_typing("take\u{3000}3\u{3000}scene\u{3000}4", takes).frames == [2098, 1800]
}

fn every_char_where(is_wanted: fn(Char) -> Bool) -> List<Char> {
  var chars = List<Char>()
  for code in 0..0xf_0000 {
    if Char.of(u32(code)) is some(char) and is_wanted(char) { chars.push(char) }
  }

  chars
}

// Among takes that are easy to mix up, the same markers are found whichever of the two is listed,
// and whichever is typed.
fn expect_to_pass_for_its_name(lookalike: Str) {
  name = "Scene 2 take 1"
  for (listed, typed) in [(lookalike, name), (name, lookalike), (lookalike, lookalike)] {
    var list = copy takes
    list.markers[2].name = listed
    frames = after_typing(typed, list).frames
    expect frames.first() == 900 and frames.sorted() == [300, 600, 900, 1200, 1500]
  }
}

test "every kind of space is as good as a plain one, in a name and in what's typed" {
  for space in every_char_where(char => char.is_space()) {
    expect_to_pass_for_its_name("Scene{space}2 {space}take{space}1{space}")
  }
}

test "no invisible character changes where a name or a timecode leads" {
  for unseen in every_char_where(leaves_no_trace) {
    expect_to_pass_for_its_name("{unseen}Sce{unseen}ne 2{unseen} {unseen} take 1")
    expect after_typing("{unseen} 2{unseen}1", takes).frames == [21, 1200, 1500, 600, 900]
  }
}

// Quotes and dashes

const pasted_names = parse("""
  00:00:10;00 Tom's take two
  00:00:20;00 Tom’s take
  00:00:30;00 B–roll: harbor
  00:00:40;00 B-roll: harbor at night
  00:00:50;00 Title “The Keepers”
  00:01:00;02 Zoe's line
  00:01:10;00 Zoë’s line
  00:01:20;00 Don’t cut
  00:01:30;00 Don't cut
  """)

// Enter has to lead to the first of the frames.
fn expect_among_pasted_names(typed: Str, frames: [FrameNumber]) {
  outcome = after_typing(typed, pasted_names)
  expect outcome.frames == frames and outcome.jump == frames[0]
}

test "a straight quote finds a curly one, and a curly one a straight one" {
  expect_among_pasted_names("Tom's take", [600, 300])
  expect_among_pasted_names("Tom’s take two", [300])
  expect_among_pasted_names(`"the keepers"`, [1500])
}

test "a hyphen finds a dash" { expect_among_pasted_names("b-roll: harbor", [900, 1200]) }

test "the name with the typed accent comes first, whatever its quote" {
  expect_among_pasted_names("Zoë's line", [2098, 1800])
}

test "names that differ only in a quote go in timeline order, whichever is typed" {
  expect_among_pasted_names(each("don't cut", "don’t cut"), [2398, 2698])
}

// A row, with its name in plain forms, and its lit characters counted as characters.
fn outline(row: Row) -> Text {
  :marker(found) = row else return if row is :frame(frame) { "{frame}" } else { "refused" }
  starts = unicode.char_indices(found.marker.name).map(((offset, _)) => offset)
  lit = found.lit_in_name.map(
    offset => starts.find(offset) else panic("a character is lit in part")
  )
  "{found.marker.frame} {with_plain_forms(found.marker.name)} {found.lit_in_label} {lit}"
}

// Each text is typed as it is and in plain forms, for the names as they are and in plain forms.
fn expect_plain_forms_to_change_nothing(names: [Text], texts: [Text]) {
  list = list_of(names, index => index / 2).markers
  var picker = Picker.new(list)
  var swapped =
    Picker.new(list.map(marker => Marker { ..marker, name: with_plain_forms(marker.name) }))
  for text in texts {
    swapped.search(with_plain_forms(text))
    expected = swapped.rows.map(outline)
    swapped.search(text)
    expect swapped.rows.map(outline) == expected

    for typed in [copy text, with_plain_forms(text)] {
      picker.search(typed)
      expect picker.rows.map(outline) == expected and picker.destination() == swapped.destination()
      expect picker.rows.all(row => row is not :marker(found) or list.has(found.marker))
    }
  }
}

test "swapping a quote or a dash for its plain form changes no row, no light and no jump" (
  drawn: List<List<Piece>>,
) {
  names = drawn.first_items(10).map(name => written_out(name.first_items(6)))
  expect_plain_forms_to_change_nothing(
    names + names.map(name => with_plain_forms(name)),
    names + Piece.all.map(piece => copy piece.written),
  )
}

test "a quote or a dash scores as its plain form does, and is no longer, in any list" {
  names = Piece.all.flat_map(piece => {
    ["a{piece.written}B", "aB {piece.written}", "a{piece.written}1", "a{piece.written}45"]
      + ["a{piece.written}145:1", "{piece.written}1{piece.written}4{piece.written}5"]
  })

  // In the longer list, each name comes three times.
  expect_plain_forms_to_change_nothing(List.filled(each(1, 3), names).flat_map(part => copy part), [
    "", "a", "B", "aB", "a’", "“1", "a—B", "1", "45", "145", "145:1",
  ])
}

test "no other character passes for a quote or a dash" {
  others = every_char_where(char => Int(char) < 0x2_0000)
    .map(char => "{char}")
    .filter(char => not `'"-‘’“”‐‑–—`.contains(char))
  expect after_typing(each("'", `"`, "-"), list_of([others.join("")])).rows.is_empty()
}

// Case and accents

test "a capital inside a word doesn't choose between two names" {
  typed = each("Voiceover", "VoiceOver")
  expect after_typing(typed, list_of(["Voiceover", "VoiceOver"])).jump == 300
  expect after_typing("tube", list_of(["Youtube cut", "YouTube cut"])).jump == 300
}

// The two lists have the same rows in the same places, and Enter leads to the same one. Their
// frames count up from 0, so that a short timecode lands on a marker.
fn expect_to_rank_alike(names: [Text], others: [Text], typed: Str) {
  one = after_typing(typed, list_of(names, index => index), at: 100)
  other = after_typing(typed, list_of(others, index => index), at: 100)
  expect one.numbers == other.numbers and one.jump == other.jump
}

// Each of the bits says whether a character becomes a capital.
fn recased(name: Str, bits: u8) -> Text {
  var changed = ""
  for index, char in name.char_list() {
    is_capital = (bits >> (index % 8)) & 1 == 1
    changed.push_char(if is_capital { unicode.upper_char(char) } else { unicode.lower_char(char) })
  }

  changed
}

test "changing the case of the names' letters changes no row's place and no jump" (
  drawn: List<List<u8>>,
  bits: [u8; 10],
) {
  // In UTF-8, Ⱥ is shorter than ⱥ, and ẞ is longer than ß.
  names = names_from(drawn, ["a", "b", "ab", "É", "и", "Ⱥ", "ß", "1", "45", "-", " ", "/"])
  var changed = List<Text>()
  for index, name in names { changed.push(recased(name, bits[index])) }

  for typed in names + ["", "a", "B", "ab", "b a", "be", "иⱥ", "b/", "1", "45", "145:", "-1"] {
    expect_to_rank_alike(names, changed, typed)
  }
}

test "two names that differ in the case of any one letter go in timeline order" {
  for pair in unicode.case_pairs().chunks(2) {
    [one, other] = pair.filter_map(code => Char.of(u32(code))) else panic("they're characters")

    // This one is an accent, though its capital is a letter.
    if one == '\u{345}' or other == '\u{345}' { continue }

    list = list_of(["a{one}b45", "a{other}b45"])
    for typed in ["a", "{one}", "b", "45", "a{one}", "a{other}b45"] {
      expect after_typing(typed, list).numbers.last_items(2) == [300, 600]
    }
  }
}

test "I is the capital of i, and not of ı" {
  (typed, frames) = each(("kır", [300, 600]), ("kir", [600, 300]), ("KIR", [600, 300]))
  outcome = after_typing(typed, list_of(["kır", "kir"]))
  expect outcome.numbers == frames.map(frame => some(frame)) and outcome.numbers[0] == outcome.jump
}

test "ß and a ligature aren't found by their separate letters" {
  list = list_of(["Straße", "\u{fb01}nal mix"])
  expect after_typing(each("strasse", "final"), list).rows.is_empty()
  expect after_typing("straße", list).jump == 300 and after_typing("mix", list).jump == 600
}

// The matcher is only ever given the typed text that can be seen.
fn matches(typed: Str, name: Str) -> Bool {
  fuzzy.query(unicode.lower_simple(visible(typed))).score(name) is not none
}

test "letters are folded together just if the fuzzy matcher takes them for each other" {
  // These are the Latin, Greek, Cyrillic, Armenian, Hebrew and Arabic letters, and their accents.
  var bare = Set<Text>()
  for code in 0x21..0x700 {
    letter = "{Char.of(u32(code)) else panic("these are all characters")}"
    form = folded(letter)
    expect matches(letter, form) and matches(form, letter)
    if not form.is_empty() { bare.add(form) }
  }

  all = bare.keys().join("")
  for letter in bare { expect not matches(letter, all.replace(letter, "")) }
}

// Slashes

test "a slash doesn't make a name a worse match" {
  expect after_typing("music in", list_of(["Music in (L/R)", "Musical interlude"])).jump == 300
  expect after_typing("int", list_of(["INT/EXT car", "Interior kitchen night"])).jump == 300
}

test "a slash and a plus don't find each other" {
  list = list_of(["Music in (L/R)", "Musical interlude"])
  expect after_typing("l/r", list).rows is [:marker(found)] and found.lit_in_name == [10, 11, 12]
  expect after_typing("l+r", list).names.is_empty()
  expect after_typing("l/r", list_of(["Music in (L+R)"])).names.is_empty()
}

test "with neither sign typed, a name ranks as it would with a plus for each slash" (
  drawn: List<List<u8>>,
) {
  names = names_from(drawn, ["a", "B", "é", "1", "45", "-", " ", "/", "/", "+"])

  // These are names, a timecode, two that are refused, and a step.
  for typed in ["", "a", "ab", "b a", "e1", "1", "45", "145:", "-1"] {
    expect_to_rank_alike(names, names.map(name => name.replace("/", "+")), typed)
  }
}

test "a typed slash or plus finds just the names that have it" (drawn: List<List<u8>>) {
  names = names_from(drawn, ["a", " ", "/", "+"])
  signs = each("/", "+", "/ +")
  listed = after_typing(signs, list_of(names, index => index), at: 100).frames
  for index, name in names {
    expect listed.has(FrameNumber(index)) == signs.words().all(sign => name.contains(sign))
  }
}
