// A name that's typed in full leads to its marker, whatever the others are called.
import unicode
import ./markers { Marker, parse }
import ./picker { Picker }
import ./samples { leaves_no_trace, takes, with_plain_forms }
import ./typing { after_typing, list_of }

// What a reader can tell two names apart by, other than case and the style of quotes and dashes.
fn as_read(name: Str) -> List<Text> {
  visible = with_plain_forms(name).chars.filter(char => not leaves_no_trace(char))
  unicode.words(visible.map(char => "{char}").join(""))
    .map(word => unicode.nfd(unicode.fold_full(word)))
}

// Types each marker's name in turn.
fn expect_names_lead_to_their_markers(names: [Text]) {
  var picker = Picker.new(list_of(names, index => index).markers)
  for name in names {
    picker.search(name)
    if as_read(name).is_empty() or picker.reading is not :name { continue }
    expect picker.destination() is some(frame) and as_read(names[frame]) == as_read(name)
  }
}

test "a whole name leads to its marker, and the other matches are still listed" {
  expect after_typing("Scene 2 take 1", takes).jump == 900
  expect after_typing("Scene 2 take 1", takes).frames.sorted() == [300, 600, 900, 1200, 1500]
}

test "a whole name may differ in case and spacing, and all of its words are lit" {
  outcome = after_typing("SCENE  21 take 2", takes)
  expect outcome.jump == 1500
  expect outcome.rows[0] is :marker(found)
    and found.lit_in_name == [0, 1, 2, 3, 4, 6, 7, 9, 10, 11, 12, 14]
}

test "every scene and take is reached by its name" {
  expect_names_lead_to_their_markers([1, 2, 11, 12, 21].flat_map(scene => {
    [1, 2, 11, 12].map(number => "Scene {scene} take {number}")
  }))
}

// The fuzzy matcher's time grows as a name's length times the typed text's.
type ShortText = Text where it.size <= 40

test "a whole name leads to a marker with that name, whatever the others are called" (
  words: List<ShortText>,
  drawn: List<List<u8>>,
) {
  // Names that are made of the same few words are the easiest to mix up.
  vocabulary = words.first_items(3).map(word => "{word}") + ["1", "11", "take"]
  expect_names_lead_to_their_markers(drawn.first_items(20).map(choices => {
    choices.first_items(4).map(choice => copy vocabulary[choice % vocabulary.size]).join(" ")
  }))
}

// The proof that a whole name comes first needs the matcher to find that name.
test "a whole name is found whatever character is in it" {
  set_time_limit(120s)
  for code in 0x21..0x2_0000 {
    char = Char.of(u32(code)) else continue
    name = "Ta{char}Ke"
    var picker = Picker.new([Marker { frame: 0, name: "{name}s" }, Marker { frame: 1, name }])
    picker.search(name)
    expect picker.destination() == 1
  }
}

// Accents and other marks

test "of two names that differ only in their marks, each leads to its own marker" {
  // After the first pair, these are: bus and pass, tomorrow and total, and rice and news.
  (first, second) = each(("Resume", "Résumé"), ("バス", "パス"), ("कल", "कुल"), ("ข้าว", "ข่าว"))
  list = parse("00:00:01;00 {first}\n00:00:02;00 {second}")
  expect after_typing(first, list).names == [first, second]
  expect after_typing(second, list).names == [second, first]
}

test "a name with the typed accents comes first, whatever its case or how they're encoded" {
  list = parse("00:00:01;00 Résumés\n00:00:02;00 Resume\n00:00:03;00 Re\u{301}sume\u{301}")
  expect after_typing(each("résumé", "RÉSUMÉ"), list).names
    == ["Re\u{301}sume\u{301}", "Resume", "Résumés"]
}

test "a name with any mark and the same name without it each lead to their own marker" {
  for code in 0x80..0x2_0000 {
    char = Char.of(u32(code)) else continue
    if unicode.category(char) is :nonspacing_mark {
      expect_names_lead_to_their_markers(["Ta{char}ke", "Take", "Tak{char}e"])
    } else if unicode.nfd("{char}").chars.first() is some(bare) and bare != char {
      expect_names_lead_to_their_markers(["Ta{char}ke", "Ta{bare}ke"])
    }
  }
}

test "a joiner or a flag's tags change how a name is drawn, so they tell two names apart" {
  // These are "names of" and "a letter" in Persian, and the flags of England and Wales.
  (first, second) = each(
    ("نامهای", "نامه\u{200c}ای"),
    (
      "🏴\u{e0067}\u{e0062}\u{e0065}\u{e006e}\u{e0067}\u{e007f}",
      "🏴\u{e0067}\u{e0062}\u{e0077}\u{e006c}\u{e0073}\u{e007f}",
    ),
  )
  list = parse("00:00:01;00 {first}\n00:00:02;00 {second}")
  expect after_typing(first, list).names[0] == first
    and after_typing(second, list).names[0] == second
}
