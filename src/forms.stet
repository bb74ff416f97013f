// How text is made ready to compare. It arrives as it's written, in the search field's input or a
// marker's name. Every other form is made here, from the one that it's indented under.
//
//   Typed            The input, with plain quotes and dashes, nothing invisible, and trimmed.
//     query          What the fuzzy matcher looks for, in lowercase and with plain spaces.
//   Name             A marker's name, with plain quotes and dashes.
//     scored_form    What the fuzzy matcher scores, in lowercase and usually without slashes.
//   A word of either
//     spelling       Without case or invisible characters.
//     folded         Without accents too.
import unicode
import extra/fuzzy

// What's typed

pub type Typed { pub readonly text: Text }

pub fn Typed.new(input: Str) -> Typed {
  claim if input.is_ascii() { result.text == unicode.trim(input) }

  Typed { text: unicode.trim(visible(plain(input))) }
}

pub fn Typed.query(self) -> fuzzy.Query {
  // The matcher doesn't part words at every kind of space.
  plainly_spaced = unicode.words(@text).join(" ")

  // A capital would make the query match case, and Caps Lock shouldn't hide a marker.
  fuzzy.query(unicode.lower_simple(plainly_spaced))
}

// A marker's name

// Only the plain form is searched, so that a curly quote can't even change a score.
pub type Name { written: Str, pub readonly plain: Text }

pub fn Name.new(written: Str) -> Name { Name { written, plain: plain(written) } }

// The matcher is made for paths, so it marks up a capital inside a word, and marks down what comes
// before a slash. A name is scored without either, unless a typed sign has to tell / from +.
pub fn Name.scored_form(self, typed: Typed) -> Text {
  lower = unicode.lower_simple(@plain)
  if not lower.has('/') or typed.text.has('/') or typed.text.has('+') { return lower }
  lower.replace("/", "+")
}

// Counts characters as a reader does, so a letter with its accents is one.
pub fn Name.seen_length(self) -> Int {
  if @written.is_ascii() { @written.size } else { unicode.grapheme_count(visible(@written)) }
}

// The byte offsets, in the name as it's written, of the characters that the query matches.
pub fn Name.lit_by(self, query: fuzzy.Query) -> List<Size> {
  @written_offsets(query.match_offsets(@plain))
}

// Turns byte offsets in the plain form into offsets in the name as it's written, where a curly
// quote takes more room.
pub fn Name.written_offsets(self, take offsets: List<Size>) -> List<Size> {
  if offsets.is_empty() or not @written.bytes.has(first_byte) { return offsets }

  // For each byte of the plain form, this is where its character starts in the written one.
  var starts = List<Size>()
  for (start, char) in unicode.char_indices(@written) {
    starts.grow_by(plain_form(char).utf8_size(), start)
  }

  offsets.map(offset => starts[offset])
}

// A word of either

pub fn spelling(word: Str) -> Text { unicode.name_key(visible(word)) }

// This drops case and accents just as extra/fuzzy does, so that ranking agrees with matching.
// `text_search.fold` doesn't: it takes ß for ss, and tells й from и.
pub fn folded(word: Str) -> Text {
  if word.is_ascii() { return word.lower_ascii() }

  var letters = ""
  for char in unicode.nfd(visible(word)).chars {
    if unicode.category(char) is :nonspacing_mark { continue }
    letters.push_char(bare_letter(unicode.fold_char(char)))
  }

  letters
}

// Unicode doesn't write these as a letter and an accent.
table bare_letter(letter: Char) -> Char {
  'đ'  => 'd'
  'ħ'  => 'h'
  'ı'  => 'i'
  'ł'  => 'l'
  'ø'  => 'o'
  'ŧ'  => 't'
  else => letter
}

// Quotes and dashes

// Curly quotes and long dashes count as the plain ones that a keyboard types.
table plain_form(char: Char) -> Char {
  '‘' or '’'                             => '\''
  '“' or '”'                             => '"'
  '\u{2010}' or '\u{2011}' or '–' or '—' => '-'
  else                                   => char
}

// In UTF-8, each of those begins with this byte, so most names needn't be decoded.
const first_byte: u8 = 0xe2

pub fn plain(text: Str) -> Text {
  claim if text.is_ascii() { result == text }

  if not text.bytes.has(first_byte) { return text }

  var swapped = ""
  for char in text.chars { swapped.push_char(plain_form(char)) }

  swapped
}

// Invisible characters

// These include the direction marks that come with pasted text. The two joiners and a flag's tags
// take no room either, but they change how a word is drawn.
pub fn is_invisible(char: Char) -> Bool {
  if char is '\u{200c}' | '\u{200d}' | '\u{e0020}'..='\u{e007f}' { return false }
  unicode.is_default_ignorable(char)
}

fn visible(text: Str) -> Text {
  claim if text.is_ascii() { result == text }

  if text.is_ascii() { return text }

  var seen = ""
  for char in text.chars {
    if not is_invisible(char) { seen.push_char(char) }
  }

  seen
}
