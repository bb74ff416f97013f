// Compares the words that were typed with the words of a name, ignoring case and accents.
import unicode

// `start` is the word's byte offset in its text.
pub type Word { start: Size, written: Str, folded: Text }

// Any kind of space parts words, since they look alike on the screen.
pub fn split(text: Str) -> List<Word> {
  var words = List<Word>(), rest = text
  while not rest.is_empty() {
    (_, from_word) = unicode.split_prefix_where(rest, char => char.is_space())
    (written, after) = unicode.split_prefix_where(from_word, char => not char.is_space())
    if not written.chars.all(is_invisible) {
      words.push(Word { start: text.size - from_word.size, written, folded: fold(written) })
    }

    rest = after
  }

  words
}

// Leaves out characters that can't be seen, such as the direction marks that come with pasted text.
pub fn visible(text: Str) -> Text {
  claim if text.is_ascii() { result == text }

  if text.is_ascii() { return text }

  var seen = ""
  for char in text.chars {
    if not is_invisible(char) { seen.push_char(char) }
  }

  seen
}

// Counts characters as a reader does, so a letter with its accents is one.
pub fn seen_length(text: Str) -> Int {
  if text.is_ascii() { text.size } else { unicode.grapheme_count(visible(text)) }
}

// The two joiners and a flag's tags take no room either, but they change how a word is drawn.
fn is_invisible(char: Char) -> Bool {
  if char is '\u{200c}' | '\u{200d}' | '\u{e0020}'..='\u{e007f}' { return false }
  unicode.is_default_ignorable(char)
}

pub spec fn same_words(typed: [Word], name: [Word]) -> Bool {
  typed.size == name.size and every index, word in typed { word.folded == name[index].folded }
}

pub fn are_same(typed: [Word], name: [Word]) -> Bool {
  claim result == same_words(typed, name)

  if typed.size != name.size { return false }
  for index, word in typed {
    if word.folded != name[index].folded { return false }
  }

  true
}

// Whether they're the same words with the same accents and other marks. Case still doesn't count.
pub fn are_spelled_alike(typed: [Word], name: [Word]) -> Bool {
  claim if result { same_words(typed, name) }

  are_same(typed, name) and typed.map(Word.spelling) == name.map(Word.spelling)
}

fn Word.spelling(self) -> Text { unicode.name_key(visible(@written)) }

// If each typed word begins a word of the name, a later one each time, returns the byte offsets of
// the characters in those beginnings. It takes the earliest words that serve.
pub fn match_beginnings(typed: [Word], name: [Word]) -> List<Size>? {
  claim if same_words(typed, name) { result is not none }

  var offsets = List<Size>(), next = 0
  for index, beginning in typed {
    invariant if same_words(typed, name) { next == index }

    found = next + try name[next..].find_where(word => word.find(beginning) is not none)
    offsets.extend(name[found].offsets_of(beginning))
    next = found + 1
  }

  offsets
}

// If the typed word begins this one, returns where it is in the folded word. One that starts with
// a digit may come after a # and then zeros, so 1 begins "01" and "#1".
fn Word.find(self, typed: Word) -> Size? {
  if begins_with(@folded, typed.folded) { return 0 }
  if not is_digit(typed.folded.chars.first()) { return none }

  var rest = @folded.trim_prefix("#")
  while not begins_with(rest, typed.folded) {
    first = try rest.chars.first()
    if unicode.digit_value(first) != 0 { return none }
    rest = rest[first.utf8_size()..]
  }

  @folded.size - rest.size
}

// A number isn't cut short, so 1 begins "1a" but not "11".
fn begins_with(text: Str, typed: Str) -> Bool {
  rest = text.strip_prefix(typed) else return false
  not (is_digit(typed.chars.last()) and is_digit(rest.chars.first()))
}

fn is_digit(char: Char?) -> Bool { char is some(found) and unicode.is_digit(found) }

// Folding changes a character's size, and leaves nothing of an accent.
fn Word.offsets_of(self, beginning: Word) -> List<Size> {
  passed_over = @find(beginning) else panic("it doesn't begin this word")
  var offsets = List<Size>(), covered = 0
  for (offset, char) in unicode.char_indices(@written) {
    if covered >= passed_over + beginning.folded.size { break }
    size = fold(@written[offset..offset + char.utf8_size()]).size
    if size > 0 and covered >= passed_over { offsets.push(@start + offset) }
    covered += size
  }

  offsets
}

// Drops invisible characters, and then case and accents just as extra/fuzzy does, so that ranking
// agrees with matching. `text_search.fold` doesn't: it takes ß for ss, and tells й from и.
fn fold(text: Str) -> Text {
  if text.is_ascii() { return text.lower_ascii() }

  var folded = ""
  for char in unicode.nfd(visible(text)).chars {
    if unicode.category(char) is :nonspacing_mark { continue }
    folded.push_char(plain_letter(unicode.fold_char(char)))
  }

  folded
}

// Unicode doesn't write these as a letter and an accent.
table plain_letter(letter: Char) -> Char {
  'đ'  => 'd'
  'ħ'  => 'h'
  'ı'  => 'i'
  'ł'  => 'l'
  'ø'  => 'o'
  'ŧ'  => 't'
  else => letter
}
