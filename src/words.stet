// Compares the words that were typed with the words of a name, ignoring case and accents.
import unicode
import ./forms { Name, Typed }

// `text` is a piece of a Typed's text or a Name's plain form, and `start` is its byte offset there.
pub type Word { start: Size, text: Str, folded: Text }

pub type Likeness =
  | spelled  // The name is the typed words, with just their accents.
  | whole    // It's the typed words, with other accents.
  | begun    // It has words that they begin, in order.

// If the typed words begin a name's, returns how like them it is, and the byte offsets of those
// beginnings' characters in the name as it's written.
pub fn compare(typed_words: [Word], name: Name) -> (Likeness, List<Size>)? {
  name_words = of_name(name)
  offsets = try match_beginnings(typed_words, name_words)
  likeness: Likeness = if are_spelled_alike(typed_words, name_words) {
    :spelled
  } else if are_same(typed_words, name_words) {
    :whole
  } else {
    :begun
  }

  (likeness, name.written_offsets(offsets))
}

pub fn of_typed(typed: Typed) -> List<Word> { split(typed.text) }

pub fn of_name(name: Name) -> List<Word> { split(name.plain) }

// Any kind of space parts words, since they look alike on the screen.
fn split(text: Str) -> List<Word> {
  var words = List<Word>(), rest = text
  while not rest.is_empty() {
    (_, from_word) = unicode.split_prefix_where(rest, char => char.is_space())
    (word, after) = unicode.split_prefix_where(from_word, char => not char.is_space())
    if not word.chars.all(forms.is_invisible) {
      words.push(Word { start: text.size - from_word.size, text: word, folded: forms.folded(word) })
    }

    rest = after
  }

  words
}

pub spec fn same_words(typed_words: [Word], name_words: [Word]) -> Bool {
  typed_words.size == name_words.size
    and every index, word in typed_words { word.folded == name_words[index].folded }
}

pub fn are_same(typed_words: [Word], name_words: [Word]) -> Bool {
  claim result == same_words(typed_words, name_words)

  if typed_words.size != name_words.size { return false }
  for index, word in typed_words {
    if word.folded != name_words[index].folded { return false }
  }

  true
}

// Whether they're the same words with the same accents and other marks. Case still doesn't count.
pub fn are_spelled_alike(typed_words: [Word], name_words: [Word]) -> Bool {
  claim if result { same_words(typed_words, name_words) }

  are_same(typed_words, name_words)
    and typed_words.map(word => forms.spelling(word.text))
      == name_words.map(word => forms.spelling(word.text))
}

// If each typed word begins a word of the name, a later one each time, returns the byte offsets of
// the characters in those beginnings. It takes the earliest words that serve.
pub fn match_beginnings(typed_words: [Word], name_words: [Word]) -> List<Size>? {
  claim if same_words(typed_words, name_words) { result is not none }

  var offsets = List<Size>(), next = 0
  for index, beginning in typed_words {
    invariant if same_words(typed_words, name_words) { next == index }

    found = next + try name_words[next..].find_where(word => word.find(beginning) is not none)
    offsets.extend(name_words[found].offsets_of(beginning))
    next = found + 1
  }

  offsets
}

// If the typed word begins this one, returns where it is in the folded word. One that starts with
// a digit may come after a # and then zeros, so 1 begins "01" and "#1".
fn Word.find(self, beginning: Word) -> Size? {
  if begins_with(@folded, beginning.folded) { return 0 }
  if not is_digit(beginning.folded.chars.first()) { return none }

  var rest = @folded.trim_prefix("#")
  while not begins_with(rest, beginning.folded) {
    first = try rest.chars.first()
    if unicode.digit_value(first) != 0 { return none }
    rest = rest[first.utf8_size()..]
  }

  @folded.size - rest.size
}

// A number isn't cut short, so 1 begins "1a" but not "11".
fn begins_with(word: Str, beginning: Str) -> Bool {
  rest = word.strip_prefix(beginning) else return false
  not (is_digit(beginning.chars.last()) and is_digit(rest.chars.first()))
}

fn is_digit(char: Char?) -> Bool { char is some(found) and unicode.is_digit(found) }

// Folding changes a character's size, and leaves nothing of an accent.
fn Word.offsets_of(self, beginning: Word) -> List<Size> {
  passed_over = @find(beginning) else panic("it doesn't begin this word")
  var offsets = List<Size>(), covered = 0
  for (offset, char) in unicode.char_indices(@text) {
    if covered >= passed_over + beginning.folded.size { break }
    size = forms.folded(@text[offset..offset + char.utf8_size()]).size
    if size > 0 and covered >= passed_over { offsets.push(@start + offset) }
    covered += size
  }

  offsets
}
