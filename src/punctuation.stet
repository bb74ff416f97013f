// Curly quotes and long dashes count as the plain ones that a keyboard types.
import unicode

table plain_form(char: Char) -> Char {
  '‘' or '’'                             => '\''
  '“' or '”'                             => '"'
  '\u{2010}' or '\u{2011}' or '–' or '—' => '-'
  else                                   => char
}

// In UTF-8, each of those begins with this byte, so most names needn't be decoded.
const first_byte: u8 = 0xe2

// Names are searched in this form, so that a curly quote can't even change a score or a length.
pub fn plain(text: Str) -> Text {
  claim if text.is_ascii() { result == text }

  if not text.bytes.has(first_byte) { return text }

  var swapped = ""
  for char in text.chars { swapped.push_char(plain_form(char)) }

  swapped
}

// Turns byte offsets in `plain(text)` into offsets in the text, where a curly quote takes more
// room.
pub fn offsets_in(text: Str, take offsets: List<Size>) -> List<Size> {
  if offsets.is_empty() or not text.bytes.has(first_byte) { return offsets }

  // For each byte of the plain text, this is where its character starts in the text.
  var starts = List<Size>()
  for (start, char) in unicode.char_indices(text) {
    starts.grow_by(plain_form(char).utf8_size(), start)
  }

  offsets.map(offset => starts[offset])
}
