// Names for the tests of several modules, and what the tests know about their characters.
import unicode
import ./markers { parse }

// These are easy to mix up.
pub const takes = parse("""
  00:00:10;00 Scene 1 take 2
  00:00:20;00 Scene 2 take 11
  00:00:30;00 Scene 2 take 1
  00:00:40;00 Scene 21 take 1
  00:00:50;00 Scene 21 take 2
  00:01:00;02 Scene 3, take 4: best, use this one
  00:01:10;00 Scene 4 take 3
  """)

// What generated names are made of. Digits bring up the rows below a timecode.
pub table Piece | written: Str | plain: Str {
  left_single   | "\u{2018}"   | "'"
  right_single  | "\u{2019}"   | "'"
  left_double   | "\u{201c}"   | `"`
  right_double  | "\u{201d}"   | `"`
  hyphen        | "\u{2010}"   | "-"
  no_break      | "\u{2011}"   | "-"
  en_dash       | "\u{2013}"   | "-"
  em_dash       | "\u{2014}"   | "-"
  apostrophe    | "'"          | "'"
  quote         | `"`          | `"`
  minus         | "-"          | "-"
  a             | "a"          | "a"
  b             | "B"          | "B"
  accented_a    | "á"          | "á"
  accent        | "\u{301}"    | "\u{301}"
  invisible     | "\u{200e}"   | "\u{200e}"
  space         | " "          | " "
  one           | "1"          | "1"
  forty_five    | "45"         | "45"
  long_field    | "145:1"      | "145:1"
}

pub fn written_out(pieces: [Piece]) -> Text { pieces.map(piece => piece.written).join("") }

pub fn with_plain_forms(text: Str) -> Text {
  var plain = copy text
  for piece in Piece.all { plain = plain.replace(piece.written, piece.plain) }
  plain
}

pub fn leaves_no_trace(char: Char) -> Bool {
  is_joiner = char is '\u{200c}' | '\u{200d}'
  is_tag = char is '\u{e0020}'..='\u{e007f}'
  unicode.is_default_ignorable(char) and not is_joiner and not is_tag
}

// Each name is a few of the parts. Few parts make matches and ties common.
pub fn names_from(drawn: [List<u8>], parts: [Str]) -> List<Text> {
  drawn.first_items(10).map(name => {
    name.first_items(6).map(choice => copy parts[choice % parts.size]).join("")
  })
}
