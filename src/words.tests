fn lit(typed: Str, name: Str) -> List<Size>? { match_beginnings(split(typed), split(name)) }

test "a number has to be typed to its end" {
  expect lit("1", each("1", "1,", "1A")) == some([0])
  expect lit("1", each("11", "1\u{301}1", "a1")) is none
  expect lit("١", "١٢") is none
  expect lit("a", "a1") == some([0])
}

// Writes a number with the digits of the script that has this zero.
fn written_with(zero: Char, number: Str) -> Text {
  number.bytes
    .map(digit => "{Char.of(u32(Int(zero) + digit - '0')) else panic("it's a digit")}")
    .join("")
}

type TakeNumber = Int where 0 <= it <= 120

test "a typed number begins just the words with that number, however they pad it" (
  number: TakeNumber,
  other: TakeNumber,
) {
  zero = each('0', '٠', '０')
  padding = each("", "#") + "{zero}".repeat(each(0..4))
  typed = written_with(zero, "{number}")
  for named in [Int(number), other, number * 10, number * 11] {
    found = lit(typed, "take {padding}{written_with(zero, "{named}")}{each("", "B")}")
    digits: List<Size> =
      unicode.char_indices(typed).map(((offset, _)) => "take {padding}".size + offset)
    expect found == if named == number { some(digits) } else { none }
  }
}

test "only one # and then zeros are passed over, and only for a word that starts with a digit" {
  expect lit("1", each("##1", "0#1", "a01", "-01", "#", "00")) is none
  expect lit("b", each("#b", "0b")) is none
  expect lit("#1", "#01") is none
  expect lit("01", each("1", "#1")) is none
  expect lit("01b", "#001B") == some([2, 3, 4])
  expect lit("1", "\u{200e}#0\u{301}1") == some([7])
}

test "each typed word takes a word of its own, and the earliest that serves" {
  expect lit("t t", "take the train") == some([0, 5])
  expect lit("1 t", "take 11 1 two 1 three") == some([8, 10])
  expect lit("t t", "take") is none
}

test "any kind of space parts words, and punctuation doesn't" {
  expect lit("b c", "a\u{a0}b\u{3000}c") == some([3, 7])
  expect lit("b", each("a-b", "a/b")) is none
}

test "an invisible character isn't lit, and doesn't end a word or a number" {
  expect lit("ab", "\u{200e}a\u{ad}b") == some([3, 6])
  expect lit("1", "1\u{200b}1") is none
}

test "any kind of space around a name is ignored" {
  expect are_same(split("a b"), split("\u{a0}a b\u{3000}"))
  expect lit("a b", "\u{a0}a b\u{3000}") == some([2, 4])
}

test "the characters of the name are lit, whatever their size once they're folded" {
  expect lit("eco z", "ÉCOLE Zoë") == some([0, 2, 3, 7])
  expect lit("한", unicode.nfd("한글")) == some([0, 3, 6])
  expect lit(unicode.nfd("한"), "한글") == some([0])
}
