// Lemmas that tie the digits that are typed to the number that they're read as.
part of loose

// The number that has two decimal places for each of these fields.
spec fn joined_value(fields: [List<u8>]) -> Int {
  last = fields.last() else return 0
  joined_value(fields[..fields.size - 1]) * 100 + value_of_digits(last, 10)
}

proof fn fields_are_digits(text: [u8]) {
  require every byte in text { '0' <= byte <= '9' or is_separator(byte) }
  decreases text.size
  claim every field in separated(text) { all_digits(field) }
  claim if separated(text).size == 1 { separated(text)[0] == text }

  if text.find_where(is_separator) is some(end) { fields_are_digits(text[end + 1..]) }
}

proof fn short_field_value(field: [u8]) {
  require all_digits(field), field.size <= 2
  claim value_of_digits(field, 10) == match field.size {
    0 => 0
    1 => field[0] - '0'
    else => (field[0] - '0') * 10 + (field[1] - '0')
  }
}

proof fn last_pair_splits_off(text: [u8], end: Int) {
  require all_digits(text), 0 <= end <= text.size

  spec start = max(end - 2, 0)
  claim value_of_digits(text[..end], 10)
    == value_of_digits(text[..start], 10) * 100 + value_of_digits(text[start..end], 10)
  claim value_of_digits(text[start..end], 10) < 100
}

proof fn loose_digits_have_their_fields(text: [u8]) {
  require all_digits(text), separated(text).size == 1
  claim has_typed_fields(value_of_digits(text, 10), text)

  // The frames come off first, then the seconds and the minutes, which leaves the hours.
  last_pair_splits_off(text, text.size)
  last_pair_splits_off(text, max(text.size - 2, 0))
  last_pair_splits_off(text, max(text.size - 4, 0))  // The prover could find this one by itself.
}

proof fn padded_field_is_added(joined: [u8], field: [u8], width: Int) {
  require all_digits(joined), all_digits(field), field.size <= 2
  require width == 2 or (width == 0 and joined.size == 0)

  spec longer = joined + field.pad_start(width, '0')
  claim all_digits(longer)
  claim value_of_digits(longer, 10)
    == value_of_digits(joined, 10) * 100 + value_of_digits(field, 10)
}

proof fn joined_fields_are_typed(text: [u8]) {
  spec fields = separated(text)

  require 1 < fields.size <= 4, every field in fields { all_digits(field) and field.size <= 2 }

  claim has_typed_fields(joined_value(fields), text) by { unfold joined_value(fields) 5 }

  prove every field in fields { value_of_digits(field, 10) < 100 } by { short_field_value(field) }
}

proof fn padded_pair(number: Int) {
  require 0 <= number < 100

  spec pair = zero_padded(number, 2)
  claim pair.size == 2 and all_digits(pair) and value_of_digits(pair, 10) == number
}

proof fn first_field_splits_off(field: [u8], separator: u8, rest: [u8]) {
  require all_digits(field), is_separator(separator)
  claim separated(field + [separator] + rest) == [field] + separated(rest)
}

proof fn label_is_spelled_by_its_text(label: Label) {
  claim spells(label.text(), label)

  hours = zero_padded(label.hours, 2)
  minutes = zero_padded(label.minutes, 2)
  seconds = zero_padded(label.seconds, 2)
  frames = zero_padded(label.frames, 2)
  padded_pair(label.hours)
  padded_pair(label.minutes)
  padded_pair(label.seconds)
  padded_pair(label.frames)
  from_seconds = seconds + [';'] + frames
  from_minutes = minutes + [':'] + from_seconds
  prove label.text().bytes == hours + [':'] + from_minutes
  first_field_splits_off(hours, ':', from_minutes)
  first_field_splits_off(minutes, ':', from_seconds)
  first_field_splits_off(seconds, ';', frames)
  prove separated(frames) == [frames]
  prove separated(label.text()) == [hours, minutes, seconds, frames]
}
