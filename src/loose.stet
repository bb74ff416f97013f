// Reads a timecode as an editor types it: loose digits such as 10203, or fields such as 1:2:3.
// With a sign before it, it's a step.
import ./timecode { Frames, Hours, Label, Minutes, Seconds, as_number }

part proofs/loose

pub const separators = ascii_set(":;.")
const field_count = 4
const digits_per_field = 2

pub table Refusal | message: Str {
  frames          | "frames only go up to 29"
  seconds         | "seconds only go up to 59"
  minutes         | "minutes only go up to 59"
  hours           | "hours only go up to 23"
  shape           | "a timecode has up to four fields of two digits"
}

// The spec functions below say what typed text means, and share nothing with the code that reads
// it.
spec fn is_separator(byte: u8) -> Bool { byte is ':' | ';' | '.' }

spec fn separated(text: [u8]) -> List<List<u8>> { text.split_where(is_separator) }

pub spec fn looks_like_timecode(text: [u8]) -> Bool {
  (any byte in text { '0' <= byte <= '9' })
    and every byte in text { '0' <= byte <= '9' or is_separator(byte) }
}

pub spec fn looks_like_step(text: [u8]) -> Bool {
  text.size > 0 and text[0] is '+' | '-' and looks_like_timecode(text[1..])
}

spec fn is_well_shaped(text: [u8]) -> Bool {
  fields = separated(text)
  fields.size == 1 or (fields.size <= 4 and every field in fields { field.size <= 2 })
}

// The number that's typed for a field, counting from the right: 0 for frames, up to 3 for hours.
spec fn typed_field(text: [u8], place: Int) -> Int {
  fields = separated(text)
  if fields.size > 1 {
    return value_of_digits(fields.get(fields.size - 1 - place) else [], 10)
  }

  // Loose digits go in pairs, and the hours have all that are left.
  end = (text.size - 2 * place).clamp(0, text.size)
  start = if place == 3 { 0 } else { max(end - 2, 0) }
  value_of_digits(text[start..end], 10)
}

// Whether each of the label's fields is just what was typed for it, so that nothing is carried.
pub spec fn spells(text: [u8], label: Label) -> Bool {
  looks_like_timecode(text)
    and is_well_shaped(text)
    and label.frames == typed_field(text, 0)
    and label.seconds == typed_field(text, 1)
    and label.minutes == typed_field(text, 2)
    and label.hours == typed_field(text, 3)
}

// Whether a timecode reaches as far left as its hours, even if they're zero or empty.
pub spec fn reaches_hours(text: [u8]) -> Bool {
  if separated(text).size == 1 { text.size > 6 } else { separated(text).size > 3 }
}

// Whether the text really has the fault that a refusal names.
pub spec fn has_fault(text: [u8], refusal: Refusal) -> Bool {
  match refusal {
    :frames => is_well_shaped(text) and typed_field(text, 0) > 29
    :seconds => is_well_shaped(text) and typed_field(text, 1) > 59
    :minutes => is_well_shaped(text) and typed_field(text, 2) > 59
    :hours => is_well_shaped(text) and typed_field(text, 3) > 23
    :shape => not is_well_shaped(text)
  }
}

spec fn all_digits(text: [u8]) -> Bool {
  every byte in text { '0' <= byte <= '9' }
}

// Whether a number has each typed field in two decimal places of its own.
spec fn has_typed_fields(number: Int, text: [u8]) -> Bool {
  0 <= typed_field(text, 0) < 100
    and 0 <= typed_field(text, 1) < 100
    and 0 <= typed_field(text, 2) < 100
    and 0 <= typed_field(text, 3)
    and number
      == typed_field(text, 3) * 1_000_000
        + typed_field(text, 2) * 10_000
        + typed_field(text, 1) * 100
        + typed_field(text, 0)
}

// Anything else that's typed can only be a step or a name.
pub fn is_timecode(text: Str) -> Bool {
  claim result == looks_like_timecode(text)

  text.bytes.any(byte => byte.is_digit())
    and text.bytes.all(byte => byte.is_digit() or separators.has(byte))
}

pub fn has_hours(text: Str) -> Bool {
  claim result == reaches_hours(text)

  fields = text.bytes.split_where(byte => separators.has(byte))
  if fields.size > 1 { return fields.size >= field_count }
  text.size > (field_count - 1) * digits_per_field
}

// Returns the label that was typed, which may be one that's skipped. Fails with a Refusal.
pub fn read_label(text: Str) -> Label {
  require is_timecode(text)

  // No text has a fault and also spells a label, so these say just when it's refused.
  claim if succeeds { spells(text, result) }
  claim if fails refusal { has_fault(text, refusal) }
  claim if succeeds and not reaches_hours(text) { result.hours == 0 }

  // These are all digits, so they only fail to parse if the number is huge.
  number = digits(text).to_int() else fail Refusal.hours
  label_from_number(number)
}

pub fn is_step(text: Str) -> Bool {
  claim result == looks_like_step(text)

  (text.starts_with("+") or text.starts_with("-")) and is_timecode(text[1..])
}

// Returns how many frames a step goes forward, which is negative if it goes back. Fails with a
// Refusal.
pub fn read_step(text: Str) -> Int {
  require is_step(text)

  claim if succeeds {
    any label: Label {
      spells(text.bytes[1..], label)
        and result == label.snapped().frame_number() * if text[0] == '+' { 1 } else { -1 }
    }
  }

  claim if fails refusal { has_fault(text.bytes[1..], refusal) }

  length = read_label(text[1..]).snapped().frame_number()
  if text.starts_with("+") { length } else { -length }
}

// Returns a timecode as loose digits, so 1:2:3 becomes 10203. An empty field is zero.
pub fn digits(text: Str) -> Text {
  require is_timecode(text)

  claim succeeds == is_well_shaped(text)
  claim if fails refusal { refusal is :shape }
  claim if succeeds { result.size > 0 and all_digits(result) }
  claim if succeeds { has_typed_fields(value_of_digits(result, 10), text) }

  fields = text.bytes.split_where(byte => separators.has(byte))
  proof fields_are_digits(text)
  if fields.size == 1 {
    proof loose_digits_have_their_fields(text)
    return text
  }

  // A longer field would spill into its neighbor.
  if fields.size > field_count or fields.any(field => field.size > digits_per_field) {
    fail Refusal.shape
  }

  var joined = ""
  for index, field in fields {
    invariant all_digits(joined) and value_of_digits(joined, 10) == joined_value(fields[..index])

    width = if index == 0 { 0 } else { digits_per_field }
    proof padded_field_is_added(joined, field, width)
    joined.add(field.utf8_lossy().pad_start(width, '0'))
  }

  proof joined_fields_are_typed(text)
  joined
}

fn label_from_number(number: Int) -> Label {
  require number >= 0

  // Nothing is carried: the label has the very digits that were typed.
  claim if succeeds { as_number(result) == number }

  // Only digits that no label has are refused.
  claim if fails {
    every label: Label { as_number(label) != number }
  }

  frames = Frames.of(number % 100) else fail Refusal.frames
  seconds = Seconds.of(number / 100 % 100) else fail Refusal.seconds
  minutes = Minutes.of(number / 10_000 % 100) else fail Refusal.minutes
  hours = Hours.of(number / 1_000_000) else fail Refusal.hours
  Label { hours, minutes, seconds, frames }
}

// The harm to rule out: copying a timecode from the screen, and landing somewhere else.
pub proof fn a_label_reads_back(label: Label) {
  claim is_timecode(label.text()) and read_label(label.text()) == label

  label_is_spelled_by_its_text(label)
}
