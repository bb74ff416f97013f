// Reads a timecode as an editor types it: loose digits such as 10203, or fields such as 1:2:3.
import ./timecode { Frames, Hours, Label, Minutes, Seconds, as_number }

pub const separators = ascii_set(":;.")
const field_count = 4
const digits_per_field = 2

pub table Refusal | message: Str {
  frames          | "frames only go up to 29"
  seconds         | "seconds only go up to 59"
  minutes         | "minutes only go up to 59"
  hours           | "hours only go up to 23"
  shape           | "a timecode has up to four fields of two digits"
}

// Anything else that's typed can only be a name.
pub fn is_timecode(text: Str) -> Bool {
  text.bytes.any(byte => byte.is_digit())
    and text.bytes.all(byte => byte.is_digit() or separators.has(byte))
}

// Returns the label that was typed, which may be one that's skipped. Fails with a Refusal.
pub fn read_label(text: Str) -> Label {
  require is_timecode(text)

  // These are all digits, so they only fail to parse if the number is huge.
  number = digits(text).to_int() else fail Refusal.hours
  label_from_number(number)
}

// Returns a timecode as loose digits, so 1:2:3 becomes 10203. An empty field is zero.
pub fn digits(text: Str) -> Text {
  require is_timecode(text)

  fields = text.split_in(separators).list()
  if fields.size == 1 { return text }

  // A longer field would spill into its neighbor.
  if fields.size > field_count or fields.any(field => field.size > digits_per_field) {
    fail Refusal.shape
  }

  var joined = ""
  for index, field in fields {
    joined.add(field.pad_start(if index == 0 { 0 } else { digits_per_field }, '0'))
  }

  joined
}

fn label_from_number(number: Int) -> Label {
  require number >= 0

  // Nothing is carried: the label has the very digits that were typed.
  claim if succeeds { as_number(result) == number }

  // Only digits that no label has are refused.
  claim if fails {
    every label: Label { as_number(label) != number }
  }

  frames = Frames.of(number % 100) else fail Refusal.frames
  seconds = Seconds.of(number / 100 % 100) else fail Refusal.seconds
  minutes = Minutes.of(number / 10_000 % 100) else fail Refusal.minutes
  hours = Hours.of(number / 1_000_000) else fail Refusal.hours
  Label { hours, minutes, seconds, frames }
}
