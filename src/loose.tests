fn shown(text: Str) -> Text { "{read_label(text)}" }

test "digits fill the fields from the right" {
  expect shown("0") == "00:00:00;00"
  expect shown("3") == "00:00:00;03"
  expect shown("203") == "00:00:02;03"
  expect shown("10203") == "00:01:02;03"
  expect shown("4010203") == "04:01:02;03"
  expect shown("23595929") == "23:59:59;29"
  expect shown("000000000000000000000000000001") == "00:00:00;01"
}

test "fields may be separated, short or empty" {
  expect shown(each("00:01:02;03", "1:02:03", "1:2:3", "1.2.3", ":1:2;3")) == "00:01:02;03"
  expect shown("5..") == "00:05:00;00"
  expect shown("1:::") == "01:00:00;00"
}

test "a field that's out of range is refused, and not carried" {
  expect read_label(each("30", "99", "10230", "1:2:30")) fails :frames
  expect read_label(each("6000", "16000", "60:0")) fails :seconds
  expect read_label(each("600000", "1600000", "60::")) fails :minutes
  expect read_label(each("24000000", "100000000", "24:::", "1" + "0".repeat(40))) fails :hours
}

test "a long field or a fifth field is refused" {
  expect read_label(each("102:03", "1:102", "0:0:0:0:1")) fails :shape
}

test "text with anything else in it, or with no digit, isn't a timecode" {
  expect not is_timecode(each("", ":", "..", "take 2", "1 2", "-5", "+5", "1e3", "１２"))
}

test "any label is read back, with or without its separators" (label: Label) {
  expect read_label("{label}") == label
  expect read_label("{label}".replace(":", "").replace(";", "")) == label
}

// A model that deals the digits out in pairs from the right, with no arithmetic on the whole.
test "any digits are read as pairs from the right" (drawn: List<u8>) {
  text = "0" + drawn.first_items(8).map(byte => "{byte % 10}").join("")
  padded = text.last_bytes(8).pad_start(8, '0')
  [hours, minutes, seconds, frames] = [padded[..2], padded[2..4], padded[4..6], padded[6..]]
  if hours <= "23" and minutes <= "59" and seconds <= "59" and frames <= "29" {
    expect shown(text) == "{hours}:{minutes}:{seconds};{frames}"
  } else {
    expect read_label(text) fails Refusal(_)
  }
}

test "a timecode has hours from its seventh digit or its fourth field, even if they're zero" {
  expect not has_hours(each("0", "10203", "010203", "1:2:3", "01:02;03", "5.."))
  expect has_hours(each("1010203", "0010203", "00000000", "1:1:2:3", ".1.2.3", ":::0"))
}

test "a step is a sign and then directly a timecode" {
  expect is_step(each("+", "-") + each("0", "10", "1:2", "5..", "45", "102:03"))
  expect not is_step(each("", "+", "-", "+.", "+ 3", "++3", "+-3", "3+", "3", "+3a", "é3", "−3"))
}

test "a step is as long as from midnight to its timecode, after snapping" {
  (text, length) = each(("0", 0), ("10", 10), ("1.", 30), ("10000", 1800), ("100000", 17_982))
  expect read_step("+{text}") == length and read_step("-{text}") == -length
  expect read_step("+1000000") == 107_892
}
