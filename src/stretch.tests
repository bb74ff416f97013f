// Which stretch of a long name its row shows.
import extra/term_ui as ui
import ./helpers { ctrl_u }
import ./screen { Screen, chosen_row, drawn_rows, lit_lines }

test "at 80 columns a long name is cut, and both labels and the number are whole" {
  (label, landing) =
    each(("00:10:00;00", "from 00:09:59;00    17952"), ("23:59:59;29", "from 23:59:58;29  2589377"))
  letter = each("a", "港")

  // Twenty markers bring up the scrollbar.
  list = "{label} {letter.repeat(100)}\n".repeat(each(1, 20))
  var screen = Screen.new(list, (80, 12), pre_roll: 30)
  row = ui.highlighted_text(screen.press("")).trim_end()
  expect row.starts_with("{label}  {letter.repeat(15)}") and row.contains("…")
  expect row.ends_with("  {landing}")
}

const lamp_room = """
  00:00:10;00 Interview with the harbor master at the lamp room, take 1
  00:00:20;00 Interview with the harbor master at the lamp room, take 2
  """

fn lamp_room_screen() -> Screen { Screen.new(lamp_room, (80, 8), pre_roll: 60) }

test "a long name shows its end if that's what matched, even if its start matched too" {
  var screen = lamp_room_screen()
  frame = screen.press(each("take 2", "int take 2"))
  expect drawn_rows(frame)
    == ["│ 00:00:20;00  …r master at the lamp room, take 2  from 00:00:18;00      540   │"]
  expect lit_lines(frame) == ["take2"]
  _ = screen.press("\r")
  expect screen.app.jump == 540
}

test "long names that differ only after what matched can be told apart" {
  var screen = lamp_room_screen()
  expect drawn_rows(screen.press("take")) == [
    "│ 00:00:10;00  …r master at the lamp room, take 1  from 00:00:08;00      240   │",
    "│ 00:00:20;00  …r master at the lamp room, take 2  from 00:00:18;00      540   │",
  ]
}

test "a stretch that can't reach the name's end has what matched in its middle" {
  name = "Interview with the harbor master at the lamp room, take 2,"
    + " which has the gulls in it and a boat going by"
  var screen = Screen.new("00:00:10;00 {name}", (80, 8))
  frame = screen.press("take 2")
  expect drawn_rows(frame)
    == ["│ 00:00:10;00  …ter at the lamp room, take 2, which has the gulls …      300   │"]
  expect lit_lines(frame) == ["take2"]
  _ = screen.press("\r")
  expect screen.app.jump == 300
}

test "a long name is cut at its end if that hides nothing that matched" {
  var screen = lamp_room_screen()
  frame = screen.press("int")
  expect drawn_rows(frame) == [
    "│ 00:00:10;00  Interview with the harbor master …  from 00:00:08;00      240   │",
    "│ 00:00:20;00  Interview with the harbor master …  from 00:00:18;00      540   │",
  ]
  expect lit_lines(frame) == ["Int", "Int"]
}

test "a row that's too wide gives up its name first, and then the landing's label" {
  (columns, row) = each(
    (48, "00:00:20;00 …2 from 00:00:18;00 540"),
    (47, "00:00:20;00 … from 00:00:18;00 540"),
    (44, "00:00:20;00 … from 00:00:1… 540"),
  )
  var screen = Screen.new(lamp_room, (columns, 8), pre_roll: 60)
  expect chosen_row(screen.press("take 2")) == row
}

type Shape = narrow | wide | accented
type NameColumns = Int where 10 <= it <= 30

// No two places have the same character, so a stretch of a name shows where it's from.
fn character_at(place: Size, shape: Shape) -> Text {
  first = if shape is :wide { 0x4e00 } else { 0x561 }
  char = Char.of(u32(first + place)) else panic("these are Chinese or Armenian")
  if shape is :accented { "{char}\u{301}" } else { "{char}" }
}

// A stretch of the name, with "…" at each cut.
fn stretch_of(name: [Text], start: Size, end: Size) -> Text {
  before = if start > 0 { "…" } else { "" }
  after = if end < name.size { "…" } else { "" }
  before + name[start..end].join("") + after
}

// A model that tries every stretch, and returns those that the rule allows.
fn allowed_stretches(name: [Text], first: Size, last: Size, columns: Int) -> List<Text> {
  var fitting = List<(Size, Size)>()
  for start in 0..=last {
    for end in last + 1..=name.size {
      if tui.display_width(stretch_of(name, start, end)) <= columns { fitting.push((start, end)) }
    }
  }

  if fitting.any(((start, _)) => start == 0) { return [tui.truncate(name.join(""), columns)] }
  if fitting.any(((start, _)) => start <= first) { fitting.retain(((start, _)) => start <= first) }
  if fitting.any(((_, end)) => end == name.size) { fitting.retain(((_, end)) => end == name.size) }
  fitting.map(((start, end)) => stretch_of(name, start, end))
}

// The border, the label, the number and the gaps take these columns, and a landing takes more.
const columns_around_name = 28
const columns_of_landing = 18

test "a row shows all that matched if it fits, or else the last, and the end if there's room" (
  shapes: List<Shape>,
  picks: (u8, u8),
  columns: NameColumns,
) {
  set_time_limit(120s)
  var name = List<Text>()
  for place, shape in shapes.first_items(38) { name.push(character_at(place, shape)) }
  while name.size < 38 { name.push(character_at(name.size, :narrow)) }

  // The first marker is on the start, so its row has no landing, and more room for the name.
  list = "00:00:00;00 {name.join("")}\n00:00:10;00 {name.join("")}"
  var screen =
    Screen.new(list, (columns_around_name + columns_of_landing + columns, 8), pre_roll: 60)
  gap = each(Int(picks.0) % 38, Int(picks.1) % 10, 0)
  for last in gap..38 {
    matched = if gap > 0 { name[last - gap] + name[last] } else { copy name[last] }
    frame = screen.press(ctrl_u + matched)
    for index, row in drawn_rows(frame) {
      room = columns + [columns_of_landing, 0][index]
      shown = row.words().get(2) else panic("it has no name")
      expect allowed_stretches(name, last - gap, last, room).any(allowed => allowed == shown)
      expect lit_lines(frame)[index]
        == if shown.contains(name[last - gap]) { copy matched } else { copy name[last] }
    }
  }
}

test "in ten columns or more, any name shows a lit character, and the rest of its row stays put" (
  before: List<u8>,
  after: List<u8>,
  columns: NameColumns,
) {
  parts = "note, ,\t,\x07,港,e\u{308},👩\u{200d}🎤,\u{200e},\u{ad},क्ष्मी".split(',').list()
  (typed, part) = each(("x", "X"), ("45", "45"), ("\u{1112}\u{1161}", "하"))
  name = before.first_items(20).map(choice => parts[choice % parts.size]).join("")
    + part
    + after.first_items(20).map(choice => parts[choice % parts.size]).join("")

  // Twenty markers bring up the scrollbar.
  list = "00:00:10;00 {name}\n".repeat(each(1, 20))
  var screen =
    Screen.new(list, (columns_around_name + columns_of_landing + columns, 9), pre_roll: 60)
  frame = screen.press(typed)
  rows = drawn_rows(frame)
  expect rows.size > 0 and lit_lines(frame) == List.filled(rows.size, copy part)
  for row in rows {
    (up_to_landing, rest) = row.cut_text("from 00:00:08;00      240 ")
    expect row.starts_with("│ 00:00:10;00  ") and rest is not none
    expect tui.display_width(up_to_landing) == 17 + columns
  }
}
