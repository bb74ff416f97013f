// What the screen shows, and what each key does.
import unicode
import extra/term_ui as ui
import extra/tui { Run, Style }
import ./markers { MarkerList, all_inside }
import ./picker { Picker }
import ./timecode { FrameNumber, label_of }
import ./timeline { PreRoll }

const plain = Style {}
const muted = Style { dim: true }
const lit = Style { color: :yellow, bold: true, underline: true }
const notice = Style { color: :cyan }
const warning = Style { color: :magenta }
const error = Style { color: :red, bold: true }

const label_columns = 11
const number_columns = 8
const gap = 2

pub data App {
  picker: Picker,
  has_bounds: Bool,
  has_only_colons: Bool,
  is_clearing: Bool = false,  // Ctrl-U is on its way to the search field.
  jump: FrameNumber? = none,  // The frame that the user chose, once they have.
}

pub fn App.new(take list: MarkerList, playhead: FrameNumber?, pre_roll: PreRoll) -> App {
  proved require all_inside(list.markers, list.timeline)

  MarkerList { markers, timeline, has_bounds, has_only_colons } = take list
  App { picker: Picker.new(markers, timeline, playhead, pre_roll), has_bounds, has_only_colons }
}

// This runs again after every key, so change the state only in response to one.
pub fn show(edit app: App) {
  // A jump is only ever to the selected row.
  claim app.jump == old app.jump or (app.jump is not none and app.jump == app.picker.destination())

  ui.panel(title(app), height: :fill, padding: (1, 0), () => {
    is_entered = search_field(edit app.picker, edit app.is_clearing)
    status_line(app.picker)
    rule_or_warning(app.has_only_colons)
    row_list(edit app.picker)
    if is_entered and app.picker.destination() is some(frame) {
      app.jump = frame
      ui.quit()
    }
  })

  if ui.is_pressed(:escape) { ui.quit() }
  ui.label(" Enter jump   Up/Down choose   Ctrl-U clear   Esc cancel", style: muted)
}

// The top border has room to spare, so what's shown there takes no row and hides nothing.
fn title(app: App) -> Text {
  var text = "Jump to"
  if app.has_bounds { text.add(" ─ Timeline {app.picker.timeline}") }
  if app.picker.playhead is some(frame) { text.add(" ─ Playhead {label_of(frame)}") }
  text
}

// Returns true when Enter is pressed.
fn search_field(edit state: Picker, edit is_clearing: Bool) -> Bool {
  var input = copy state.input
  is_entered = ui.text_input("search", edit input, placeholder: "a name, or digits such as 10203")

  // The field's Ctrl-U clears only as far as the cursor. It still gets the key, a pass after the
  // handler below, so that its undo and yank work. Then whatever it has left is cleared.
  if replace(edit is_clearing, false) { input.clear() }
  ui.intercept_keys(event => {
    is_clearing = event is :key(:char('u'), :ctrl)
    false
  })

  if input != state.input { state.search(input) }
  is_entered
}

fn status_line(state: Picker) {
  if state.reading is :timecode(label) and label.is_skipped() {
    return ui.label("{label} is skipped, so it snaps to {label.snapped()}", style: notice)
  }

  matched = state.rows.count(row => row is :marker(_))
  ui.label("{matched} of {state.markers.size.with_noun("marker", "markers")}", style: muted)
}

// The warning takes the rule's line, so no row moves, and paging and clicks land where they would.
fn rule_or_warning(has_only_colons: Bool) {
  if has_only_colons {
    ui.label("This list has only colons, but is read as drop-frame", style: warning)
  } else {
    ui.separator()
  }
}

fn row_list(edit state: Picker) {
  selected = ui.list("rows", state.rows.size, state.selected, takes_focus: false, index => {
    show_row(state, index)
  })

  state.select(selected)
}

fn show_row(state: Picker, index: Size) {
  timeline = state.timeline
  match state.rows[index] {
    :marker(found) => {
      landing = state.landing(index) else panic("a marker's row leads somewhere")
      destination_row(
        timeline.number_of(landing),
        lit_runs("{label_of(found.marker.frame)}", found.lit_in_label),
        lit_runs(found.marker.name, found.lit_in_name),
        from: if landing != found.marker.frame { landing } else { none },
      )
    }
    :frame(frame) => destination_row(
      timeline.number_of(frame),
      [Run { text: "{label_of(frame)}" }],
      [Run { text: "Go to this frame", style: Style { italic: true } }],
    )
    :refused(:bad_field(refusal)) => ui.label("Refused: {refusal.message}", style: error)
    :refused(:outside) => ui.label("Refused: the timeline runs from {timeline}", style: error)
  }
}

fn destination_row(number: Size, label: List<Run>, name: List<Run>, from: FrameNumber? = none) {
  landing = from.map(frame => "from {label_of(frame)}")
  beside_name =
    label_columns + gap + gap + number_columns + (landing.map(text => text.size + gap) else 0)

  ui.with_size(height: :fixed(1), (columns, _) => ui.row(gap: gap, () => {
    ui.styled_text(label, wraps: false, width: :fixed(label_columns))
    ui.styled_text(with_lit_in_view(name, columns - beside_name), wraps: false, width: :fill)
    if landing is some(text) { ui.label(text) }

    // The space keeps the number clear of the scrollbar.
    ui.label("{number} ", align: :right, width: :fixed(number_columns))
  }))
}

// A name that's too wide is cut at its end as it's drawn. If that would hide a lit character, this
// cuts its start too. Each run is one character.
fn with_lit_in_view(name: [Run], columns: Int) -> List<Run> {
  first = name.find_where(run => run.style == lit) else return name
  last = name.find_last_where(run => run.style == lit) else first

  // Whatever follows the last lit character needs a column, for its "…".
  after = tui.row_width(name[last + 1..])
  room = columns - min(after, 1)
  if tui.row_width(name[..last + 1]) <= room { return name }

  // So does the cut at the start.
  var start = if 1 + tui.row_width(name[first..last + 1]) <= room { first } else { last }
  needed = 1 + tui.row_width(name[start..last + 1])
  if needed > room { return name }

  // The stretch runs to the name's end if it can, and otherwise has what's lit in its middle.
  var spare = if needed + after <= columns { columns - needed - after } else { (room - needed) / 2 }
  while tui.display_width(name[start - 1].text) <= spare {
    start -= 1
    spare -= tui.display_width(name[start].text)
  }

  [Run { text: "…" }] + name[start..]
}

// A letter is lit together with its accents, since they share a cell.
fn lit_runs(text: Str, offsets: [Size]) -> List<Run> {
  var runs = List<Run>(), start = 0
  for character in unicode.graphemes(text) {
    end = start + character.size
    is_lit = offsets.any(offset => start <= offset < end)
    runs.push(Run { text: character, style: if is_lit { lit } else { plain } })
    start = end
  }

  runs
}
