// What the screen shows, and what each key does.
import extra/term_ui as ui
import extra/tui { Run, Style }
import ./markers { MarkerList, all_inside }
import ./picker { Picker }
import ./search { Match }
import ./stretch { Character }
import ./timecode { FrameNumber, label_of }
import ./timeline { PreRoll }

const muted = Style { dim: true }
const lit = Style { color: :yellow, bold: true, underline: true }
const unlit = Style {}
const notice = Style { color: :cyan }
const warning = Style { color: :magenta }
const error = Style { color: :red, bold: true }

const label_columns = 11
const number_columns = 8
const gap = 2

pub data App {
  picker: Picker,
  has_bounds: Bool,
  has_only_colons: Bool,
  is_clearing: Bool = false,  // Ctrl-U is on its way to the search field.
  jump: FrameNumber? = none,  // The frame that the user chose, once they have.
}

pub fn App.new(take list: MarkerList, playhead: FrameNumber?, pre_roll: PreRoll) -> App {
  proved require all_inside(list.markers, list.timeline)

  MarkerList { markers, timeline, has_bounds, has_only_colons } = take list
  App { picker: Picker.new(markers, timeline, playhead, pre_roll), has_bounds, has_only_colons }
}

// This runs again after every key, so change the state only in response to one.
pub fn show(edit app: App) {
  // A jump is only ever to the selected row.
  claim app.jump == old app.jump or (app.jump is not none and app.jump == app.picker.destination())

  ui.panel(title(app), height: :fill, padding: (1, 0), () => {
    is_entered = search_field(edit app.picker, edit app.is_clearing)
    status_line(app.picker)
    rule_or_warning(app.has_only_colons)
    row_list(edit app.picker)
    if is_entered and app.picker.destination() is some(frame) {
      app.jump = frame
      ui.quit()
    }
  })

  if ui.is_pressed(:escape) { ui.quit() }
  ui.label(" Enter jump   Up/Down choose   Ctrl-U clear   Esc cancel", style: muted)
}

// The top border has room to spare, so what's shown there takes no row and hides nothing.
fn title(app: App) -> Text {
  var text = "Jump to"
  if app.has_bounds { text.add(" ─ Timeline {app.picker.timeline}") }
  if app.picker.playhead is some(frame) { text.add(" ─ Playhead {label_of(frame)}") }
  text
}

// Returns true when Enter is pressed.
fn search_field(edit state: Picker, edit is_clearing: Bool) -> Bool {
  var input = copy state.input
  is_entered = ui.text_input("search", edit input, placeholder: "a name, or digits such as 10203")

  // The field's Ctrl-U clears only as far as the cursor. It still gets the key, a pass after the
  // handler below, so that its undo and yank work. Then whatever it has left is cleared.
  if replace(edit is_clearing, false) { input.clear() }
  ui.intercept_keys(event => {
    is_clearing = event is :key(:char('u'), :ctrl)
    false
  })

  if input != state.input { state.search(input) }
  is_entered
}

fn status_line(state: Picker) {
  if state.reading is :timecode(label) and label.is_skipped() {
    return ui.label("{label} is skipped, so it snaps to {label.snapped()}", style: notice)
  }

  matched = state.rows.count(row => row is :marker(_))
  ui.label("{matched} of {state.markers.size.with_noun("marker", "markers")}", style: muted)
}

// The warning takes the rule's line, so no row moves, and paging and clicks land where they would.
fn rule_or_warning(has_only_colons: Bool) {
  if has_only_colons {
    ui.label("This list has only colons, but is read as drop-frame", style: warning)
  } else {
    ui.separator()
  }
}

fn row_list(edit state: Picker) {
  selected = ui.list("rows", state.rows.size, state.selected, takes_focus: false, index => {
    show_row(state, index)
  })

  state.select(selected)
}

fn show_row(state: Picker, index: Size) {
  timeline = state.timeline
  match state.rows[index] {
    :marker(found) => {
      landing = state.landing(index) else panic("a marker's row leads somewhere")
      var cells = List<Cell>()
      if landing != found.marker.frame { cells.push(landing_cell(landing)) }
      cells.push(number_cell(timeline.number_of(landing)))

      label = label_cell(found.marker.frame, found.lit_in_label)
      destination_row(label, columns => name_runs(found, columns), cells)
    }
    :frame(frame) => destination_row(
      label_cell(frame),
      _ => [Run { text: "Go to this frame", style: Style { italic: true } }],
      [number_cell(timeline.number_of(frame))],
    )
    :refused(:bad_field(refusal)) => ui.label("Refused: {refusal.message}", style: error)
    :refused(:outside) => ui.label("Refused: the timeline runs from {timeline}", style: error)
  }
}

// The name has the columns that the cells leave, and `name_in` is told how many that is.
fn destination_row(before: Cell, name_in: fn(Int) -> List<Run>, after: [Cell]) {
  beside_name = before.columns() + gap + after.sum(cell => gap + cell.columns())
  ui.with_size(height: :fixed(1), (columns, _) => ui.row(gap: gap, () => {
    before.show()
    ui.styled_text(name_in(columns - beside_name), wraps: false, width: :fill)
    for cell in after { cell.show() }
  }))
}

// A part of a row that's beside the name. With no fixed width, it's as wide as its text, and is cut
// if the row is too narrow.
data Cell { runs: List<Run>, fixed_width: Size? = none, align: ui.Align = :left }

fn Cell.columns(self) -> Size { @fixed_width else tui.row_width(@runs) }

fn Cell.show(self) {
  width: ui.Length = if @fixed_width is some(columns) { :fixed(columns) } else { :auto }
  ui.styled_text(@runs, wraps: false, align: @align, width: width)
}

fn label_cell(frame: FrameNumber, lit_offsets: [Size] = []) -> Cell {
  runs = runs_of(stretch.characters("{label_of(frame)}", lit_offsets))
  Cell { runs, fixed_width: label_columns }
}

fn landing_cell(landing: FrameNumber) -> Cell {
  Cell { runs: [Run { text: "from {label_of(landing)}" }] }
}

// The space keeps the number clear of the scrollbar.
fn number_cell(number: Size) -> Cell {
  Cell { runs: [Run { text: "{number} " }], fixed_width: number_columns, align: :right }
}

fn name_runs(found: Match, columns: Int) -> List<Run> {
  name = stretch.characters(found.marker.name, found.lit_in_name)
  start = stretch.start_of(name, columns)
  if start == 0 { runs_of(name) } else { [Run { text: "…" }] + runs_of(name[start..]) }
}

fn runs_of(characters: [Character]) -> List<Run> {
  characters.map(character => Run {
    text: character.text,
    style: if character.is_lit { lit } else { unlit },
  })
}
