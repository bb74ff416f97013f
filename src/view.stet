// What the screen shows, and what each key does.
import unicode
import extra/term_ui as ui
import extra/tui { Run, Style }
import ./markers { MarkerList, all_inside }
import ./picker { Picker }
import ./timecode { FrameNumber, label_of }
import ./timeline { PreRoll }

const plain = Style {}
const muted = Style { dim: true }
const lit = Style { color: :yellow, bold: true, underline: true }
const notice = Style { color: :cyan }
const warning = Style { color: :magenta }
const error = Style { color: :red, bold: true }

pub data App {
  picker: Picker,
  has_bounds: Bool,
  has_only_colons: Bool,
  is_clearing: Bool = false,  // Ctrl-U is on its way to the search field.
  jump: FrameNumber? = none,  // The frame that the user chose, once they have.
}

pub fn App.new(take list: MarkerList, playhead: FrameNumber?, pre_roll: PreRoll) -> App {
  proved require all_inside(list.markers, list.timeline)

  MarkerList { markers, timeline, has_bounds, has_only_colons } = take list
  App { picker: Picker.new(markers, timeline, playhead, pre_roll), has_bounds, has_only_colons }
}

// This runs again after every key, so change the state only in response to one.
pub fn show(edit app: App) {
  // A jump is only ever to the selected row.
  claim app.jump == old app.jump or (app.jump is not none and app.jump == app.picker.destination())

  ui.panel(title(app), height: :fill, padding: (1, 0), () => {
    is_entered = search_field(edit app.picker, edit app.is_clearing)
    status_line(app.picker)
    rule_or_warning(app.has_only_colons)
    row_list(edit app.picker)
    if is_entered and app.picker.destination() is some(frame) {
      app.jump = frame
      ui.quit()
    }
  })

  if ui.is_pressed(:escape) { ui.quit() }
  ui.label(" Enter jump   Up/Down choose   Ctrl-U clear   Esc cancel", style: muted)
}

// The top border has room to spare, so what's shown there takes no row and hides nothing.
fn title(app: App) -> Text {
  var text = "Jump to"
  if app.has_bounds { text.add(" ─ Timeline {app.picker.timeline}") }
  if app.picker.playhead is some(frame) { text.add(" ─ Playhead {label_of(frame)}") }
  text
}

// Returns true when Enter is pressed.
fn search_field(edit state: Picker, edit is_clearing: Bool) -> Bool {
  var typed = copy state.typed
  is_entered = ui.text_input("search", edit typed, placeholder: "a name, or digits such as 10203")

  // The field's Ctrl-U clears only as far as the cursor. It still gets the key, a pass after the
  // handler below, so that its undo and yank work. Then whatever it has left is cleared.
  if replace(edit is_clearing, false) { typed.clear() }
  ui.intercept_keys(event => {
    is_clearing = event is :key(:char('u'), :ctrl)
    false
  })

  if typed != state.typed { state.search(typed) }
  is_entered
}

fn status_line(state: Picker) {
  if state.reading is :timecode(label) and label.is_skipped() {
    return ui.label("{label} is skipped, so it snaps to {label.snapped()}", style: notice)
  }

  matched = state.rows.count(row => row is :marker(_))
  ui.label("{matched} of {state.markers.size.with_noun("marker", "markers")}", style: muted)
}

// The warning takes the rule's line, so no row moves, and paging and clicks land where they would.
fn rule_or_warning(has_only_colons: Bool) {
  if has_only_colons {
    ui.label("This list has only colons, but is read as drop-frame", style: warning)
  } else {
    ui.separator()
  }
}

fn row_list(edit state: Picker) {
  selected = ui.list("rows", state.rows.size, state.selected, takes_focus: false, index => {
    show_row(state, index)
  })

  state.select(selected)
}

fn show_row(state: Picker, index: Size) {
  timeline = state.timeline
  match state.rows[index] {
    :marker(found) => {
      landing = state.landing(index) else panic("a marker's row leads somewhere")
      destination_row(
        timeline.number_of(landing),
        lit_runs("{label_of(found.marker.frame)}", found.lit_in_label),
        lit_runs(found.marker.name, found.lit_in_name),
        from: if landing != found.marker.frame { landing } else { none },
      )
    }
    :frame(frame) => destination_row(
      timeline.number_of(frame),
      [Run { text: "{label_of(frame)}" }],
      [Run { text: "Go to this frame", style: Style { italic: true } }],
    )
    :refused(refusal) => ui.label("Refused: {refusal.message}", style: error)
    :outside => ui.label("Refused: the timeline runs from {timeline}", style: error)
  }
}

fn destination_row(number: Size, label: List<Run>, name: List<Run>, from: FrameNumber? = none) {
  ui.row(gap: 2, () => {
    ui.styled_text(label, wraps: false, width: :fixed(11))
    ui.styled_text(name, wraps: false, width: :fill)
    if from is some(frame) { ui.label("from {label_of(frame)}") }

    // The space keeps the number clear of the scrollbar.
    ui.label("{number} ", align: :right, width: :fixed(8))
  })
}

// A letter is lit together with its accents, since they share a cell.
fn lit_runs(text: Str, offsets: [Size]) -> List<Run> {
  var runs = List<Run>(), start = 0
  for character in unicode.graphemes(text) {
    end = start + character.size
    is_lit = offsets.any(offset => start <= offset < end)
    runs.push(Run { text: character, style: if is_lit { lit } else { plain } })
    start = end
  }

  runs
}
