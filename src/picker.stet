// The picker's state: what's typed, the rows that it brings up, and which one is selected.
import ./forms { Typed }
import ./loose { Refusal }
import ./markers { Marker, all_inside }
import ./search { Match }
import ./timecode { FrameNumber, Label }
import ./timeline { PreRoll, Timeline, whole_day }

part proofs/picker

// Why a timecode or a step is refused: for one of its fields, or for leaving the timeline.
pub type Reason = bad_field(Refusal) | outside

// What the typed text was taken to mean. The label has the hour that was taken, and may be one
// that's skipped.
pub type Reading = name | timecode(Label) | refused(Reason) | step

pub type Row =
  | marker(Match)
  // The frame of a typed timecode or step, if it has no marker.
  | frame(FrameNumber)
  // A refusal has a row so that it's selected, and Enter can't land on a marker that looks similar.
  | refused(Reason)

// The frame whose label the row begins with.
pub fn Row.own_frame(self) -> FrameNumber? {
  match self {
    :marker(found) => found.marker.frame
    :frame(frame) => frame
    :refused(_) => none
  }
}

pub type Picker {
  pub readonly markers: List<Marker>,
  pub readonly timeline: Timeline,
  pub readonly playhead: FrameNumber?,
  pub readonly pre_roll: PreRoll,
  pub readonly input: Text = "",  // The search field's text, as it's written.
  pub readonly reading: Reading,
  pub readonly rows: List<Row>,
  pub readonly selected: Size = 0,
}
  claim @selected < @rows.size or @selected == 0
  claim all_inside(@markers, @timeline)

  // The harm to rule out: a row that would send the player outside its timeline.
  claim stay_inside(@rows, @timeline)

  // The rows are never stale, so what's proved of `look_up` is true of any picker.
  claim (@reading, @rows) == look_up(@markers, @timeline, @playhead, Typed(@input))

pub fn Picker.new(
  take markers: List<Marker>,
  timeline: Timeline = whole_day,
  playhead: FrameNumber? = none,
  pre_roll: PreRoll = 0,
) -> Picker {
  proved require all_inside(markers, timeline)

  claim result.markers == markers and result.timeline == timeline and result.playhead == playhead
  claim result.pre_roll == pre_roll and result.input == "" and result.selected == 0

  (reading, rows) = look_up(markers, timeline, playhead, Typed(""))
  Picker { markers, timeline, playhead, pre_roll, reading, rows }
}

// The frame that a row leads to.
pub fn Picker.landing(self, index: Size) -> FrameNumber? {
  claim result == match @rows.get(index) {
    some(:marker(found)) if index == 0 and @reading is :timecode(_) | :step =>
      some(found.marker.frame)
    some(:marker(found)) => some(max(found.marker.frame - @pre_roll, @timeline.start))
    some(:frame(frame)) => some(frame)
    else => none
  }

  // The harm to rule out: a jump that leaves the timeline, misses its marker by landing after it,
  // or is moved when no pre-roll was asked for.
  claim if result is some(frame) {
    @rows[index].own_frame() is some(own) and @timeline.start <= frame <= own <= @timeline.end
  }

  claim if @pre_roll == 0 and index < @rows.size { result == @rows[index].own_frame() }

  row = try @rows.get(index)

  // A typed timecode or step lands on its very frame, even if a marker is there.
  is_typed_frame = index == 0 and @reading is :timecode(_) | :step
  if row is :marker(found) and not is_typed_frame {
    return @timeline.roll_back(found.marker.frame, @pre_roll)
  }

  row.own_frame()
}

// The frame that Enter would jump to.
pub fn Picker.destination(self) -> FrameNumber? {
  claim result == @landing(@selected)
  claim if result is some(frame) { @timeline.start <= frame <= @timeline.end }

  @landing(@selected)
}

pub fn Picker.select(edit self, row: Size) {
  require row < @rows.size or row == 0

  claim @selected == row
    and @rows == old @rows
    and @input == old @input
    and @markers == old @markers
    and @timeline == old @timeline
    and @playhead == old @playhead
    and @pre_roll == old @pre_roll

  @selected = row
}

// Replaces the typed text, and selects the first of its rows.
pub fn Picker.search(edit self, input: Str) {
  // The lemmas in proofs/picker.stet go on from this to where Enter leads.
  claim is_just_searched(self)
  claim @input == input and @selected == 0 and @markers == old @markers
  claim @timeline == old @timeline and @playhead == old @playhead and @pre_roll == old @pre_roll

  @input = input
  @selected = 0
  (@reading, @rows) = look_up(@markers, @timeline, @playhead, Typed(input))
}

// Tells steps, timecodes and names apart, and returns the rows for whichever was typed.
fn look_up(
  markers: [Marker],
  timeline: Timeline,
  playhead: FrameNumber?,
  typed: Typed,
) -> (Reading, List<Row>) {
  claim if all_inside(markers, timeline) { stay_inside(result.1, timeline) }

  if playhead is some(frame) and loose.is_step(typed.text) {
    return (:step, step_rows(markers, timeline, frame, typed))
  }

  if loose.is_timecode(typed.text) { return timecode_rows(markers, timeline, typed) }
  (:name, rows_of(search.by_name(markers, typed)))
}

// Returns how a timecode was read, and its rows: where it lands or why it's refused, and then the
// other markers that it matches.
fn timecode_rows(markers: [Marker], timeline: Timeline, typed: Typed) -> (Reading, List<Row>) {
  require loose.is_timecode(typed.text)

  // The first row is the frame that the timecode was read as, or else its refusal.
  claim result.0 is :timecode(_) | :refused(_)
  claim is_reading_of(result.0, typed.text, timeline, has_playhead: false)
  claim result.1.size > 0
    and result.1[0].own_frame()
      == if result.0 is :timecode(label) { some(label.snapped().frame_number()) } else { none }

  // The markers on a typed frame come first, and then the others that match.
  claim if result.0 is :timecode(label) {
    frame = label.snapped().frame_number()
    here = markers.filter(marker => marker.frame == frame)
    others = markers.filter(marker => marker.frame != frame)
    here.is_prefix_of(listed(result.1))
      and lists_similar(listed(result.1)[here.size..], others, typed, loose.digits(typed.text))
  }

  claim if result.0 is :refused(:bad_field(:shape)) {
    lists_similar(listed(result.1), markers, typed, none)
  }

  claim if result.0 is :refused(reason) and reason is not :bad_field(:shape) {
    lists_similar(listed(result.1), markers, typed, loose.digits(typed.text))
  }

  claim if all_inside(markers, timeline) { stay_inside(result.1, timeline) }

  // Text with a long field or a fifth one has no digits to look for in labels.
  digits: Text? = loose.digits(typed.text) catch _ { none }

  // A timecode that's refused still finds markers, such as "Take 45".
  label = timecode_target(timeline, typed.text) catch reason {
    return (:refused(reason), refusal_rows(reason, search.by_timecode(markers, typed, digits)))
  }

  frame = label.snapped().frame_number()
  label_digits = digits else panic("it was read as a label")
  on_frame = markers.filter(marker => marker.frame == frame)
  others = markers.filter(marker => marker.frame != frame)
  first = frame_rows(frame, on_frame.map(marker => search.at_typed_frame(marker, label_digits)))
  below = rows_of(search.by_timecode(others, typed, digits))
  prove if all_inside(markers, timeline) {
    stay_inside(first, timeline) and stay_inside(below, timeline)
  }

  prove listed(first + below)[on_frame.size..] == listed(below)
  (:timecode(label), first + below)
}

// The label that a timecode stands for, with the hour that it takes. Fails with a Reason.
fn timecode_target(timeline: Timeline, text: Str) -> Label {
  require loose.is_timecode(text)

  written = loose.read_label(text) catch refusal { fail Reason.bad_field(refusal) }
  timeline.place(written, loose.has_hours(text)) else fail Reason.outside
}

// Returns where a step lands or why it's refused, and then the other markers that it names.
fn step_rows(
  markers: [Marker],
  timeline: Timeline,
  playhead: FrameNumber,
  typed: Typed,
) -> List<Row> {
  require loose.is_step(typed.text)

  // It goes its whole length, or else nowhere.
  claim result.size > 0
  claim every label: Label {
    if loose.spells(typed.text.bytes[1..], label) {
      frames = label.snapped().frame_number()
      target = if typed.text[0] == '+' { playhead + frames } else { playhead - frames }
      match result[0].own_frame() {
        some(frame) => frame == target and timeline.start <= target <= timeline.end
        none => result[0] is :refused(:outside) and not timeline.start <= target <= timeline.end
      }
    }
  }

  claim if result[0].own_frame() is not none {
    any label: Label { loose.spells(typed.text.bytes[1..], label) }
  }

  claim every refusal: Refusal {
    if loose.has_fault(typed.text.bytes[1..], refusal) { result[0] is :refused(:bad_field(_)) }
  }

  claim listed(result) == match result[0].own_frame() {
    some(frame) => markers.filter(marker => marker.frame == frame)
      + search.markers_of(search.by_name(markers.filter(marker => marker.frame != frame), typed))
    none => search.markers_of(search.by_name(markers, typed))
  }

  claim if all_inside(markers, timeline) { stay_inside(result, timeline) }

  frame = step_target(timeline, playhead, typed.text) catch reason {
    return refusal_rows(reason, search.by_name(markers, typed))
  }

  on_frame = markers.filter(marker => marker.frame == frame)
  others = markers.filter(marker => marker.frame != frame)

  // A step's digits aren't those of the label that it lands on, so none are lit.
  first = frame_rows(frame, on_frame.map(marker => Match { marker }))
  first + rows_of(search.by_name(others, typed))
}

// The frame that a step lands on. Fails with a Reason.
fn step_target(timeline: Timeline, playhead: FrameNumber, text: Str) -> FrameNumber {
  require loose.is_step(text)

  length = loose.read_step(text) catch refusal { fail Reason.bad_field(refusal) }
  timeline.frame_at(timeline.number_of(playhead) + length) else fail Reason.outside
}

// Returns the markers on a typed frame, or else the frame itself.
fn frame_rows(frame: FrameNumber, on_frame: [Match]) -> List<Row> {
  proved require every found in on_frame { found.marker.frame == frame }

  claim result.size > 0 and result[0].own_frame() == some(frame)
  claim listed(result) == search.markers_of(on_frame)
  claim every row in result { row.own_frame() == some(frame) }

  if on_frame.is_empty() { [:frame(frame)] } else { rows_of(on_frame) }
}

fn refusal_rows(reason: Reason, matches: [Match]) -> List<Row> {
  claim result.size > 0 and result[0] == :refused(reason)
  claim listed(result) == search.markers_of(matches)
  claim every row in result {
    row == :refused(reason) or (row is :marker(found) and matches.has(found))
  }

  [Row.refused(reason)] + rows_of(matches)
}

fn rows_of(matches: [Match]) -> List<Row> {
  claim listed(result) == search.markers_of(matches)

  matches.map(found => Row.marker(found))
}
