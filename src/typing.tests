// The one way for a test to type into a picker, with no screen, and read its rows.
import ./markers { Marker, MarkerList }
import ./picker { Picker, Row }
import ./timecode { FrameNumber }
import ./timeline { PreRoll, whole_day }

// The lists go from the top row down.
pub data Outcome {
  rows: List<Row>,
  names: List<Text>,          // Each row's marker's name, or else what the row is.
  frames: List<FrameNumber>,  // The frame of each row that isn't a refusal.
  numbers: List<Int?>,        // What each row would print, if it were chosen.
  jump: FrameNumber?,         // Where Enter leads.
}

pub fn after_typing(
  input: Str,
  list: MarkerList,
  at: Int? = none,
  pre_roll: PreRoll = 0,
) -> Outcome {
  playhead = at.map(number => list.timeline.frame_at(number) else panic("it's outside"))
  var state = Picker.new(list.markers, list.timeline, playhead, pre_roll)
  state.search(input)
  jump = state.destination()

  var numbers = List<Int?>()
  for row in 0..state.rows.size {
    state.select(row)
    numbers.push(state.destination().map(frame => frame - list.timeline.start))
  }

  frames = state.rows.filter_map(row => row.own_frame())
  Outcome { rows: state.rows, names: state.rows.map(name_on), frames, numbers, jump }
}

fn name_on(row: Row) -> Text {
  match row {
    :marker(found) => copy found.marker.name
    :frame(frame) => "frame {frame}"
    :refused(:bad_field(refusal)) => "refused {refusal.name}"
    :refused(:outside) => "outside"
  }
}

// A list of the whole day, with a marker for each name. By default they're at 300, 600 and so on.
// It isn't parsed, so a name may have anything in it.
pub fn list_of(names: [Text], frame_at: fn(Size) -> Int = every_ten_seconds) -> MarkerList {
  var named = List<Marker>()
  for index, name in names { named.push(Marker { frame: frame_at(index), name }) }

  MarkerList { markers: named, timeline: whole_day, has_bounds: false, has_only_colons: false }
}

pub fn every_ten_seconds(index: Size) -> Int { 300 * (index + 1) }
