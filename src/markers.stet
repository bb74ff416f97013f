// A timeline's marker list, which has a line such as `00:01:02;03 Opening titles` for each marker,
// and may have one such as `start 00:58:30;00` for each of the timeline's ends.
import ./loose
import ./timecode { FrameNumber, Label, label_of }
import ./timeline { Timeline, whole_day }

const byte_order_mark = "\u{feff}"
const blank = ascii_set(" \t")

// The name may be empty.
pub data Marker { frame: FrameNumber, name: Text }

pub data MarkerList {
  markers: List<Marker>,
  timeline: Timeline,

  // It has a line for the timeline's start or end.
  has_bounds: Bool,

  // It has a marker, and every marker's timecode is written with colons alone, as non-drop ones
  // are.
  has_only_colons: Bool,
}

pub type Bound = start | end

// A line of the file, without the spaces around it. The first is number 1.
data Line { text: Str, number: Int }

// A marker, or the frame of a start or an end, with the line that gave it.
data Placed<T> { value: T, line: Line }

pub type Problem =
  | no_timecode
  | out_of_range(loose.Refusal)
  | skipped(Label)
  | malformed(Bound)
  | repeated(Bound)
  | ends_before(start: FrameNumber)
  | outside(Timeline)

pub data BadLine { line_number: Int, problem: Problem }

fn Line.error(self, problem: Problem) -> BadLine { BadLine { line_number: @number, problem } }

pub fn Problem.message(self) -> Text {
  match self {
    :no_timecode => "a marker has to begin with a timecode such as 00:01:02;03"
    :out_of_range(refusal) => refusal.message
    :skipped(label) => "drop-frame skips {label}, so this list may be at another rate"
    :malformed(bound) => "{bound.name} takes a timecode such as 01:00:00;00, and nothing after it"
    :repeated(bound) => "the timeline's {bound.name} was already given"
    :ends_before(start) => "the end is before the start, {label_of(start)}"
    :outside(timeline) => "this marker is outside the timeline, which runs from {timeline}"
  }
}

pub spec fn in_timeline_order(markers: [Marker]) -> Bool {
  every later in 0..markers.size {
    every earlier in 0..later { markers[earlier].frame <= markers[later].frame }
  }
}

pub spec fn all_inside(markers: [Marker], timeline: Timeline) -> Bool {
  every marker in markers { timeline.start <= marker.frame <= timeline.end }
}

// Returns the markers in timeline order. Fails at the first line that's wrong in itself, or else at
// one that doesn't fit the timeline.
pub fn parse(text: Str) -> MarkerList {
  claim if succeeds { in_timeline_order(result.markers) }
  claim if succeeds { all_inside(result.markers, result.timeline) }

  // `lines` doesn't end a line at a carriage return that stands alone.
  with_line_feeds = text.replace("\r\n", "\n").replace("\r", "\n")

  var placed = List<Placed<Marker>>(), bounds = Map<Bound, Placed<FrameNumber>>()
  for index, untrimmed in with_line_feeds.trim_prefix(byte_order_mark).lines() {
    line = Line { text: untrimmed.trim(), number: index + 1 }
    if line.text.is_empty() or line.text.starts_with("#") { continue }

    if bound_named(first_word(line.text)) is some(bound) {
      if bounds.has(bound) { fail line.error(:repeated(bound)) }
      frame = parse_bound(line.text, bound) catch problem { fail line.error(problem) }
      bounds[bound] = Placed { value: frame, line }
    } else {
      marker = parse_marker(line.text) catch problem { fail line.error(problem) }
      placed.push(Placed { value: marker, line })
    }
  }

  timeline = timeline_between(bounds.get(:start), bounds.get(:end))
  if placed.first_where(marker => not timeline.has(marker.value.frame)) is some(stray) {
    fail stray.line.error(:outside(timeline))
  }

  has_only_colons = not placed.is_empty() and placed.all(marker => has_colons_alone(marker.line))

  // Unlike `map`, this loop doesn't copy the names.
  var markers = List<Marker>()
  for marker in take placed { markers.push(marker.value) }

  markers.sort_by_int(marker => marker.frame)
  MarkerList { markers, timeline, has_bounds: not bounds.is_empty(), has_only_colons }
}

// A marker's line begins with a full timecode, which has three separators.
fn has_colons_alone(line: Line) -> Bool { first_word(line.text).count(":") == 3 }

fn timeline_between(first: Placed<FrameNumber>?, last: Placed<FrameNumber>?) -> Timeline {
  start = first?.value else whole_day.start
  end = last else return Timeline { ..whole_day, start }
  if end.value < start { fail end.line.error(:ends_before(start)) }
  Timeline { start, end: end.value }
}

fn first_word(line: Str) -> Str { line[..line.find_in(blank) else line.size] }

fn bound_named(word: Str) -> Bound? {
  Bound.all.first_where(bound => word.equals_no_case_ascii(bound.name))
}

fn parse_bound(line: Str, bound: Bound) -> FrameNumber {
  written = line[first_word(line).size..].trim()
  if not is_full_timecode(written) { fail Problem.malformed(bound) }
  frame_labeled(written)
}

fn parse_marker(line: Str) -> Marker {
  // A marker is on the very frame whose label was written, so it's never snapped.
  claim if succeeds {
    loose.spells(line.bytes[..line.find_in(blank) else line.size], timecode.label_of(result.frame))
  }

  written = first_word(line)
  if not is_full_timecode(written) { fail Problem.no_timecode }
  Marker { frame: frame_labeled(written), name: line[written.size..].trim() }
}

fn frame_labeled(written: Str) -> FrameNumber {
  require loose.is_timecode(written)

  claim if succeeds { loose.spells(written, label_of(result)) }

  label = loose.read_label(written) catch refusal { fail Problem.out_of_range(refusal) }
  if label.is_skipped() { fail Problem.skipped(label) }

  // A label that isn't skipped is its own frame's label.
  proof timecode.a_label_survives_the_round_trip(label)
  label.frame_number()
}

// Loose digits aren't enough here, or a list of frame numbers would be misread as timecodes.
fn is_full_timecode(text: Str) -> Bool {
  fields = text.split_in(loose.separators).list()
  loose.is_timecode(text) and fields.map(field => field.size) == [2, 2, 2, 2]
}
