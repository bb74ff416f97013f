// A timeline's marker list, which has a line such as `00:01:02;03 Opening titles` for each marker.
import ./loose
import ./timecode { FrameNumber, Label }

const byte_order_mark = "\u{feff}"
const blank = ascii_set(" \t")

// The name may be empty.
pub data Marker { frame: FrameNumber, name: Text }

pub data MarkerList {
  markers: List<Marker>,

  // It has a marker, and every timecode is written with colons alone, as non-drop ones are.
  has_only_colons: Bool,
}

pub type Problem = no_timecode | out_of_range(loose.Refusal) | skipped(Label)

pub data BadLine { line_number: Int, problem: Problem }

pub fn Problem.message(self) -> Text {
  match self {
    :no_timecode => "a marker has to begin with a timecode such as 00:01:02;03"
    :out_of_range(refusal) => refusal.message
    :skipped(label) => "drop-frame skips {label}, so this list may be at another rate"
  }
}

pub spec fn in_timeline_order(markers: [Marker]) -> Bool {
  every later in 0..markers.size {
    every earlier in 0..later { markers[earlier].frame <= markers[later].frame }
  }
}

// Returns the markers in timeline order. Fails at the first line that's wrong.
pub fn parse(text: Str) -> MarkerList {
  claim if succeeds { in_timeline_order(result.markers) }

  // `lines` doesn't end a line at a carriage return that stands alone.
  with_line_feeds = text.replace("\r\n", "\n").replace("\r", "\n")

  var markers = List<Marker>(), has_other_separator = false
  for index, untrimmed in with_line_feeds.trim_prefix(byte_order_mark).lines() {
    line = untrimmed.trim()
    if line.is_empty() or line.starts_with("#") { continue }
    marker = parse_line(line) catch problem { fail BadLine { line_number: index + 1, problem } }
    markers.push(marker)

    // A full timecode has three separators.
    if written_timecode(line).count(":") != 3 { has_other_separator = true }
  }

  markers.sort_by_int(marker => marker.frame)
  has_only_colons = not markers.is_empty() and not has_other_separator
  MarkerList { markers, has_only_colons }
}

fn written_timecode(line: Str) -> Str { line[..line.find_in(blank) else line.size] }

fn parse_line(line: Str) -> Marker {
  // A marker is on the very frame whose label was written, so it's never snapped.
  claim if succeeds {
    loose.spells(line.bytes[..line.find_in(blank) else line.size], timecode.label_of(result.frame))
  }

  written = written_timecode(line)
  if not is_full_timecode(written) { fail Problem.no_timecode }

  label = loose.read_label(written) catch refusal { fail Problem.out_of_range(refusal) }
  if label.is_skipped() { fail Problem.skipped(label) }
  proof timecode.a_label_survives_the_round_trip(label)
  Marker { frame: label.frame_number(), name: line[written.size..].trim() }
}

// Loose digits aren't enough here, or a list of frame numbers would be misread as timecodes.
fn is_full_timecode(text: Str) -> Bool {
  fields = text.split_in(loose.separators).list()
  loose.is_timecode(text) and fields.map(field => field.size) == [2, 2, 2, 2]
}
