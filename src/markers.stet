// A timeline's marker list, which has a line such as `00:01:02;03 Opening titles` for each marker.
import ./loose
import ./timecode { FrameNumber, Label }

const byte_order_mark = "\u{feff}"
const blank = ascii_set(" \t")

// The name may be empty.
pub data Marker { frame: FrameNumber, name: Text }

pub type Problem = no_timecode | out_of_range(loose.Refusal) | skipped(Label)

pub data BadLine { line_number: Int, problem: Problem }

pub fn Problem.message(self) -> Text {
  match self {
    :no_timecode => "a marker has to begin with a timecode such as 00:01:02;03"
    :out_of_range(refusal) => refusal.message
    :skipped(label) => "drop-frame skips {label}, so this list may be at another rate"
  }
}

pub spec fn in_timeline_order(markers: [Marker]) -> Bool {
  every later in 0..markers.size {
    every earlier in 0..later { markers[earlier].frame <= markers[later].frame }
  }
}

// Returns the markers in timeline order. Fails at the first line that's wrong.
pub fn parse(text: Str) -> List<Marker> {
  claim if succeeds { in_timeline_order(result) }

  // `lines` doesn't end a line at a carriage return that stands alone.
  with_line_feeds = text.replace("\r\n", "\n").replace("\r", "\n")

  var markers = List<Marker>()
  for index, untrimmed in with_line_feeds.trim_prefix(byte_order_mark).lines() {
    line = untrimmed.trim()
    if line.is_empty() or line.starts_with("#") { continue }
    marker = parse_line(line) catch problem { fail BadLine { line_number: index + 1, problem } }
    markers.push(marker)
  }

  markers.sort_by_int(marker => marker.frame)
  markers
}

fn parse_line(line: Str) -> Marker {
  // A marker is on the very frame whose label was written, so it's never snapped.
  claim if succeeds {
    loose.spells(line.bytes[..line.find_in(blank) else line.size], timecode.label_of(result.frame))
  }

  timecode_end = line.find_in(blank) else line.size
  written = line[..timecode_end]
  if not is_full_timecode(written) { fail Problem.no_timecode }

  label = loose.read_label(written) catch refusal { fail Problem.out_of_range(refusal) }
  if label.is_skipped() { fail Problem.skipped(label) }
  proof timecode.a_label_survives_the_round_trip(label)
  Marker { frame: label.frame_number(), name: line[timecode_end..].trim() }
}

// Loose digits aren't enough here, or a list of frame numbers would be misread as timecodes.
fn is_full_timecode(text: Str) -> Bool {
  fields = text.split_in(loose.separators).list()
  loose.is_timecode(text) and fields.map(field => field.size) == [2, 2, 2, 2]
}
