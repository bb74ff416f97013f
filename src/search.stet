// Ranks markers by what's typed, and says which of their characters matched.
import unicode
import extra/fuzzy
import ./markers { Marker }
import ./timecode { FrameNumber, label_of }
import ./words

// Where each of a label's eight digits is in its text, 00:00:00;00.
const digit_offsets: [Size; 8] = [0, 1, 3, 4, 6, 7, 9, 10]

// The lists hold the byte offsets of the characters that matched.
pub data Match { marker: Marker, lit_in_label: List<Size> = [], lit_in_name: List<Size> = [] }

// Returns the same markers as `by_letters`, in three groups that each keep its order: names that
// are the typed words, names with words that they begin in order, and the rest.
pub fn by_name(markers: [Marker], typed: Str) -> List<Match> {
  matches = by_letters(markers, typed)
  typed_words = words.split(typed)

  // With nothing typed, a marker that has no name stays in its place.
  if typed_words.is_empty() { return matches }

  var whole = List<Match>(), begun = List<Match>(), rest = List<Match>()
  for found in take matches {
    name_words = words.split(found.marker.name)
    if words.match_beginnings(typed_words, name_words) is some(lit_in_name) {
      edit group = if words.are_same(typed_words, name_words) { whole } else { begun }
      group.push(Match { ..found, lit_in_name })
    } else {
      rest.push(found)
    }
  }

  whole + begun + rest
}

// Returns the markers whose names have each typed word's letters, with the best first. Ties go to
// the shorter name. The order of the typed words makes no difference.
fn by_letters(markers: [Marker], typed: Str) -> List<Match> {
  // A capital would make the query match case, and Caps Lock shouldn't hide a marker.
  query = fuzzy.query(unicode.lower_simple(typed))
  names = markers.map(marker => copy marker.name)
  query.best_match_indexes(names, names.size)
    .map(index => Match { marker: markers[index], lit_in_name: query.match_offsets(names[index]) })
}

// Returns the markers that have a typed timecode's digits in their labels, or its text in their
// names, with the best first. Ties keep their order.
pub fn by_timecode(markers: [Marker], typed: Str, digits: Str) -> List<Match> {
  label_query = fuzzy.query(digits)
  name_query = fuzzy.query(typed)
  var scored = List<(Int, Match)>()
  for marker in markers {
    shown = label_digits(marker.frame)
    scores = [label_query.score(shown), name_query.score(marker.name)]
    best = scores.filter_map(score => score).max() else continue
    lit_in_label = label_query.match_offsets(shown).map(position => digit_offsets[position])
    lit_in_name = name_query.match_offsets(marker.name)
    scored.push((best, Match { marker, lit_in_label, lit_in_name }))
  }

  scored.sort_by_int(entry => -entry.0)
  scored.map(entry => entry.1)
}

// The match for a marker that's at the typed timecode. Its digits are lit from the right, apart
// from one that snapping has changed.
pub fn exact(marker: Marker, digits: Str) -> Match {
  shown = label_digits(marker.frame)
  typed = digits.last_bytes(shown.size).pad_start(shown.size)
  var lit_in_label = List<Size>()
  for position, offset in digit_offsets {
    if typed[position] == shown[position] { lit_in_label.push(offset) }
  }

  Match { marker, lit_in_label }
}

// With its separators left out, a run of typed digits scores as a run across fields too.
fn label_digits(frame: FrameNumber) -> Text {
  label = "{label_of(frame)}"
  digit_offsets.map(offset => label[offset..offset + 1]).join("")
}
