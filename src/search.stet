// Ranks markers by what's typed, and says which of their characters matched.
import extra/fuzzy
import ./forms { Name, Typed }
import ./markers { Marker }
import ./timecode { FrameNumber, label_of }
import ./words

part proofs/search

// Where each of a label's eight digits is in its text, 00:00:00;00.
const digit_offsets: [Size; 8] = [0, 1, 3, 4, 6, 7, 9, 10]

// The lists hold the byte offsets of the characters that matched.
pub data Match { marker: Marker, lit_in_label: List<Size> = [], lit_in_name: List<Size> = [] }

// Returns the same markers as `by_letters`, grouped by how like the typed words their names are.
// Each group keeps its order.
pub fn by_name(markers: [Marker], typed: Typed) -> List<Match> {
  spec matched = markers_of(by_letters(markers, typed))
  spec has_words = not words.of_typed(typed).is_empty()
  claim markers_of(result)
    == if has_words {
      in_group(:spelled, typed, matched)
        + in_group(:whole, typed, matched)
        + in_group(:begun, typed, matched)
        + in_group(:rest, typed, matched)
    } else {
      matched
    }

  // Grouping loses and repeats no match.
  claim is_permutation(markers_of(result), matched)

  claim every found in result { markers.has(found.marker) }

  // No other name comes before one that was typed in full.
  claim if has_words {
    every found in result {
      if is_whole_name(typed, found.marker.name) { is_whole_name(typed, result[0].marker.name) }
    }
  }

  // Nor does one with other accents come before one that has just those that were typed.
  claim if has_words {
    every found in result {
      if is_spelled_as_typed(typed, found.marker.name) {
        is_spelled_as_typed(typed, result[0].marker.name)
      }
    }
  }

  matches = by_letters(markers, typed)
  typed_words = words.of_typed(typed)

  // With nothing typed, a marker that has no name stays in its place.
  if typed_words.is_empty() { return matches }

  var spelled = List<Match>(), whole = List<Match>(), begun = List<Match>(), rest = List<Match>()
  for index, found in take matches {
    invariant markers_of(spelled) == in_group(:spelled, typed, matched[..index])
    invariant markers_of(whole) == in_group(:whole, typed, matched[..index])
    invariant markers_of(begun) == in_group(:begun, typed, matched[..index])
    invariant markers_of(rest) == in_group(:rest, typed, matched[..index])
    invariant every marker: Marker {
      markers_of(spelled).count_of(marker)
          + markers_of(whole).count_of(marker)
          + markers_of(begun).count_of(marker)
          + markers_of(rest).count_of(marker)
        == matched[..index].count_of(marker)
    }

    invariant every other in spelled { is_spelled_as_typed(typed, other.marker.name) }
    invariant every other in spelled { is_whole_name(typed, other.marker.name) }
    invariant every other in whole { is_whole_name(typed, other.marker.name) }
    invariant every other in whole { not is_spelled_as_typed(typed, other.marker.name) }
    invariant every other in begun { not is_spelled_as_typed(typed, other.marker.name) }
    invariant every other in rest { not is_spelled_as_typed(typed, other.marker.name) }
    invariant every other in begun { not is_whole_name(typed, other.marker.name) }
    invariant every other in rest { not is_whole_name(typed, other.marker.name) }

    if words.compare(typed_words, Name(found.marker.name)) is some((likeness, lit_in_name)) {
      edit group = match likeness {
        :spelled => spelled
        :whole => whole
        :begun => begun
      }

      group.push(Match { ..found, lit_in_name })
    } else {
      rest.push(found)
    }
  }

  prove markers_of(spelled + whole + begun + rest)
    == markers_of(spelled) + markers_of(whole) + markers_of(begun) + markers_of(rest)
  spelled + whole + begun + rest
}

// Returns the markers whose names have each typed word's letters, with the best first. Ties go to
// the name that looks shorter. The order of the typed words makes no difference.
fn by_letters(markers: [Marker], typed: Typed) -> List<Match> {
  claim is_permutation(
    markers_of(result),
    markers.filter(marker => name_score(typed, marker.name) is not none),
  )
  claim every found in result { markers.has(found.marker) }
  claim if asks_for_letters(typed) {
    every below in 0..result.size {
      every above in 0..below {
        may_go_above(typed, result[above].marker.name, result[below].marker.name)
      }
    }
  }

  query = typed.query()
  scored = markers.filter_map(marker => {
    name = Name(marker.name)
    score = try query.score(name.scored_form(typed))
    found = Match { marker, lit_in_name: name.lit_by(query) }
    Scored { found, score, tie_break: name.seen_length() }
  })

  prove scored.map(entry => entry.found.marker)
    == markers.filter(marker => name_score(typed, marker.name) is not none)

  if has_letters(query) { best_first(scored) } else { scored.map(entry => entry.found) }
}

// Whether there's something to look for. With nothing typed, or an accent alone, there isn't, and
// the query matches even an empty name.
fn has_letters(query: fuzzy.Query) -> Bool { query.score("") is none }

// A higher score goes first, and of equal ones, the lower tie-break.
data Scored { found: Match, score: Int, tie_break: Int }

// Matches that tie in both keep their order.
fn best_first(take scored: List<Scored>) -> List<Match> {
  claim is_permutation(markers_of(result), (old scored).map(entry => entry.found.marker))
  claim every below in 0..result.size {
    every above in 0..below {
      any better in old scored {
        better.found == result[above] and any worse in old scored {
          worse.found == result[below] and is_in_order(better, worse)
        }
      }
    }
  }

  scored.sort_by_int(entry => entry.tie_break)
  scored.sort_by_int(entry => -1 - entry.score)  // Unlike a plain minus, this can't overflow.

  prove markers_of(scored.map(entry => entry.found)) == scored.map(entry => entry.found.marker)
  scored.map(entry => entry.found)
}

// Returns the markers that have a typed timecode's digits in their labels, or its text in their
// names, with the best first. Ties go in timeline order. With no digits, just the names are
// searched.
pub fn by_timecode(markers: [Marker], typed: Typed, digits: Str?) -> List<Match> {
  claim is_permutation(
    markers_of(result),
    markers.filter(marker => timecode_score(marker, typed, digits) is not none),
  )
  claim every found in result { markers.has(found.marker) }
  claim is_ranked(markers_of(result), typed, digits)

  label_query = digits.map(wanted => fuzzy.query(wanted))
  name_query = typed.query()
  scored = markers.filter_map(marker => {
    shown = label_digits(marker.frame)
    name = Name(marker.name)
    score = try higher(label_query?.score(shown), name_query.score(name.scored_form(typed)))
    positions = label_query?.match_offsets(shown) else []
    lit_in_label = positions.map(position => digit_offsets[position])
    found = Match { marker, lit_in_label, lit_in_name: name.lit_by(name_query) }
    Scored { found, score, tie_break: marker.frame }
  })

  prove scored.map(entry => entry.found.marker)
    == markers.filter(marker => timecode_score(marker, typed, digits) is not none)
  prove every entry in scored {
    timecode_score(entry.found.marker, typed, digits) == some(entry.score)
      and entry.found.marker.frame == entry.tie_break
  }

  best_first(scored)
}

fn higher(a: Int?, b: Int?) -> Int? {
  if a is some(one) and b is some(other) { max(one, other) } else { a else b }
}

// The match for a marker that's at the typed timecode. Its digits are lit from the right, apart
// from one that snapping has changed.
pub fn at_typed_frame(marker: Marker, digits: Str) -> Match {
  shown = label_digits(marker.frame)
  padded = digits.last_bytes(shown.size).pad_start(shown.size)
  var lit_in_label = List<Size>()
  for position, offset in digit_offsets {
    if padded[position] == shown[position] { lit_in_label.push(offset) }
  }

  Match { marker, lit_in_label }
}

// With its separators left out, a run of typed digits scores as a run across fields too.
fn label_digits(frame: FrameNumber) -> Text {
  label = "{label_of(frame)}"
  digit_offsets.map(offset => label[offset..offset + 1]).join("")
}
