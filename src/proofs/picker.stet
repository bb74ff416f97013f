// The terms that the claims in picker.stet use, and what's proved of every picker.
part of picker

import ../words

spec fn is_reading_of(
  reading: Reading,
  text: [u8],
  timeline: Timeline,
  has_playhead: Bool,
) -> Bool {
  match reading {
    :name =>
      not loose.looks_like_timecode(text) and not (has_playhead and loose.looks_like_step(text))
    :step => has_playhead and loose.looks_like_step(text)
    :timecode(label) => any written: Label {
      loose.spells(text, written)
        and timeline.place(written, loose.reaches_hours(text)) == some(label)
    }
    :refused(:outside) => any written: Label {
      loose.spells(text, written) and timeline.place(written, loose.reaches_hours(text)) is none
    }
    :refused(:bad_field(refusal)) =>
      loose.looks_like_timecode(text) and loose.has_fault(text, refusal)
  }
}

// The markers that have rows, from the top down.
spec fn listed(rows: [Row]) -> [Marker] {
  rows.flat_map(row => if row is :marker(found) { [found.marker] } else { [] })
}

spec fn stay_inside(rows: [Row], timeline: Timeline) -> Bool {
  every row in rows {
    if row.own_frame() is some(frame) { timeline.start <= frame <= timeline.end }
  }
}

// Whether these rows have each marker that matches a timecode once, and no others, in their ranks.
spec fn lists_similar(rows: [Marker], markers: [Marker], typed: Typed, digits: Str?) -> Bool {
  is_permutation(
    rows,
    markers.filter(marker => search.timecode_score(marker, typed, digits) is not none),
  ) and search.is_ranked(rows, typed, digits)
}

// This isn't a `spec fn`, so that a lemma which requires it knows that `look_up` has returned.
fn is_just_searched(picker: Picker) -> Bool {
  picker.selected == 0
    and (picker.reading, picker.rows)
      == look_up(picker.markers, picker.timeline, picker.playhead, Typed(picker.input))
}

pub proof fn the_text_is_read_as_what_it_is(picker: Picker) {
  require is_just_searched(picker)

  spec text = Typed(picker.input).text
  claim is_reading_of(picker.reading, text, picker.timeline, picker.playhead is not none)

  // If the timeline is the whole day, missing hours are zero, and no label is outside it.
  claim every label: Label {
    if picker.timeline == whole_day and loose.spells(text, label) {
      picker.reading == :timecode(label)
    }
  }
}

// Whatever the markers are, a timecode leads to its own frame, and a refused one leads nowhere.
// This goes by the text itself, so that no slip in reading it can move the jump.
pub proof fn a_timecode_leads_to_its_frame(picker: Picker) {
  require is_just_searched(picker)

  spec typed = Typed(picker.input)
  claim every label: Label {
    if loose.spells(typed.text, label) {
      picker.destination() == picker.timeline.place(label, loose.reaches_hours(typed.text))
        .map(placed => placed.snapped().frame_number())
    }
  }

  claim if loose.looks_like_timecode(typed.text) and picker.destination() is not none {
    picker.reading is :timecode(_)
  }

  // Its rows are those that `timecode_rows` makes claims about.
  claim if picker.reading is :timecode(_) | :refused(_) {
    (picker.reading, picker.rows) == timecode_rows(picker.markers, picker.timeline, typed)
  }
}

// A step's rows are those that `step_rows` makes claims about, and no pre-roll moves its jump.
pub proof fn a_step_leads_to_its_first_row(picker: Picker) {
  require is_just_searched(picker) and picker.reading is :step

  claim picker.destination() == picker.rows[0].own_frame()
  claim picker.playhead is some(playhead)
    and picker.rows == step_rows(picker.markers, picker.timeline, playhead, Typed(picker.input))
}

pub proof fn a_whole_name_leads_to_its_marker(picker: Picker) {
  require is_just_searched(picker) and picker.reading is :name

  spec typed = Typed(picker.input)
  spec has_words = not words.of_typed(typed).is_empty()

  // A name has a row for each of its matches, in their order.
  claim listed(picker.rows) == search.markers_of(search.by_name(picker.markers, typed))

  // If a marker with the very name that was typed is listed, Enter leads to one with that name,
  // less the pre-roll.
  claim if has_words {
    every row in picker.rows {
      if row is :marker(found) and search.is_whole_name(typed, found.marker.name) {
        picker.rows[0] is :marker(first)
          and search.is_whole_name(typed, first.marker.name)
          and picker.destination()
            == some(max(first.marker.frame - picker.pre_roll, picker.timeline.start))
      }
    }
  }

  // And if it has the very accents that were typed, so has the one that Enter leads to.
  claim if has_words {
    every row in picker.rows {
      if row is :marker(found) and search.is_spelled_as_typed(typed, found.marker.name) {
        picker.rows[0] is :marker(first) and search.is_spelled_as_typed(typed, first.marker.name)
      }
    }
  }
}

// The harm to rule out: typing one style of quote or dash, and landing where another wouldn't.
pub proof fn typed_text_counts_as_its_plain_form(a: Picker, b: Picker) {
  require a.markers == b.markers and a.timeline == b.timeline and a.playhead == b.playhead
  require forms.plain(a.input) == forms.plain(b.input)

  claim Typed(a.input) == Typed(b.input)
    and a.rows == b.rows
    and if a.selected == b.selected and a.pre_roll == b.pre_roll {
      a.destination() == b.destination()
    }
}

// The harm to rule out: a pre-roll that hides a marker, moves its row or changes what's lit.
pub proof fn a_pre_roll_changes_no_row(a: Picker, b: Picker) {
  require a.markers == b.markers and a.timeline == b.timeline and a.playhead == b.playhead
  require a.input == b.input

  claim a.rows == b.rows and a.reading == b.reading
}

// The harm to rule out: stepping one way and then the other, and ending up on another frame.
pub proof fn the_opposite_step_comes_back(
  markers: [Marker],
  timeline: Timeline,
  playhead: FrameNumber,
  there: Typed,
  back: Typed,
) {
  require timeline.has(playhead), loose.is_step(there.text), loose.is_step(back.text)
  require back.text[0] != there.text[0] and back.text.bytes[1..] == there.text.bytes[1..]

  claim if step_rows(markers, timeline, playhead, there) returns first {
    if first[0].own_frame() is some(landed) {
      if step_rows(markers, timeline, landed, back) returns second {
        second[0].own_frame() == some(playhead)
      }
    }
  }
}
