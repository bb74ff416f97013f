// The terms that the claims in search.stet use. None of this runs. It says the rules a second time,
// so that a slip in the code can't change them too.
//
// Some aren't `spec fn`s, since they call code that may panic. A claim supposes that an ordinary
// function returns, but not that the calls inside a spec function do.
part of search

pub spec fn markers_of(matches: [Match]) -> [Marker] { matches.map(found => found.marker) }

// Names

// Whether a name is the typed words, apart from case, accents, spacing and the style of its quotes
// and dashes.
pub fn is_whole_name(typed: Typed, name: Str) -> Bool {
  words.are_same(words.of_typed(typed), words.of_name(Name(name)))
}

// Whether it has the typed accents too.
pub fn is_spelled_as_typed(typed: Typed, name: Str) -> Bool {
  words.are_spelled_alike(words.of_typed(typed), words.of_name(Name(name)))
}

// Matches are listed in these groups, from the top down. The first three are a `words.Likeness`.
type Group = spelled | whole | begun | rest

// The group that a matching name belongs in.
fn group_of(typed: Typed, name: Str) -> Group {
  if is_spelled_as_typed(typed, name) { return :spelled }
  if is_whole_name(typed, name) { return :whole }
  lit = words.match_beginnings(words.of_typed(typed), words.of_name(Name(name)))
  if lit is none { :rest } else { :begun }
}

spec fn in_group(group: Group, typed: Typed, markers: [Marker]) -> [Marker] {
  markers.filter(marker => group_of(typed, marker.name) == group)
}

// How well a name matches, if it does.
fn name_score(typed: Typed, name: Str) -> Int? {
  typed.query().score(Name(name).scored_form(typed))
}

// Better matches go first, and those that match equally well go shortest first.
spec fn may_go_above(typed: Typed, above: Str, below: Str) -> Bool {
  name_score(typed, above) is some(better)
    and name_score(typed, below) is some(worse)
    and (better > worse
      or (better == worse and Name(above).seen_length() <= Name(below).seen_length()))
}

// Whether the typed text gives the matcher something to look for.
fn asks_for_letters(typed: Typed) -> Bool { typed.query().score("") is none }

// Timecodes

// The better of a marker's two scores for a timecode, if it has either.
pub fn timecode_score(marker: Marker, typed: Typed, digits: Str?) -> Int? {
  in_name = typed.query().score(Name(marker.name).scored_form(typed))
  wanted = digits else return in_name
  in_label = fuzzy.query(wanted).score(label_digits(marker.frame)) else return in_name
  max(in_label, in_name else in_label)
}

// Better matches go first, and those that match equally well go in timeline order.
pub spec fn is_ranked(markers: [Marker], typed: Typed, digits: Str?) -> Bool {
  every below in 0..markers.size {
    every above in 0..below {
      timecode_score(markers[above], typed, digits) is some(better)
        and timecode_score(markers[below], typed, digits) is some(worse)
        and (better > worse or (better == worse and markers[above].frame <= markers[below].frame))
    }
  }
}

// Both

spec fn is_in_order(above: Scored, below: Scored) -> Bool {
  above.score > below.score or (above.score == below.score and above.tie_break <= below.tie_break)
}

// The style of a name's quotes and dashes changes neither its group nor its score for a timecode.
pub proof fn a_name_counts_as_its_plain_form(a: Marker, b: Marker, typed: Typed, digits: Str?) {
  require a.frame == b.frame and forms.plain(a.name) == forms.plain(b.name)

  claim group_of(typed, a.name) == group_of(typed, b.name)
  claim timecode_score(a, typed, digits) == timecode_score(b, typed, digits)
}
