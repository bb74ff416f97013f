// Chooses the stretch of a long name that its row shows, so that what matched is in view.
import unicode
import extra/tui

// A character as a reader sees it. A letter is lit together with its accents, since they share a
// cell.
pub data Character { text: Str, is_lit: Bool }

// `lit` has the byte offsets of what matched.
pub fn characters(text: Str, lit: [Size]) -> List<Character> {
  var found = List<Character>(), start = 0
  for grapheme in unicode.graphemes(text) {
    end = start + grapheme.size
    found.push(Character { text: grapheme, is_lit: lit.any(offset => start <= offset < end) })
    start = end
  }

  found
}

// Returns how many characters to cut from the name's start. Its end is cut as it's drawn, so that's
// none unless a lit character would be hidden.
pub fn start_of(name: [Character], columns: Int) -> Size {
  first_lit = name.find_where(character => character.is_lit) else return 0
  last_lit = name.find_last_where(character => character.is_lit) else first_lit
  lit_end = last_lit + 1
  if columns_for(name, 0, lit_end) <= columns { return 0 }

  // It has all the lit characters if they fit together, or else the last one, if even that fits.
  lit_start = if columns_for(name, first_lit, lit_end) <= columns { first_lit } else { last_lit }
  free_around_lit = columns - columns_for(name, lit_start, lit_end)
  if free_around_lit < 0 { return 0 }

  // It runs to the name's end if it can, and otherwise has what's lit in its middle.
  free_with_end = columns - columns_for(name, lit_start, name.size)
  back_from(name, lit_start, if free_with_end >= 0 { free_with_end } else { free_around_lit / 2 })
}

// How many columns a stretch takes, with one for the "…" at each cut.
fn columns_for(name: [Character], start: Size, end: Size) -> Int {
  cuts = [start > 0, name[end..].any(character => character.width() > 0)]
  name[start..end].sum(Character.width) + cuts.count(is_cut => is_cut)
}

// Goes back from a place in the name, by as many characters as fit in the columns. That never
// reaches the name's start, or the name wouldn't have needed a cut there.
fn back_from(name: [Character], place: Size, columns: Int) -> Size {
  var start = place, free = columns
  while name[start - 1].width() <= free {
    start -= 1
    free -= name[start].width()
  }

  start
}

fn Character.width(self) -> Size { tui.display_width(@text) }
