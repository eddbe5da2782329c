// One row of cells, all the way along the roll, and which stretches of it are taken.
import ./mask { Side }

type Stretch { start: Int, end: Int }

type SectionBits = Int where 0 <= it < 63

// A lane is kept in sections, so that finding or filling a gap takes no longer on a longer roll.
// Each lists the stretches that reach into it. They're in order, and don't overlap.
pub type Lane {
  section_bits: SectionBits,  // x is in section x >> section_bits
  sections: List<List<Stretch>> = [],
  pub readonly end: Int = 0,  // the first x after which the lane is all free
}

// Shorter sections would list a long piece's stretches many times over, which takes memory.
pub fn Lane.new(mean_piece_length: Side) -> Lane {
  Lane { section_bits: max(16 * mean_piece_length, 1000).bit_width() }
}

// The least x, no less than `from`, at which there are `length` free cells in a row.
pub fn Lane.first_room(self, from: Int, length: Side) -> Int {
  first = from >> @section_bits
  var x = from, at = first
  while x < @end and at <= (x + length - 1) >> @section_bits {
    taken = @sections[at]

    // Only the first section has stretches before `from`, so the later ones are walked from their
    // start. Searching those too made orders of many kinds, which pass long full lanes, twice as
    // slow.
    passed = if at == first { taken.partition_point(stretch => stretch.end <= from) } else { 0 }
    for stretch in taken[passed..] {
      if x + length <= stretch.start { return x }
      x = stretch.end
    }

    at += 1
  }

  x
}

// The cells have to be free. If they weren't, the layout's check would find the overlap.
pub fn Lane.occupy(edit self, start: Int, length: Side) {
  (first, last) = (start >> @section_bits, (start + length - 1) >> @section_bits)
  @sections.grow_to(last + 1, [])
  for edit taken in @sections[first..=last] {
    at = taken.partition_point(stretch => stretch.end <= start)
    taken.insert(at, Stretch { start, end: start + length })
  }

  @end = max(@end, start + length)
}
