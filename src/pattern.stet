// What a mask owes to its piece's outline and margin, and the check that the old module's masks
// meet that. The layout's rules are about masks, so they're worth nothing without this.
import ./geometry { Point }
import ./legacy { CellSize, Margin }
import ./mask { Mask, Side }

// All that a mask is made from.
pub data Pattern { corners: List<Point>, margin_mm: Margin, cell_mm: CellSize }

// The rules.

pub spec fn is_mask_of(pattern: Pattern, mask: Mask) -> Bool {
  is_in_box(pattern, mask) and has_tight_box(pattern, mask)
}

pub spec fn is_in_box(pattern: Pattern, mask: Mask) -> Bool {
  (margin, cell) = (pattern.margin_mm, pattern.cell_mm)
  every corner in pattern.corners {
    margin <= corner.x - mask.origin.x <= mask.length * cell - margin
      and margin <= corner.y - mask.origin.y <= mask.width * cell - margin
  }
}

// A box that's too large would pad the old method's length, and so overstate the saving.
spec fn has_tight_box(pattern: Pattern, mask: Mask) -> Bool {
  (corners, margin, cell) = (pattern.corners, pattern.margin_mm, pattern.cell_mm)
  (any corner in corners { corner.x - margin == mask.origin.x })
    and (any corner in corners { corner.y - margin == mask.origin.y })
    and (any corner in corners { corner.x + margin > mask.origin.x + (mask.length - 1) * cell })
    and (any corner in corners { corner.y + margin > mask.origin.y + (mask.width - 1) * cell })
}

// The check.

pub table Flaw | description: Str {
  wrong_box    | "doesn't have the box of its outline and margin"
}

pub fn Pattern.find_flaw(self, mask: Mask) -> Flaw? {
  claim if result is none { is_mask_of(self, mask) }

  if not has_right_box(self, mask) { return :wrong_box }
  none
}

fn has_right_box(pattern: Pattern, mask: Mask) -> Bool {
  claim result == (is_in_box(pattern, mask) and has_tight_box(pattern, mask))

  just_spans(pattern, pattern.corners.map(corner => corner.x), mask.origin.x, mask.length)
    and just_spans(pattern, pattern.corners.map(corner => corner.y), mask.origin.y, mask.width)
}

// Whether these are the fewest cells that hold the coordinates with a margin at each end.
fn just_spans(pattern: Pattern, coordinates: [Int], start: Int, cells: Side) -> Bool {
  (some(low), some(high)) = (coordinates.min(), coordinates.max()) else return false
  needed = high - low + 2 * pattern.margin_mm
  start == low - pattern.margin_mm
    and (cells - 1) * pattern.cell_mm < needed <= cells * pattern.cell_mm
}
