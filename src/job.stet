// An order on the grid: its pieces' masks, as the old module makes them, and the cloth in cells.
import ./legacy { Corner, Legacy }
import ./mask { Mask }
import ./order { EndLength, Order }
import ./pattern { Flaw, is_mask_of }
import ./pose { Pose }

// masks[i] belongs to order.pieces[i].
pub type Job { pub readonly order: Order, pub readonly masks: List<Mask> }
  where masks.size == order.pieces.size
  claim every index, mask in @masks { is_mask_of(@order.pattern(index), mask) }

pub data BadMask { name: Text, flaw: Flaw }

pub BadMask is Shown {
  fn text(self) -> Text { "the old module's mask of \"{@name}\" {@flaw.description}" }
}

pub data TooWide { name: Text, needed_mm: Int, usable_mm: Int }

pub TooWide is Shown {
  fn text(self) -> Text {
    "\"{@name}\" needs {@needed_mm} mm across the cloth with its margins, and there are {@usable_mm} mm"
  }
}

pub data TooLong { name: Text, needed_mm: Int, table_mm: Int }

pub TooLong is Shown {
  fn text(self) -> Text {
    "\"{@name}\" needs a lay of {@needed_mm} mm with its margins and the ends, and the table is {@table_mm} mm"
  }
}

// Fails unless every mask passes its check, and fits both the cloth and any table in some pose that
// it's allowed.
pub fn Job.new(order: Order) -> Job {
  claim if succeeds { result.order == order }

  masks = order.pieces.map(piece => {
    outline = piece.outline.map(((x, y)) => Corner { x, y })
    legacy.contained(() => Legacy.make_mask(outline, order.cell_mm, order.margin_mm))
  })

  for index, mask in masks {
    if order.pattern(index).find_flaw(mask) is some(flaw) {
      fail BadMask { name: order.pieces[index].name, flaw }
    }
  }

  job = Job { order, masks }
  for index, mask in job.masks {
    narrowest = job.allowed_poses(index).map(pose => mask.across(pose)).min()
      else panic("every grain allows some pose")
    if narrowest > job.width() {
      fail TooWide {
        name: order.pieces[index].name,
        needed_mm: narrowest * order.cell_mm,
        usable_mm: job.width() * order.cell_mm,
      }
    }
  }

  // This comes last, so that the table isn't blamed for an order that's refused without one.
  table = order.table else return job
  for index, mask in job.masks {
    poses = job.allowed_poses(index).filter(pose => mask.across(pose) <= job.width())
    shortest = poses.map(pose => mask.along(pose)).min() else panic("some pose fits across")
    if shortest > job.room() {
      fail TooLong {
        name: order.pieces[index].name,
        needed_mm: job.lay_mm(shortest),
        table_mm: table.length_mm,
      }
    }
  }

  job
}

// The cells across the cloth. A strip at the far edge that's narrower than a cell goes unused.
pub fn Job.width(self) -> Size {
  claim result * @order.cell_mm <= @order.cloth.width_mm < (result + 1) * @order.cell_mm

  @order.cloth.width_mm / @order.cell_mm
}

// The most cells that a lay can have between its ends. Without a table, there's no limit.
pub fn Job.room(self) -> Int {
  table = @order.table else return Int.max_value()
  (table.length_mm - 2 * table.end_mm).floor_div(@order.cell_mm)
}

pub fn Job.end_mm(self) -> EndLength { @order.table?.end_mm else 0 }

pub fn Job.asks_for_zigzag(self) -> Bool { @order.table?.spread == :zigzag }

// The length of a lay that has so many cells between its ends.
pub fn Job.lay_mm(self, cells: Int) -> Int { cells * @order.cell_mm + 2 * @end_mm() }

pub fn Job.allowed_poses(self, index: Size) -> List<Pose> {
  piece = @order.pieces[index]
  pose.allowed(piece.hand, piece.grain, @order.cloth.direction)
}
