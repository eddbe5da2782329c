// What is proved about the lines that are cut. README.md's promises about them rest on these
// claims.
part of outline

// This is about the numbers that are printed, and mentions no mask.
pub proof fn every_corner_is_a_margin_inside_the_cloth(job: Job, layout: Layout, index: Size) {
  require is_sound(job, layout), index < layout.placements.size

  spec margin = job.order.margin_mm
  spec end = job.order.table?.end_mm else 0
  claim every corner in on_cloth(job, layout.placements[index]) {
    end + margin <= corner.x <= ply_mm(job, layout) - end - margin
      and margin <= corner.y <= job.order.cloth.width_mm - margin
  }

  placement = layout.placements[index]
  (mask, cell) = (job.masks[placement.piece], job.order.cell_mm)
  mul_monotonic(placement.x + mask.along(placement.pose), layout.length, cell)
  mul_monotonic(placement.y + mask.across(placement.pose), job.width(), cell)
}

// This goes by the table as it was ordered, and by no length that's worked out from it.
pub proof fn no_cut_runs_off_the_table(job: Job, lays: [Lay], lay: Size, index: Size) {
  require are_sound(job, lays), lay < lays.size, index < lays[lay].layout.placements.size

  claim if job.order.table is some(table) {
    clear = table.end_mm + job.order.margin_mm
    every corner in on_cloth(job, lays[lay].layout.placements[index]) {
      clear <= corner.x <= table.length_mm - clear
    }
  }

  every_corner_is_a_margin_inside_the_cloth(job, lays[lay].layout, index)
}

// `drawn` is any point of one piece or its margin, and `rival` is one of another's. The grid's
// lines are left out, since pieces may touch there, and no overlap is as thin as a line.
pub proof fn no_cloth_goes_to_two_pieces_or_their_margins(
  job: Job,
  layout: Layout,
  i: Size,
  drawn: FinePoint,
  j: Size,
  rival: FinePoint,
) {
  require is_sound(job, layout), i < layout.placements.size, j < layout.placements.size

  spec one = layout.placements[i]
  spec other = layout.placements[j]
  spec cut = locate_finely(job, one, drawn)
  spec cell = job.order.cell_mm * drawn.scale
  spec end = (job.order.table?.end_mm else 0) * drawn.scale

  require drawn.scale > 0, (cut.x - end).floor_mod(cell) != 0, cut.y.floor_mod(cell) != 0
  require needs(job.order.pattern(one.piece), drawn)

  claim if needs(job.order.pattern(other.piece), rival)
      and locate_finely(job, other, rival) == cut {
    i == j
  }

  claim end < cut.x < ply_mm(job, layout) * drawn.scale - end
  claim 0 < cut.y < job.order.cloth.width_mm * drawn.scale

  (x, y) = ((cut.x - end).floor_div(cell), cut.y.floor_div(cell))
  a_needed_point_is_covered(job, one, drawn, x, y)
  if needs(job.order.pattern(other.piece), rival) and locate_finely(job, other, rival) == cut {
    a_needed_point_is_covered(job, other, rival, x, y)
  }

  a_cell_is_cut_once_and_from_real_cloth(job, layout, i, j, x, y)
}

// This is about any three of the corners that are printed for a piece, and mentions no pose.
pub proof fn a_cut_has_the_shape_hand_and_grain_that_were_ordered(
  job: Job,
  layout: Layout,
  index: Size,
  cut: List<Point>,
  a: Size,
  b: Size,
  c: Size,
) {
  require is_sound(job, layout), index < layout.placements.size

  spec piece = job.order.pieces[layout.placements[index].piece]
  spec drawn = job.order.pattern(layout.placements[index].piece).corners

  require cut == on_cloth(job, layout.placements[index])
  require a < drawn.size, b < drawn.size, c < drawn.size

  spec dx = drawn[b].x - drawn[a].x
  spec dy = drawn[b].y - drawn[a].y
  spec along = cut[b].x - cut[a].x
  spec across = cut[b].y - cut[a].y
  spec is_two_way = job.order.cloth.direction == :two_way
  claim (along.abs() == dx.abs() and across.abs() == dy.abs())
    or (along.abs() == dy.abs() and across.abs() == dx.abs())
  claim piece.hand == :either or bend(cut[a], cut[b], cut[c]) == bend(drawn[a], drawn[b], drawn[c])
  claim if piece.grain == :lengthwise { along == dx or (is_two_way and along == -dx) }
  claim if piece.grain == :crosswise {
    if is_two_way { across == dx or across == -dx } else { across == dx and along == -dy }
  }

  placement = layout.placements[index]
  a_step_is_only_flipped_and_turned(job, placement, drawn[a], drawn[b], cut[a], cut[b])
  a_step_is_only_flipped_and_turned(job, placement, drawn[a], drawn[c], cut[a], cut[c])
  prove placement.pose.suits(piece.hand, piece.grain, job.order.cloth.direction)
}

// The same, for the plies that lie face down. `cut` has a piece's corners on such a ply, once it's
// turned end over end to lie as it came off the roll.
pub proof fn a_face_down_cut_has_the_hand_and_grain_that_were_ordered(
  job: Job,
  lay: Lay,
  index: Size,
  cut: List<Point>,
  a: Size,
  b: Size,
  c: Size,
) {
  require is_sound(job, lay.layout), index < lay.layout.placements.size, lay.spread(job) == :zigzag

  spec piece = job.order.pieces[lay.layout.placements[index].piece]
  spec drawn = job.order.pattern(lay.layout.placements[index].piece).corners
  spec top = on_cloth(job, lay.layout.placements[index])

  require cut.size == top.size, a < drawn.size, b < drawn.size, c < drawn.size
  require every i, corner in top {
    cut[i].x == ply_mm(job, lay.layout) - corner.x and cut[i].y == corner.y
  }

  spec dx = drawn[b].x - drawn[a].x
  spec dy = drawn[b].y - drawn[a].y
  spec along = cut[b].x - cut[a].x
  spec across = cut[b].y - cut[a].y
  spec is_two_way = job.order.cloth.direction == :two_way
  claim piece.hand == :either or bend(cut[a], cut[b], cut[c]) == bend(drawn[a], drawn[b], drawn[c])
  claim if piece.grain == :lengthwise { along == dx or (is_two_way and along == -dx) }
  claim if piece.grain == :crosswise {
    if is_two_way { across == dx or across == -dx } else { across == dx and along == -dy }
  }

  a_cut_has_the_shape_hand_and_grain_that_were_ordered(job, lay.layout, index, top, a, b, c)
}
