// The C side of legacy.stet. It only converts between Stet's types and the old module's.
// files: legacy
// cc: -Ilegacy legacy/mask.c legacy/pack.c legacy/status.c
#include "cutroom.h"
#include "stet.h"

static StetOutcome legacy_make_mask(CornerList outline, int64_t cell_mm, int64_t margin_mm,
                                    StetOutcome ok(Mask result)) {
  cut_point *points = stet_allocate(outline.size * sizeof *points);
  for (size_t i = 0; i < outline.size; i++) {
    points[i] = (cut_point){outline.data[i].x, outline.data[i].y};
  }

  cut_mask mask;
  cut_status status = cut_make_mask(points, outline.size, cell_mm, margin_mm, &mask);
  if (status != CUT_OK) return stet_fail("%s", cut_status_text(status));

  Bytes cells = stet_bytes(mask.cells, (size_t)(mask.length * mask.width));
  cut_free_mask(&mask);
  return ok((Mask){{mask.origin.x, mask.origin.y}, mask.length, mask.width, cells});
}

static StetOutcome legacy_pack_boxes(BoundsList boxes, int64_t cloth_width,
                                     StetOutcome ok(SpotList result)) {
  cut_box *old_boxes = stet_allocate(boxes.size * sizeof *old_boxes);
  for (size_t i = 0; i < boxes.size; i++) {
    Bounds box = boxes.data[i];
    old_boxes[i] = (cut_box){box.length, box.width, box.may_lie_as_drawn, box.may_lie_turned};
  }

  cut_spot *old_spots = stet_allocate(boxes.size * sizeof *old_spots);
  cut_status status = cut_pack_boxes(old_boxes, boxes.size, cloth_width, old_spots);
  if (status != CUT_OK) return stet_fail("%s", cut_status_text(status));

  SpotList spots = {0};
  for (size_t i = 0; i < boxes.size; i++) {
    stet_push(&spots, (Spot){old_spots[i].x, old_spots[i].y, old_spots[i].is_turned});
  }
  return ok(spots);
}
