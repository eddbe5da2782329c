// The C side of legacy.stet. It only converts between Stet's types and the old module's.
// files: legacy
// cc: -Ilegacy legacy/mask.c legacy/status.c
#include "cutroom.h"
#include "stet.h"

static StetOutcome legacy_make_mask(CornerList outline, int64_t cell_mm, int64_t margin_mm,
                                    StetOutcome ok(Mask result)) {
  cut_point *points = stet_allocate(outline.size * sizeof *points);
  for (size_t i = 0; i < outline.size; i++) {
    points[i] = (cut_point){outline.data[i].x, outline.data[i].y};
  }

  cut_mask mask;
  cut_status status = cut_make_mask(points, outline.size, cell_mm, margin_mm, &mask);
  if (status != CUT_OK) return stet_fail("%s", cut_status_text(status));

  Bytes cells = stet_bytes(mask.cells, (size_t)(mask.length * mask.width));
  cut_free_mask(&mask);
  return ok((Mask){{mask.origin.x, mask.origin.y}, mask.length, mask.width, cells});
}
