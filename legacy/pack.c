/* Packs bounding boxes on the roll, by "first fit decreasing". */
#include <stdlib.h>

#include "cutroom.h"

typedef struct { size_t index; int64_t length, width; } laid_box;
typedef struct { int64_t x, used_width; } column;

/* The index breaks ties, since qsort isn't stable. */
static int longest_first(const void *left, const void *right) {
  const laid_box *a = left, *b = right;
  if (a->length != b->length) return a->length > b->length ? -1 : 1;
  if (a->width != b->width) return a->width > b->width ? -1 : 1;
  return (a->index > b->index) - (a->index < b->index);
}

static cut_status choose_turns(const cut_box *boxes, size_t count, int64_t cloth_width,
                               laid_box *laid, cut_spot *spots) {
  for (size_t i = 0; i < count; i++) {
    cut_box box = boxes[i];
    if (box.length < 1 || box.width < 1) return CUT_BAD_ARGUMENT;

    bool fits_as_drawn = box.may_lie_as_drawn && box.width <= cloth_width;
    bool fits_turned = box.may_lie_turned && box.length <= cloth_width;
    if (!fits_as_drawn && !fits_turned) return CUT_TOO_WIDE;

    bool is_turned = fits_turned && (!fits_as_drawn || box.width < box.length);
    spots[i].is_turned = is_turned;
    laid[i] = is_turned ? (laid_box){i, box.width, box.length} : (laid_box){i, box.length, box.width};
  }
  return CUT_OK;
}

/* A column is as long as its first box, and no later box is longer. */
static void fill_columns(const laid_box *laid, size_t count, int64_t cloth_width, column *columns,
                         cut_spot *spots) {
  size_t column_count = 0, at = 0;
  int64_t end = 0;
  for (size_t i = 0; i < count; i++) {
    /* The columns that were too full for the last box are too full for any but a narrower one. */
    if (i > 0 && laid[i].width < laid[i - 1].width) at = 0;
    while (at < column_count && columns[at].used_width + laid[i].width > cloth_width) at++;
    if (at == column_count) {
      columns[column_count++] = (column){end, 0};
      end += laid[i].length;
    }

    spots[laid[i].index].x = columns[at].x;
    spots[laid[i].index].y = columns[at].used_width;
    columns[at].used_width += laid[i].width;
  }
}

cut_status cut_pack_boxes(const cut_box *boxes, size_t count, int64_t cloth_width, cut_spot *spots) {
  if (count == 0) return CUT_OK;

  laid_box *laid = calloc(count, sizeof *laid);
  column *columns = calloc(count, sizeof *columns);
  cut_status status =
      laid && columns ? choose_turns(boxes, count, cloth_width, laid, spots) : CUT_NO_MEMORY;
  if (status == CUT_OK) {
    qsort(laid, count, sizeof *laid, longest_first);
    fill_columns(laid, count, cloth_width, columns, spots);
  }

  free(laid);
  free(columns);
  return status;
}
