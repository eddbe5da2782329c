/* cutroom: grid masks of pattern pieces, and the packing of their bounding boxes on a roll.
 *
 * x runs along the roll and y runs across it. All arithmetic is in whole numbers, so the same
 * outline gives the same mask on every machine. There is no global state.
 */
#ifndef CUTROOM_H
#define CUTROOM_H

#include <stdbool.h>
#include <stddef.h>
#include <stdint.h>

/* Within these limits, the square of a cross product fits in 64 bits. */
#define CUT_MAX_COORDINATE_MM 10000
#define CUT_MAX_CELL_MM 1000
#define CUT_MAX_MARGIN_MM 1000

typedef enum { CUT_OK, CUT_BAD_ARGUMENT, CUT_NO_MEMORY, CUT_TOO_WIDE } cut_status;

const char *cut_status_text(cut_status status);

typedef struct { int64_t x, y; } cut_point;

typedef struct {
  cut_point origin;      /* where the corner of cell (0, 0) is in the drawing, in millimetres */
  int64_t length, width; /* cells along x, and along y */
  uint8_t *cells;        /* cells[y * length + x] is 1 if the cell is taken, and otherwise 0 */
} cut_mask;

/* Makes the mask of a closed outline. A cell is taken if any of its inside is within the outline,
 * on it, or nearer to it than margin_mm. After CUT_OK, release the mask with cut_free_mask. */
cut_status cut_make_mask(const cut_point *outline, size_t count, int64_t cell_mm, int64_t margin_mm,
                         cut_mask *mask);

void cut_free_mask(cut_mask *mask);

/* A mask's bounding box, in cells, and the ways in which it may lie. */
typedef struct {
  int64_t length, width;
  bool may_lie_as_drawn, may_lie_turned;
} cut_box;

/* Where a box's lowest corner goes. A turned box has its length and its width swapped. */
typedef struct {
  int64_t x, y;
  bool is_turned;
} cut_spot;

/* Packs the boxes in columns across the cloth, longest first, each in the first column with room.
 * A box that may lie either way takes its shorter side along the roll, if it then fits across.
 * Writes the place of boxes[i] to spots[i]. */
cut_status cut_pack_boxes(const cut_box *boxes, size_t count, int64_t cloth_width, cut_spot *spots);

#endif
