/* Turns an outline into a grid mask: first its inside, and then a band along each edge. */
#include <stdbool.h>
#include <stdlib.h>

#include "cutroom.h"

static int64_t min(int64_t a, int64_t b) { return a < b ? a : b; }
static int64_t max(int64_t a, int64_t b) { return a > b ? a : b; }
static cut_point minus(cut_point a, cut_point b) { return (cut_point){a.x - b.x, a.y - b.y}; }
static int64_t dot(cut_point a, cut_point b) { return a.x * b.x + a.y * b.y; }
static int64_t cross(cut_point a, cut_point b) { return a.x * b.y - a.y * b.x; }

/* Whether the edge from a to b passes through the inside of a cell, and not just along its rim.
 * The cell's corners start at its lowest, and corners[2] is its highest. */
static bool edge_enters_cell(cut_point a, cut_point b, const cut_point corners[4]) {
  if (max(a.x, b.x) <= corners[0].x || min(a.x, b.x) >= corners[2].x) return false;
  if (max(a.y, b.y) <= corners[0].y || min(a.y, b.y) >= corners[2].y) return false;

  bool has_left = false, has_right = false;
  for (int i = 0; i < 4; i++) {
    int64_t side = cross(minus(b, a), minus(corners[i], a));
    has_left |= side > 0;
    has_right |= side < 0;
  }
  return has_left && has_right;
}

static bool point_is_near_cell(cut_point p, const cut_point corners[4], int64_t margin) {
  cut_point gap = {max(0, max(corners[0].x - p.x, p.x - corners[2].x)),
                   max(0, max(corners[0].y - p.y, p.y - corners[2].y))};
  return dot(gap, gap) < margin * margin;
}

/* Whether p is beside the edge, between its ends, and nearer to it than the margin. */
static bool point_is_beside_edge(cut_point p, cut_point a, cut_point b, int64_t margin) {
  cut_point edge = minus(b, a), offset = minus(p, a);
  int64_t along = dot(edge, offset), aside = cross(edge, offset), squared = dot(edge, edge);
  return along > 0 && along < squared && aside * aside < margin * margin * squared;
}

/* Two convex shapes that are apart come closest at a corner of one of them. */
static bool edge_takes_cell(cut_point a, cut_point b, cut_point low, int64_t cell, int64_t margin) {
  cut_point corners[4] = {
      low, {low.x + cell, low.y}, {low.x + cell, low.y + cell}, {low.x, low.y + cell}};
  if (edge_enters_cell(a, b, corners)) return true;
  if (point_is_near_cell(a, corners, margin) || point_is_near_cell(b, corners, margin)) return true;
  for (int i = 0; i < 4; i++) {
    if (point_is_beside_edge(corners[i], a, b, margin)) return true;
  }
  return false;
}

/* In each row whose centre line the edge crosses, flips the first cell whose centre is past it.
 * Lengths are doubled here, so that a cell's centre is a whole number. */
static void flip_crossings(cut_mask *mask, cut_point a, cut_point b, int64_t cell) {
  cut_point low = a.y < b.y ? a : b, high = a.y < b.y ? b : a;
  int64_t rise = high.y - low.y;
  for (int64_t y = low.y / cell; y < mask->width; y++) {
    int64_t centre = (2 * y + 1) * cell;
    if (centre >= 2 * high.y) break;
    if (centre < 2 * low.y) continue;

    int64_t crossing_times_rise = 2 * low.x * rise + (centre - 2 * low.y) * (high.x - low.x);
    int64_t x = (crossing_times_rise + cell * rise) / (2 * cell * rise);
    if (x < mask->length) mask->cells[y * mask->length + x] ^= 1;
  }
}

/* Turns the flips into the inside: a cell is inside if an odd number of flips lead up to it. */
static void fill_between_crossings(cut_mask *mask) {
  for (int64_t y = 0; y < mask->width; y++) {
    uint8_t *row = mask->cells + y * mask->length;
    for (int64_t x = 1; x < mask->length; x++) row[x] ^= row[x - 1];
  }
}

static void take_edge_band(cut_mask *mask, cut_point a, cut_point b, int64_t cell, int64_t margin) {
  int64_t last_x = min(mask->length - 1, (max(a.x, b.x) + margin) / cell);
  int64_t last_y = min(mask->width - 1, (max(a.y, b.y) + margin) / cell);
  for (int64_t y = (min(a.y, b.y) - margin) / cell; y <= last_y; y++) {
    for (int64_t x = (min(a.x, b.x) - margin) / cell; x <= last_x; x++) {
      uint8_t *taken = &mask->cells[y * mask->length + x];
      if (!*taken) *taken = edge_takes_cell(a, b, (cut_point){x * cell, y * cell}, cell, margin);
    }
  }
}

static bool is_coordinate(int64_t mm) {
  return mm >= -CUT_MAX_COORDINATE_MM && mm <= CUT_MAX_COORDINATE_MM;
}

cut_status cut_make_mask(const cut_point *outline, size_t count, int64_t cell_mm, int64_t margin_mm,
                         cut_mask *mask) {
  if (count < 3 || cell_mm < 1 || cell_mm > CUT_MAX_CELL_MM) return CUT_BAD_ARGUMENT;
  if (margin_mm < 0 || margin_mm > CUT_MAX_MARGIN_MM) return CUT_BAD_ARGUMENT;

  cut_point low = outline[0], high = outline[0];
  for (size_t i = 0; i < count; i++) {
    if (!is_coordinate(outline[i].x) || !is_coordinate(outline[i].y)) return CUT_BAD_ARGUMENT;
    low = (cut_point){min(low.x, outline[i].x), min(low.y, outline[i].y)};
    high = (cut_point){max(high.x, outline[i].x), max(high.y, outline[i].y)};
  }
  if (low.x == high.x || low.y == high.y) return CUT_BAD_ARGUMENT;

  mask->origin = (cut_point){low.x - margin_mm, low.y - margin_mm};
  mask->length = (high.x - low.x + 2 * margin_mm + cell_mm - 1) / cell_mm;
  mask->width = (high.y - low.y + 2 * margin_mm + cell_mm - 1) / cell_mm;
  mask->cells = calloc((size_t)mask->length, (size_t)mask->width);
  if (!mask->cells) return CUT_NO_MEMORY;

  for (size_t i = 0; i < count; i++) {
    cut_point a = minus(outline[i], mask->origin), b = minus(outline[(i + 1) % count], mask->origin);
    flip_crossings(mask, a, b, cell_mm);
  }
  fill_between_crossings(mask);
  for (size_t i = 0; i < count; i++) {
    cut_point a = minus(outline[i], mask->origin), b = minus(outline[(i + 1) % count], mask->origin);
    take_edge_band(mask, a, b, cell_mm, margin_mm);
  }
  return CUT_OK;
}

void cut_free_mask(cut_mask *mask) {
  free(mask->cells);
  mask->cells = NULL;
}
