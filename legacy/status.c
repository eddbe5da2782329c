#include "cutroom.h"

const char *cut_status_text(cut_status status) {
  switch (status) {
    case CUT_OK: return "no error";
    case CUT_BAD_ARGUMENT: return "an argument is out of range";
    case CUT_NO_MEMORY: return "out of memory";
    case CUT_TOO_WIDE: return "a box is wider than the cloth";
  }
  return "unknown status";
}
