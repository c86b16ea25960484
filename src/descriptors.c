// The C side of descriptors.stet.
#include "stet.h"
#include <errno.h>
#include <fcntl.h>
#include <string.h>

static StetOutcome descriptors_copy_for_children(int32_t number, int32_t lowest, StetOutcome ok(void)) {
  // Unlike the original, a copy from F_DUPFD isn't closed on exec.
  if (fcntl(number, F_DUPFD, lowest) < 0) return stet_fail("%s", strerror(errno));
  return ok();
}
