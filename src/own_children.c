// The C side of own_children.stet.
#include "stet.h"
#include <sys/wait.h>

static bool own_children_exist(void) {
  // This neither waits nor collects a child, and only fails if there are none.
  siginfo_t info;
  return waitid(P_ALL, 0, &info, WEXITED | WNOHANG | WNOWAIT) == 0;
}
