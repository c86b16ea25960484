// The C side of witness.stet.
#ifndef _GNU_SOURCE
#define _GNU_SOURCE
#endif
#include "stet.h"
#include <errno.h>
#include <fcntl.h>
#include <poll.h>
#include <signal.h>
#include <string.h>
#include <sys/prctl.h>
#include <sys/signalfd.h>
#include <sys/socket.h>
#include <sys/syscall.h>
#include <sys/wait.h>
#include <unistd.h>

static const char name[] = "signal-witness";

// The wrapper asks by a byte on this socket, and the answer has a bit for each signal.
static int line = -1;
static pid_t witness = -1;

static void close_all_but_input(void) {
#ifdef SYS_close_range
  if (syscall(SYS_close_range, 1, ~0U, 0) == 0) return;
#endif
  for (long number = 1, limit = sysconf(_SC_OPEN_MAX); number < limit; number++) close(number);
}

// Otherwise `pkill nestlock` would reach the witness too, and pass for a signal to the group.
static void take_own_name(void) {
  prctl(PR_SET_NAME, name);

  char piece[4096];
  size_t size = 0;
  int arguments = open("/proc/self/cmdline", O_RDONLY);
  for (ssize_t count; (count = read(arguments, piece, sizeof piece)) > 0;) size += count;
  close(arguments);
  if (size > 0) {
    memset(program_invocation_name, 0, size);
    strncpy(program_invocation_name, name, size - 1);
  }
}

static _Noreturn void stand_by(pid_t wrapper, int own_end, const sigset_t *watched) {
  // With every signal blocked, only SIGKILL or the wrapper's end can end it.
  sigset_t all;
  sigfillset(&all);
  sigprocmask(SIG_SETMASK, &all, NULL);
  dup2(own_end, STDIN_FILENO);
  close_all_but_input();
  take_own_name();

  int signals = signalfd(-1, watched, SFD_NONBLOCK);
  struct pollfd sources[] = {{.fd = STDIN_FILENO, .events = POLLIN}, {.fd = signals, .events = POLLIN}};
  uint64_t got = 0;
  while (poll(sources, 2, -1) > 0) {
    for (struct signalfd_siginfo info; read(signals, &info, sizeof info) > 0;) {
      got |= UINT64_C(1) << (info.ssi_signo - 1);
      kill(wrapper, SIGCHLD);
    }

    if (sources[0].revents) {
      char question;
      if (read(STDIN_FILENO, &question, 1) != 1 || write(STDIN_FILENO, &got, sizeof got) < 0) break;
      got = 0;
    }
  }

  _exit(0);
}

static void witness_start(IntSlice signals) {
  sigset_t watched;
  sigemptyset(&watched);
  for (size_t at = 0; at < signals.size; at++) sigaddset(&watched, signals.data[at]);

  int ends[2];
  if (socketpair(AF_UNIX, SOCK_SEQPACKET | SOCK_CLOEXEC, 0, ends) != 0) return;

  // The runtime keeps those signals blocked, so one that comes before the witness has run waits for it.
  pid_t wrapper = getpid();
  witness = fork();
  if (witness == 0) stand_by(wrapper, ends[1], &watched);
  close(ends[1]);
  line = ends[0];
}

static IntList witness_take_signals(void) {
  IntList signals = {0};
  if (witness < 0) return signals;

  // The whole group may have been stopped, and only the wrapper continued.
  kill(witness, SIGCONT);
  uint64_t got = 0;
  if (send(line, "?", 1, MSG_NOSIGNAL) == 1) {
    while (read(line, &got, sizeof got) < 0 && errno == EINTR) {}
  }

  for (int number = 1; number <= 64; number++) {
    if (got >> (number - 1) & 1) stet_push(&signals, number);
  }

  return signals;
}

static bool witness_is_in_group_of(int64_t pid) {
  return getpgid(pid) == getpgid(0);
}

static void witness_stop(void) {
  if (witness > 0) {
    kill(witness, SIGKILL);
    while (waitpid(witness, NULL, 0) < 0 && errno == EINTR) {}
  }

  close(line);
  witness = line = -1;
}
