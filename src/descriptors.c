// The C side of descriptors.stet.
#ifndef _GNU_SOURCE
#define _GNU_SOURCE
#endif
#include "stet.h"
#include <dirent.h>
#include <errno.h>
#include <fcntl.h>
#include <stdio.h>
#include <stdlib.h>
#include <string.h>
#include <unistd.h>

static int *copies, copy_count, marked_folder = -1, marked_process = -1;

static StetOutcome descriptors_copy_for_children(int32_t number, int32_t lowest, StetOutcome ok(int32_t)) {
  int *grown = realloc(copies, (copy_count + 1) * sizeof *copies);
  if (!grown) return stet_fail("%s", strerror(errno));
  copies = grown;

  // Unlike the original, a copy from F_DUPFD isn't closed on exec.
  int copy = fcntl(number, F_DUPFD, lowest);
  if (copy < 0) return stet_fail("%s", strerror(errno));
  copies[copy_count++] = copy;
  return ok(copy);
}

static I32ListOrNone descriptors_ending_in(int64_t pid, Text suffix) {
  char path[4096];
  snprintf(path, sizeof path, "/proc/%lld/fd", (long long)pid);
  DIR *links = opendir(path);
  I32ListOrNone found = {.is_some = links != NULL};
  for (struct dirent *link; found.is_some && (link = readdir(links));) {
    ssize_t size = readlinkat(dirfd(links), link->d_name, path, sizeof path);
    if (size < 0 && errno == EACCES) found.is_some = false;
    if (size >= (ssize_t)suffix.size && memcmp(path + size - suffix.size, suffix.data, suffix.size) == 0) {
      stet_push(&found.value, atoi(link->d_name));
    }
  }

  if (links) closedir(links);
  return found;
}

static bool put_mark(int descriptor, int64_t mark) {
  struct flock range = {.l_type = F_RDLCK, .l_whence = SEEK_SET, .l_start = mark, .l_len = 1};
  return fcntl(descriptor, F_OFD_SETLK, &range) == 0;
}

static bool descriptors_mark_copy(int32_t number, int64_t mark) {
  return put_mark(number, mark);
}

static void descriptors_close_copies(void) {
  while (copy_count > 0) close(copies[--copy_count]);
}

static int open_to_read(Bytes path) {
  char name[4096];
  if (path.size >= sizeof name || memchr(path.data, 0, path.size)) return -1;
  memcpy(name, path.data, path.size);
  name[path.size] = 0;
  return open(name, O_RDONLY | O_CLOEXEC | O_NOCTTY | O_NOFOLLOW | O_NONBLOCK);
}

static bool descriptors_mark_folder(Bytes path, int64_t mark) {
  marked_folder = open_to_read(path);
  return put_mark(marked_folder, mark);
}

static void descriptors_unmark_folder(void) {
  close(marked_folder);
  marked_folder = -1;
}

static bool descriptors_mark_file(Bytes path, int64_t mark) {
  return put_mark(open_to_read(path), mark);
}

static bool descriptors_mark_process(int64_t mark) {
  if (marked_process < 0) marked_process = open("/proc/self/stat", O_RDONLY | O_CLOEXEC);
  return put_mark(marked_process, mark);
}

static bool descriptors_is_marked(Bytes path, int64_t mark) {
  int descriptor = open_to_read(path);
  if (descriptor < 0) return false;

  // This only asks what a lock would meet. Another program's lock on a wider range is no mark.
  struct flock range = {.l_type = F_WRLCK, .l_whence = SEEK_SET, .l_start = mark, .l_len = 1};
  bool is_marked = fcntl(descriptor, F_OFD_GETLK, &range) == 0 && range.l_type == F_RDLCK && range.l_len == 1;
  close(descriptor);
  return is_marked;
}
