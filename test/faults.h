// test/faults.sh puts this in front of src/deployment.c, to give it a disk that fails on request.
//
// In a folder named "readdir-N" or "fstatat-N", that function's Nth call fails with EIO, and the
// later ones work. Reading a link named "readlink" fails too.
#include <dirent.h>
#include <errno.h>
#include <limits.h>
#include <stdlib.h>
#include <string.h>
#include <sys/stat.h>
#include <unistd.h>

static _Thread_local int calls_until_readdir_fails, calls_until_fstatat_fails;

static int number_after(const char *prefix, const char *path) {
  const char *found = strstr(path, prefix);
  return found ? atoi(found + strlen(prefix)) : 0;
}

static DIR *faulty_opendir(const char *path) {
  char whole_path[PATH_MAX];
  if (!realpath(path, whole_path)) return NULL;
  calls_until_readdir_fails = number_after("/readdir-", whole_path);
  calls_until_fstatat_fails = number_after("/fstatat-", whole_path);
  return opendir(path);
}

static struct dirent *faulty_readdir(DIR *folder) {
  if (--calls_until_readdir_fails == 0) return errno = EIO, NULL;
  struct dirent *entry = readdir(folder);
  if (entry) entry->d_type = DT_UNKNOWN;  // Some file systems give no type.
  return entry;
}

static int faulty_fstatat(int folder, const char *name, struct stat *status, int flags) {
  if (--calls_until_fstatat_fails == 0) return errno = EIO, -1;
  errno = EINTR;  // A call that succeeds may leave anything there.
  return fstatat(folder, name, status, flags);
}

static ssize_t faulty_readlink(const char *path, char *buffer, size_t size) {
  if (strcmp(path, "readlink") == 0) return errno = EIO, -1;
  return readlink(path, buffer, size);
}

#define opendir faulty_opendir
#define readdir faulty_readdir
#define fstatat faulty_fstatat
#define readlink faulty_readlink
