// The C side of deployment.stet. It reports what the C library says, and leaves the rest to Stet.
#include <dirent.h>
#include <errno.h>
#include <fcntl.h>
#include <limits.h>
#include <string.h>
#include <sys/stat.h>
#include <sys/syscall.h>
#include <unistd.h>
#include "stet.h"

// A granted path arrives as text, in which a byte b that isn't UTF-8 is the character U+10FE00 + b.
// Writes the real bytes, which are never more than the text's, and returns their end.
static char *put_real_name(char *end, Text name) {
  const uint8_t *text = (const uint8_t *)name.data;
  for (size_t at = 0; at < name.size;) {
    bool is_escape = name.size - at >= 4 && text[at] == 0xf4 && text[at + 1] == 0x8f &&
                     (text[at + 2] == 0xba || text[at + 2] == 0xbb);
    *end++ = is_escape ? (text[at + 2] & 0x03) << 6 | (text[at + 3] & 0x3f) : text[at];
    at += is_escape ? 4 : 1;
  }
  return end;
}

// Returns the path as a C string, or NULL if a zero byte would make it name something else.
static const char *c_path(Bytes path) {
  if (path.size == 0) return ".";
  if (memchr(path.data, 0, path.size)) return NULL;
  return memcpy(stet_allocate(path.size + 1), path.data, path.size);
}

static StetOutcome fail_with_errno(int error) { return stet_fail("%s", strerror(error)); }

// A Release is the working folder's DIR.
//
// `list`, `read_link` and `identify` take one and never use it, since their paths start from the
// working folder. They still need it. If this process dies, the next one starts in another folder,
// and it's passing the lost Release that ends the run before they can answer about that one.
static void deployment_free_Release(Release *release) { closedir((DIR *)release); }

// The sandbox refuses the working folder with the same error as its permissions, or those of one
// above it, would. But it has no say in `access`. ENOENT means that the folder has just moved.
static bool only_sandbox_refuses(void) {
  char path[PATH_MAX];
  return (getcwd(path, sizeof path) && access(path, R_OK) == 0) || errno == ENOENT;
}

static StetOutcome deployment_enter(Text folder, StetOutcome ok(Release *result)) {
  char *location = stet_allocate(folder.size + 1);
  char *end = put_real_name(location, folder);
  if (strlen(location) != (size_t)(end - location)) return fail_with_errno(EINVAL);
  if (chdir(location) != 0) return fail_with_errno(errno);
  DIR *opened = opendir(".");
  if (opened) return ok((Release *)opened);
  int error = errno;
  if (error == EACCES && only_sandbox_refuses()) return fail_with_NotGranted((NotGranted){});
  return fail_with_errno(error);
}

static FileType file_type_of(mode_t mode) {
  return S_ISDIR(mode) ? FileType_folder : S_ISLNK(mode) ? FileType_link : FileType_other;
}

// Returns 0, or else the errno that kept the listing from being complete.
static int read_entries(DIR *folder, ListedList *entries) {
  for (;;) {
    errno = 0;
    struct dirent *entry = readdir(folder);
    if (!entry) return errno;
    const char *name = entry->d_name;
    if (strcmp(name, "..") == 0) continue;

    // Some file systems give no d_type. Asking about "." too finds a folder that can be read but
    // not entered, even an empty one.
    struct stat status;
    if (fstatat(dirfd(folder), name, &status, AT_SYMLINK_NOFOLLOW) != 0) return errno;
    if (strcmp(name, ".") == 0) continue;
    stet_push(entries, (Listed){stet_bytes(name, strlen(name)), file_type_of(status.st_mode)});
  }
}

static StetOutcome deployment_list(Release *release, Bytes path,
                                   StetOutcome ok(ListedList result)) {
  const char *location = c_path(path);
  if (!location) return fail_with_errno(EINVAL);
  DIR *folder = opendir(location);
  if (!folder) return fail_with_errno(errno);

  ListedList entries = {0};
  int error = read_entries(folder, &entries);
  closedir(folder);
  return error ? fail_with_errno(error) : ok(entries);
}

static StetOutcome deployment_read_link(Release *release, Bytes path, int64_t buffer_size,
                                        StetOutcome ok(Bytes result)) {
  const char *location = c_path(path);
  if (!location) return fail_with_errno(EINVAL);
  uint8_t *buffer = stet_allocate(buffer_size);
  ssize_t size = readlink(location, (char *)buffer, buffer_size);
  return size < 0 ? fail_with_errno(errno) : ok((Bytes){buffer, size});
}

static StetOutcome deployment_identify(Release *release, Bytes path,
                                       StetOutcome ok(FileId result)) {
  const char *location = c_path(path);
  if (!location) return fail_with_errno(EINVAL);
  struct stat status;
  if (stat(location, &status) != 0) return fail_with_errno(errno);
  return ok((FileId){status.st_dev, status.st_ino});
}

// The kernel won't list a deleted folder, though readdir hides that error. A link count of 0 would
// be simpler, but not every file system keeps one for a folder.
static StetOutcome deployment_is_deleted(Release *release, StetOutcome ok(bool result)) {
  struct dirent entry;
  if (syscall(SYS_getdents64, dirfd((DIR *)release), &entry, sizeof entry) >= 0) return ok(false);
  return errno == ENOENT ? ok(true) : fail_with_errno(errno);
}
