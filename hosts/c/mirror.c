// A small backup daemon for Linux, which keeps a copy of a directory and prints each instruction.
// It has the watches, the clock and all file access, and the library decides what to do and when.
#define _GNU_SOURCE
#include <dirent.h>
#include <err.h>
#include <errno.h>
#include <fcntl.h>
#include <ftw.h>
#include <inttypes.h>
#include <limits.h>
#include <poll.h>
#include <signal.h>
#include <stdarg.h>
#include <stdio.h>
#include <stdlib.h>
#include <string.h>
#include <sys/inotify.h>
#include <sys/ioctl.h>
#include <sys/stat.h>
#include <time.h>
#include <unistd.h>
#include "settler.h"

// The source is the working directory, which follows a rename just as the watches do.
static const char *const source = ".";
static const char *backup;
static settler_Settler settler;

static int64_t now_ms(void) {
  struct timespec time;
  clock_gettime(CLOCK_MONOTONIC, &time);
  return time.tv_sec * INT64_C(1000) + time.tv_nsec / 1000000;
}

// An array that grows. It starts out as all zeros.
#define ARRAY(Item) struct { Item *items; size_t size, capacity; }
#define PUSH(array, item) \
  ((array).items = make_room((array).items, (array).size, &(array).capacity, sizeof *(array).items), \
   (array).items[(array).size++] = (item))

static void *make_room(void *items, size_t size, size_t *capacity, size_t item_size) {
  if (size < *capacity) return items;
  *capacity = 2 * *capacity + 1;
  if (!(items = reallocarray(items, *capacity, item_size))) errx(1, "out of memory");
  return items;
}

static char *format(const char *pattern, ...) {
  char *text;
  va_list arguments;
  va_start(arguments, pattern);
  if (vasprintf(&text, pattern, arguments) < 0) errx(1, "out of memory");
  va_end(arguments);
  return text;
}

static char *join(const char *directory, const char *name) {
  return format(*directory ? "%s/%s" : "%s%s", directory, name);
}

static char *string(settler_U8List path) { return format("%.*s", (int)path.size, path.size ? (char *)path.data : ""); }
static settler_Bytes bytes(const char *text) { return (settler_Bytes){(const uint8_t *)text, strlen(text)}; }

// Whether a call failed only because the path has changed. A notification of that is on its way.
static bool has_changed(void) { return errno == ENOENT || errno == ENOTDIR || errno == ELOOP; }

static void notify(settler_Event event, const char *path, bool is_directory, uint32_t cookie) {
  settler_Kind kind = is_directory ? settler_Kind_directory : settler_Kind_file;
  settler_Notification notification = {.event = event, .path = bytes(path), .kind = kind, .cookie = cookie};
  settler_NothingOrProblem result = settler_Settler_notify(&settler, &notification, now_ms());
  if (result.kind != settler_NothingOrProblem_ok) errx(1, "refused %s", path);
}

// ---- Stamps and identities ----

// Like lstat, or fstat if the path is empty, but with the time of birth.
static int describe(int directory, const char *path, struct statx *file) {
  return statx(directory, path, AT_SYMLINK_NOFOLLOW | AT_NO_AUTOMOUNT | AT_EMPTY_PATH, STATX_BASIC_STATS | STATX_BTIME, file);
}

static uint64_t nanoseconds(struct statx_timestamp time) { return time.tv_sec * UINT64_C(1000000000) + time.tv_nsec; }

static uint64_t hash(const uint64_t parts[static 4]) {
  uint64_t sum = 0;
  for (int i = 0; i < 4; i++) sum = (sum ^ parts[i] ^ sum >> 32) * UINT64_C(0x9e3779b97f4a7c15);
  return sum;
}

static uint64_t stamp(const struct statx *file) {
  bool is_file = !S_ISDIR(file->stx_mode);
  return hash((uint64_t[]){file->stx_ino, file->stx_mode, is_file ? file->stx_size : 0, is_file ? nanoseconds(file->stx_ctime) : 0});
}

// The time of birth tells a file from the next one to get its inode.
static uint64_t identity(const struct statx *file) {
  return hash((uint64_t[]){file->stx_dev_major, file->stx_dev_minor, file->stx_ino, nanoseconds(file->stx_btime)});
}

// ---- Watches ----

// A watch's path is NULL if it's unknown.
typedef struct { char *path; uint64_t identity; bool has_missed_events; } Watch;

static int inotify = -1;
static ARRAY(Watch) watches;  // By their descriptors.

// Between the halves of its rename, a directory is in transit and has no path. Its watches are then kept under one
// that's made from the cookie. That starts with a slash, so it can't be a path in the source.
static char *transit_path(uint32_t cookie) { return format("/%u", cookie); }
static bool is_in_transit(const Watch *watch) { return watch->path && watch->path[0] == '/'; }

// Gives a new path, or none, to each watch at or below `from`. Returns whether any has missed events.
static bool move_watches(const char *from, const char *to) {
  bool has_missed_events = false;
  size_t size = strlen(from);
  for (Watch *watch = watches.items; watch < watches.items + watches.size; watch++) {
    char *path = watch->path;
    if (!path || strncmp(path, from, size) != 0 || (size && path[size] && path[size] != '/')) continue;
    has_missed_events |= watch->has_missed_events;
    *watch = (Watch){to ? format("%s%s", to, path + size) : NULL, watch->identity, false};
    free(path);
  }
  return has_missed_events;
}

static void add_watch(const char *path, const char *on_disk, const struct statx *directory) {
  uint32_t events = IN_CREATE | IN_MODIFY | IN_ATTRIB | IN_DELETE | IN_MOVE;
  events |= IN_CLOSE_WRITE;  // It's the only sign of a write through a memory mapping.
  events |= IN_MOVE_SELF;    // It follows a directory's IN_MOVED_TO, so that the next one isn't dropped as a repeat.
  int descriptor = inotify_add_watch(inotify, on_disk, events | IN_ONLYDIR | IN_DONT_FOLLOW | IN_EXCL_UNLINK);
  if (descriptor < 0 && has_changed()) return;
  if (descriptor < 0) err(1, "can't watch %s", on_disk);
  while (watches.size <= (size_t)descriptor) PUSH(watches, (Watch){0});

  // If it has just moved here, its queued events will no longer be put down to its old path.
  Watch *watch = &watches.items[descriptor];
  if (watch->path && !is_in_transit(watch)) notify(settler_Event_lost, watch->path, true, 0);
  free(watch->path);
  *watch = (Watch){format("%s", path), identity(directory), false};
}

// Starts afresh, with no watches. The rescan adds them.
static void reset_watches(void) {
  if (inotify >= 0) close(inotify);
  if ((inotify = inotify_init1(IN_NONBLOCK)) < 0) err(1, "inotify");
  move_watches("", NULL);
  notify(settler_Event_lost, "", true, 0);
}

// ---- Notifications ----

// inotify drops an event that repeats the last one in its queue, whatever their cookies. So after `mv a c`, a file that's
// moved onto c from outside may leave no trace. The last half of each file's rename is therefore checked against the disk.
typedef struct { int watch; char *name; uint32_t cookie; int64_t deadline; } Check;  // It has no deadline until it first fails.

// The disk may only be ahead of the notifications, so a check that fails is repeated for this long.
enum { RECHECK_MS = 100 };

static ARRAY(Check) checks;

static void add_check(const struct inotify_event *event) {
  if (checks.size && checks.items[checks.size - 1].cookie == event->cookie) free(checks.items[--checks.size].name);
  Check check = {event->wd, format("%s", event->name), event->cookie, 0};
  PUSH(checks, check);
}

// Whether the library expects what a watched directory has under a name. It's false if that directory has moved.
static bool is_expected(const Watch *watch, const char *name, const char *path) {
  char *on_disk = join(source, watch->path);
  int directory = open(on_disk, O_PATH | O_NOFOLLOW);
  free(on_disk);
  if (directory < 0) return false;

  struct statx file;
  bool is_watched = describe(directory, "", &file) == 0 && identity(&file) == watch->identity;
  bool exists = describe(directory, name, &file) == 0;
  close(directory);
  settler_U64OrNone found = {exists, exists ? identity(&file) : 0};
  settler_BoolOrProblem result = settler_Settler_expects(&settler, bytes(path), found);
  if (result.kind != settler_BoolOrProblem_ok) errx(1, "refused %s", path);
  return is_watched && result.ok;
}

// Returns false if it has to be repeated.
static bool try_check(Check *check) {
  Watch *watch = &watches.items[check->watch];
  if (!watch->path) return true;  // It's gone, or will be listed.
  char *path = join(watch->path, check->name);
  bool is_over = !is_in_transit(watch) && is_expected(watch, check->name, path);
  if (!is_over && !check->deadline) check->deadline = now_ms() + RECHECK_MS;
  if (!is_over && now_ms() >= check->deadline) {
    if (is_in_transit(watch)) watch->has_missed_events = true;
    else notify(settler_Event_lost, path, false, 0);
    is_over = true;
  }
  free(path);
  return is_over;
}

static void check_renames(void) {
  size_t kept = 0;
  for (size_t i = 0; i < checks.size; i++) {
    if (try_check(&checks.items[i])) free(checks.items[i].name);
    else checks.items[kept++] = checks.items[i];
  }
  checks.size = kept;
}

static void pass_on(const struct inotify_event *event) {
  Watch *watch = &watches.items[event->wd];
  if (event->mask & IN_IGNORED) {
    free(watch->path);
    watch->path = NULL;
  }
  if (!event->len || !watch->path) return;  // What happens to a directory is also sent to its parent.
  if (is_in_transit(watch)) {
    watch->has_missed_events = true;
    return;
  }

  bool is_directory = event->mask & IN_ISDIR;
  char *path = join(watch->path, event->name), *in_transit = transit_path(event->cookie);
  if (event->mask & IN_MOVE && !is_directory) add_check(event);
  if (event->mask & IN_CREATE) {
    notify(settler_Event_created, path, is_directory, 0);
    if (is_directory) notify(settler_Event_lost, path, true, 0);  // It has had no watch so far.
  } else if (event->mask & IN_MOVED_FROM) {
    notify(settler_Event_moved_from, path, is_directory, event->cookie);
    if (is_directory) move_watches(path, in_transit);
  } else if (event->mask & IN_MOVED_TO) {
    notify(settler_Event_moved_to, path, is_directory, event->cookie);
    if (is_directory && move_watches(in_transit, path)) notify(settler_Event_lost, path, true, 0);
  } else {
    notify(event->mask & IN_DELETE ? settler_Event_deleted : settler_Event_modified, path, is_directory, 0);
  }
  free(path);
  free(in_transit);
}

// Passes on all that's queued now, but not what comes meanwhile, so a storm can't hold up the poll.
static void drain(void) {
  int size;
  if (ioctl(inotify, FIONREAD, &size) < 0) err(1, "inotify");
  if (size == 0) return;
  char *buffer = malloc(size);
  if (!buffer || (size = read(inotify, buffer, size)) < 0) err(1, "inotify");
  for (char *at = buffer; at < buffer + size;) {
    const struct inotify_event *event = (const void *)at;
    if (event->mask & IN_Q_OVERFLOW) {
      reset_watches();
      break;
    }
    pass_on(event);
    at += sizeof *event + event->len;
  }
  free(buffer);
}

// ---- Listings ----

typedef ARRAY(settler_Entry) Listing;

static settler_Entry entry(const char *path, const struct statx *file) {
  settler_Kind kind = S_ISDIR(file->stx_mode) ? settler_Kind_directory : settler_Kind_file;
  return (settler_Entry){.path = bytes(path), .kind = kind, .stamp = stamp(file), .identity = identity(file)};
}

// Each directory is watched before it's read, so that nothing falls between the two.
static void list(const char *path, Listing *listing) {
  char *on_disk = join(source, path);
  struct statx file;
  bool exists = describe(AT_FDCWD, on_disk, &file) == 0;
  if (!exists && (!*path || !has_changed())) err(1, "%s", on_disk);
  if (exists && *path) PUSH(*listing, entry(format("%s", path), &file));

  if (exists && S_ISDIR(file.stx_mode)) {
    add_watch(path, on_disk, &file);
    struct dirent **names = NULL;
    int count = scandir(on_disk, &names, NULL, alphasort);
    if (count < 0 && !has_changed()) err(1, "%s", on_disk);
    for (int i = 0; i < count; i++) {
      char *name = names[i]->d_name, *child = join(path, name);
      if (strcmp(name, ".") != 0 && strcmp(name, "..") != 0) list(child, listing);
      free(child);
      free(names[i]);
    }
    free(names);
  }
  free(on_disk);
}

static void rescan(const char *top) {
  Listing listing = {0};
  move_watches(top, NULL);
  list(top, &listing);

  // A path that changes its kind during the walk can be listed as both. The next poll asks again.
  settler_EntrySlice entries = {listing.items, listing.size};
  settler_NothingOrProblem result = settler_Settler_rescanned(&settler, bytes(top), entries, now_ms());
  if (result.kind != settler_NothingOrProblem_ok) notify(settler_Event_lost, top, true, 0);
  for (size_t i = 0; i < listing.size; i++) free((void *)listing.items[i].path.data);
  free(listing.items);
}

// ---- The backup ----

// A second write in one tick of the kernel's clock may keep the ctime, so the copy has to include it.
static void wait_out_tick(const struct statx *file) {
  struct timespec now, tick;
  clock_getres(CLOCK_REALTIME_COARSE, &tick);
  clock_gettime(CLOCK_REALTIME_COARSE, &now);
  if (now.tv_sec == file->stx_ctime.tv_sec && now.tv_nsec == file->stx_ctime.tv_nsec) nanosleep(&tick, NULL);
}

// Linux refuses a read lease on a file that's open for writing, as it is while it's mapped for that.
// Any other refusal leaves no way to tell.
static bool may_have_writer(int file) { return fcntl(file, F_SETLEASE, F_RDLCK) < 0 || fcntl(file, F_SETLEASE, F_UNLCK) < 0; }

// What a copy was made from.
typedef struct { struct statx file; bool may_change_unstamped; } Original;

// The daemon has to be able to write in it, whatever the original's mode.
static void copy_directory(const char *to, const struct statx *file) {
  if ((mkdir(to, 0700) < 0 && errno != EEXIST) || chmod(to, (file->stx_mode & 0777) | 0700) < 0) err(1, "%s", to);
}

static void copy_link(int input, const char *from, const char *to) {
  char target[PATH_MAX + 1];
  ssize_t size = readlinkat(input, "", target, PATH_MAX);
  if (size < 0) err(1, "%s", from);
  target[size] = 0;
  if (symlink(target, to) < 0) err(1, "%s", to);
}

static int create_file(const char *to, const struct statx *file) {
  int output = open(to, O_WRONLY | O_CREAT | O_EXCL, 0600);
  if (output < 0 || fchmod(output, file->stx_mode & 0777) < 0) err(1, "%s", to);
  return output;
}

static void copy_file(int input, const char *from, const char *to, Original *original) {
  int output = create_file(to, &original->file);
  wait_out_tick(&original->file);
  original->may_change_unstamped = may_have_writer(input);  // A writer that comes later changes the ctime.

  static char buffer[1 << 16];
  ssize_t size;
  while ((size = read(input, buffer, sizeof buffer)) > 0) {
    if (write(output, buffer, size) != size) err(1, "%s", to);
  }
  if (size < 0) err(1, "%s", from);
  if (close(output) < 0) err(1, "%s", to);
}

static void leave_stand_in(const char *to, const struct statx *file) {
  if (close(create_file(to, file)) < 0) err(1, "%s", to);
}

// Opens the regular file or the symbolic link that `file` describes, and describes it afresh from the descriptor.
// Returns -1 if it's anything else, or its path has changed so that it's gone or of another type.
static int open_original(const char *from, struct statx *file) {
  int type = file->stx_mode & S_IFMT;
  if (type != S_IFREG && type != S_IFLNK) return -1;
  int input = open(from, (type == S_IFLNK ? O_PATH : O_RDONLY) | O_NOFOLLOW | O_NONBLOCK);
  if (input < 0 && has_changed()) return -1;
  if (input < 0 || describe(input, "", file) < 0) err(1, "%s", from);
  if ((file->stx_mode & S_IFMT) == type) return input;
  close(input);
  return -1;
}

// If the source has changed, this leaves an empty stand-in, so that later instructions still apply.
// So does anything that's not a directory, a regular file or a symbolic link. Otherwise it returns
// true, and `original` describes what was copied, even if its path has gone to another meanwhile.
static bool copy(const char *from, const char *to, settler_Kind kind, Original *original) {
  *original = (Original){0};
  struct statx *file = &original->file;
  if (describe(AT_FDCWD, from, file) < 0 && !has_changed()) err(1, "%s", from);
  if (kind == settler_Kind_directory) {
    copy_directory(to, file);
    return S_ISDIR(file->stx_mode);
  }

  int input = open_original(from, file);
  if (unlink(to) < 0 && errno != ENOENT) err(1, "%s", to);
  if (input < 0) {
    leave_stand_in(to, file);
    return false;
  }

  if (S_ISLNK(file->stx_mode)) copy_link(input, from, to);
  else copy_file(input, from, to, original);
  close(input);
  return true;
}

// A write through a mapping may change no stamp, and its close may go unnotified. So a file with a writer
// gets a stamp that no listing will show. Its links get the same, or they'd be copied in turn for ever.
static void give_receipt(const char *path, const Original *original) {
  settler_Entry receipt = entry(path, &original->file);
  if (original->may_change_unstamped) receipt.stamp = ~receipt.stamp;
  settler_NothingOrProblem result = settler_Settler_copied(&settler, &receipt, now_ms());
  if (result.kind != settler_NothingOrProblem_ok) errx(1, "refused %s", path);
}

// ---- Instructions ----

static void apply_copy(const char *verb, const settler_Item *item) {
  char *path = string(item->path), *in_source = join(source, path), *in_backup = join(backup, path);
  Original original;
  if (copy(in_source, in_backup, item->kind, &original)) give_receipt(path, &original);
  printf("%s %s\n", verb, path);
  free(path), free(in_source), free(in_backup);
}

static void apply_move(const settler_Move *move) {
  char *from = string(move->from), *from_in_backup = join(backup, from);
  char *to = string(move->to), *to_in_backup = join(backup, to);
  if (rename(from_in_backup, to_in_backup) < 0) err(1, "can't move %s", from);
  printf("move %s %s\n", from, to);
  free(from), free(from_in_backup), free(to), free(to_in_backup);
}

static int remove_entry(const char *path, const struct stat *file, int type, struct FTW *position) {
  (void)file, (void)type, (void)position;
  return remove(path);
}

static void apply_delete(const settler_Item *item) {
  char *path = string(item->path), *in_backup = join(backup, path);
  if (nftw(in_backup, remove_entry, 16, FTW_DEPTH | FTW_PHYS) < 0) err(1, "can't delete %s", path);
  printf("delete %s\n", path);
  free(path), free(in_backup);
}

static void apply_rescan(settler_U8List top) {
  char *path = string(top);
  rescan(path);
  printf("rescan %s\n", *path ? path : ".");
  free(path);
}

static void apply(const settler_Instruction *instruction) {
  switch (instruction->kind) {
    case settler_Instruction_create: apply_copy("create", &instruction->create); break;
    case settler_Instruction_update: apply_copy("update", &instruction->update); break;
    case settler_Instruction_move: apply_move(&instruction->move); break;
    case settler_Instruction_delete: apply_delete(&instruction->delete_); break;
    case settler_Instruction_rescan: apply_rescan(instruction->rescan); break;
  }
}

int main(int count, char **arguments) {
  settler_Settings settings = {.quiet_ms = 500, .max_wait_ms = 10000};
  char extra;
  if (count == 5 && sscanf(arguments[3], "%" SCNd64 "%c", &settings.quiet_ms, &extra) == 1 &&
      sscanf(arguments[4], "%" SCNd64 "%c", &settings.max_wait_ms, &extra) == 1) count = 3;
  if (count != 3) errx(2, "usage: mirror SOURCE NEW_BACKUP [QUIET_MS MAX_WAIT_MS]");

  settler_SettlerOrProblem made = settler_Settler_new(&settings, (settler_EntrySlice){NULL, 0});
  if (made.kind != settler_SettlerOrProblem_ok) errx(2, "the quiet period has to be from 0 to the maximum wait");
  settler = made.ok;

  char *top = realpath(arguments[1], NULL);
  if (!top) err(1, "%s", arguments[1]);
  if (mkdir(arguments[2], 0700) < 0 || !(backup = realpath(arguments[2], NULL))) err(1, "%s", arguments[2]);
  size_t size = strlen(top);
  if (size == 1 || (strncmp(backup, top, size) == 0 && backup[size] == '/')) {
    rmdir(backup);
    errx(2, "the backup can't be inside the source");
  }
  if (chdir(top) < 0) err(1, "%s", top);
  free(top);
  signal(SIGIO, SIG_IGN);  // It's sent if a writer opens a file during its lease.
  reset_watches();

  for (;;) {
    drain();
    check_renames();
    settler_InstructionListOrProblem polled = settler_Settler_poll(&settler, now_ms());
    if (polled.kind != settler_InstructionListOrProblem_ok) errx(1, "the clock went back");
    for (size_t i = 0; i < polled.ok.size; i++) apply(&polled.ok.data[i]);
    settler_drop_InstructionList(&polled.ok);
    fflush(stdout);

    settler_IntOrNone next = settler_Settler_next_poll(&settler);
    if (checks.size && (!next.is_some || checks.items[0].deadline < next.value)) {
      next = (settler_IntOrNone){true, checks.items[0].deadline};
    }
    int64_t wait = next.is_some ? next.value - now_ms() : 0;
    int timeout = !next.is_some ? -1 : wait < 0 ? 0 : wait < INT_MAX ? wait : INT_MAX;
    poll(&(struct pollfd){.fd = inotify, .events = POLLIN}, 1, timeout);
  }
}
