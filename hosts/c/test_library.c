// Calls the built library from C: refusals, raw bytes, and trees and storms of a real size.
#include <stdarg.h>
#include <stdio.h>
#include <stdlib.h>
#include <string.h>
#include <time.h>
#include <unistd.h>
#include "settler.h"

#define EXPECT(condition) \
  ((condition) ? (void)0 : (fprintf(stderr, "%s:%d: failed: %s\n", __FILE__, __LINE__, #condition), exit(1)))

enum { DIRECTORIES = 1000, FILES_EACH = 1000, FILES = DIRECTORIES * FILES_EACH, MANY = 200000, DEPTH = 2000 };
enum { MAX_ENTRIES = 1 + DIRECTORIES + FILES };

// Each storm takes a few seconds at most. If its time grew with the square of its size, it would take hours.
enum { STORM_SECONDS = 60 };

static const settler_Settings settings = {.quiet_ms = 500, .max_wait_ms = 10000};
static settler_Settler settler;  // Each test has a new one, from `start` until it returns.
static int64_t now;
static clock_t step_start;

static settler_Bytes bytes(const char *text) { return (settler_Bytes){(const uint8_t *)text, strlen(text)}; }

// The result lasts until this has been called twice more.
static const char *path(const char *format, ...) {
  static char buffers[2][64];
  static int turn;
  va_list arguments;
  va_start(arguments, format);
  vsnprintf(buffers[turn ^= 1], sizeof buffers[0], format, arguments);
  va_end(arguments);
  return buffers[turn];
}

// The entries of the next listing or old tree.
static struct { settler_Entry entries[MAX_ENTRIES]; char paths[MAX_ENTRIES][24]; size_t size; } pending;

static void add_entry(const char *at, settler_Kind kind, uint64_t identity, uint64_t stamp) {
  EXPECT(pending.size < MAX_ENTRIES && strlen(at) < sizeof pending.paths[0]);
  settler_Bytes kept = bytes(strcpy(pending.paths[pending.size], at));
  pending.entries[pending.size++] = (settler_Entry){.path = kept, .kind = kind, .stamp = stamp, .identity = identity};
}

static settler_EntrySlice take_entries(void) {
  settler_EntrySlice entries = {pending.entries, pending.size};
  pending.size = 0;
  return entries;
}

static void start_step(void) {
  step_start = clock();
  alarm(STORM_SECONDS);
}

// Makes a settler whose old tree is the entries that have been added.
static void start(void) {
  settler_SettlerOrProblem made = settler_Settler_new(&settings, take_entries());
  EXPECT(made.kind == settler_SettlerOrProblem_ok);
  settler = made.ok;
  now = 0;
  start_step();
}

// Passes in the entries that have been added, as a listing of `top`.
static void list(const char *top) {
  EXPECT(settler_Settler_rescanned(&settler, bytes(top), take_entries(), now).kind == settler_NothingOrProblem_ok);
}

static settler_NothingOrProblem try_notify(settler_Event event, settler_Bytes at, settler_Kind kind) {
  settler_Notification notification = {.event = event, .path = at, .kind = kind, .cookie = 1};
  return settler_Settler_notify(&settler, &notification, now);
}

static void notify(settler_Event event, const char *at, settler_Kind kind) {
  EXPECT(try_notify(event, bytes(at), kind).kind == settler_NothingOrProblem_ok);
}

static void renamed(const char *from, const char *to, settler_Kind kind) {
  notify(settler_Event_moved_from, from, kind);
  notify(settler_Event_moved_to, to, kind);
}

typedef struct { long creates, updates, moves, deletes, rescans; } Counts;

static Counts poll_once(void) {
  long counts[5] = {0};
  settler_InstructionListOrProblem polled = settler_Settler_poll(&settler, now);
  EXPECT(polled.kind == settler_InstructionListOrProblem_ok);
  for (size_t i = 0; i < polled.ok.size; i++) counts[polled.ok.data[i].kind]++;
  settler_drop_InstructionList(&polled.ok);
  return (Counts){counts[settler_Instruction_create], counts[settler_Instruction_update],
                  counts[settler_Instruction_move], counts[settler_Instruction_delete],
                  counts[settler_Instruction_rescan]};
}

// Ends a step of a test. Checks what one quiet period brings, and prints the time that the step took.
static void expect_settled(const char *title, Counts expected) {
  now += settings.quiet_ms;
  Counts counts = poll_once(), nothing = {0}, later = poll_once();
  printf("%6.2f s  %s\n", (double)(clock() - step_start) / CLOCKS_PER_SEC, title);
  fflush(stdout);  // A failure below then comes after its title.
  EXPECT(memcmp(&counts, &expected, sizeof counts) == 0 && memcmp(&later, &nothing, sizeof later) == 0);
  EXPECT(!settler_Settler_next_poll(&settler).is_some);
  start_step();
}

static void test_refusals_and_raw_names(void) {
  start();
  settler_SettlerOrProblem made = settler_Settler_new(&(settler_Settings){2, 1}, (settler_EntrySlice){NULL, 0});
  EXPECT(made.kind == settler_SettlerOrProblem_failed && made.failed == settler_Problem_bad_settings);

  settler_Bytes bad_paths[] = {bytes("../a"), bytes("/a"), {NULL, 0}, {(const uint8_t *)"a\0b", 3}};
  for (int i = 0; i < 4; i++) {
    settler_NothingOrProblem result = try_notify(settler_Event_created, bad_paths[i], settler_Kind_file);
    EXPECT(result.kind == settler_NothingOrProblem_failed && result.failed == settler_Problem_bad_path);
  }

  settler_InstructionListOrProblem polled = settler_Settler_poll(&settler, INT64_MIN);
  EXPECT(polled.kind == settler_InstructionListOrProblem_failed && polled.failed == settler_Problem_bad_time);

  // The library keeps its own copy of a name, which needn't be UTF-8.
  char name[] = "\xff\n";
  notify(settler_Event_created, name, settler_Kind_file);
  name[0] = 'x';
  polled = settler_Settler_poll(&settler, now += settings.quiet_ms);
  EXPECT(polled.kind == settler_InstructionListOrProblem_ok && polled.ok.size == 1);
  EXPECT(polled.ok.data[0].create.path.size == 2 && memcmp(polled.ok.data[0].create.path.data, "\xff\n", 2) == 0);
  settler_drop_InstructionList(&polled.ok);

  notify(settler_Event_deleted, "\xff\n", settler_Kind_file);
  expect_settled("refusals and raw names", (Counts){.deletes = 1});
}

static void rescan_large_tree(void) {
  notify(settler_Event_lost, "", settler_Kind_directory);
  EXPECT(poll_once().rescans == 1);
  add_entry("top", settler_Kind_directory, 0, 0);
  for (int directory = 0; directory < DIRECTORIES; directory++) {
    add_entry(path("top/%d", directory), settler_Kind_directory, 0, 0);
    for (int file = 0; file < FILES_EACH; file++) add_entry(path("top/%d/%d.txt", directory, file), settler_Kind_file, 0, 0);
  }
  list("");
}

static void test_large_tree(void) {
  start();
  rescan_large_tree();
  expect_settled("a million new files in a listing", (Counts){.creates = 1 + DIRECTORIES + FILES});
  rescan_large_tree();
  expect_settled("a listing of a million files that haven't changed", (Counts){0});

  for (int i = 0; i < FILES; i++) notify(settler_Event_modified, path("top/7/%d.txt", i % 100), settler_Kind_file);
  expect_settled("a million writes to 100 files", (Counts){.updates = 100});

  for (int i = 0; i < MANY; i++) {
    const char *temporary = path("top/%d/.tmp", i % DIRECTORIES);
    notify(settler_Event_created, temporary, settler_Kind_file);
    renamed(temporary, path("top/%d/%d.txt", i % DIRECTORIES, i / DIRECTORIES), settler_Kind_file);
  }
  expect_settled("200,000 saves", (Counts){.updates = MANY});

  for (int i = 0; i < MANY; i++) renamed(i ? path("top%d", i) : "top", path("top%d", i + 1), settler_Kind_directory);
  expect_settled("200,000 renames of the whole tree", (Counts){.moves = 1});

  for (int i = 0; i < MANY; i++) {
    renamed(path("top%d/%d/%d.txt", MANY, i % DIRECTORIES, i / DIRECTORIES), path("%d", i), settler_Kind_file);
  }
  notify(settler_Event_deleted, path("top%d", MANY), settler_Kind_directory);
  expect_settled("200,000 files moved out of a deleted tree", (Counts){.moves = MANY, .deletes = 1});

  for (int i = MANY; i > 0; i--) renamed(path("%d", i - 1), path("%d", i), settler_Kind_file);
  renamed(path("%d", MANY), "0", settler_Kind_file);
  expect_settled("a cycle of 200,000 renames", (Counts){.moves = MANY + 1});
}

static void start_with_numbered_files(void) {
  for (int i = 0; i < MANY; i++) add_entry(path("%d", i), settler_Kind_file, 0, 0);
  start();
}

// Each step is small, so it mustn't cost more for all else that the picture has or is waiting for.
static void test_small_steps(void) {
  start_with_numbered_files();
  for (int i = 0; i < MANY; i++) {
    notify(settler_Event_created, path("new%d", i), settler_Kind_directory);
    notify(settler_Event_lost, path("new%d", i), settler_Kind_directory);
  }
  EXPECT(poll_once().rescans == MANY);
  for (int i = 0; i < MANY; i++) {
    add_entry(path("new%d", i), settler_Kind_directory, 0, 0);
    list(path("new%d", i));
  }
  expect_settled("200,000 small listings", (Counts){.creates = MANY});

  for (int i = 0; i < MANY; i++) {
    notify(settler_Event_deleted, path("new%d", i), settler_Kind_directory);
    EXPECT(poll_once().deletes == 0);
  }
  expect_settled("200,000 polls while changes wait", (Counts){.deletes = MANY});
}

static void test_taken_spare_names(void) {
  start_with_numbered_files();
  for (int i = 0; i < MANY; i++) notify(settler_Event_created, path(".settler-%d", i), settler_Kind_file);
  expect_settled("200,000 files with spare names", (Counts){.creates = MANY});

  for (int i = 0; i < MANY; i += 2) {
    renamed(path("%d", i), "swap", settler_Kind_file);
    renamed(path("%d", i + 1), path("%d", i), settler_Kind_file);
    renamed("swap", path("%d", i + 1), settler_Kind_file);
  }
  expect_settled("100,000 swaps beside 200,000 files with spare names", (Counts){.moves = 3 * MANY / 2});
}

// As deep as a Linux path can be.
static void test_deep_tree(void) {
  start_with_numbered_files();
  char deep[2 * DEPTH + 1] = "";
  for (int depth = 0; depth < DEPTH; depth++) {
    strcat(deep, depth ? "/d" : "d");
    notify(settler_Event_created, deep, settler_Kind_directory);
  }
  expect_settled("2,000 nested directories", (Counts){.creates = DEPTH});
}

typedef enum { DISTINCT, SHARED } Identities;

// Adds a directory of numbered files, whose identities start from 10. The first is named `first_name`.
static void add_directory(const char *name, uint64_t identity, int first_name, Identities files) {
  add_entry(name, settler_Kind_directory, identity, 7);
  for (int i = 0; i < MANY; i++) {
    add_entry(path("%s/%d", name, (first_name + i) % MANY), settler_Kind_file, files == SHARED ? 10 : 10 + i, 7);
  }
}

static void list_file(const char *name, uint64_t identity, uint64_t stamp) {
  add_entry(name, settler_Kind_file, identity, stamp);
  list(name);
}

static void test_listed_moves(void) {
  start();
  add_directory("a", 1, 0, DISTINCT);
  list("");
  expect_settled("200,000 new files with identities", (Counts){.creates = 1 + MANY});
  add_directory("b", 1, 0, DISTINCT);
  list("");
  expect_settled("a listing in which a directory of 200,000 files has moved", (Counts){.moves = 1});
  add_directory("b", 1, 1, DISTINCT);
  list("");
  expect_settled("a listing in which 200,000 files have moved in a cycle", (Counts){.moves = MANY + 1});
  add_directory("c", 2, 0, DISTINCT);
  list("");
  expect_settled("a listing in which 200,000 files are in a new directory", (Counts){.creates = 1, .moves = MANY, .deletes = 1});

  for (int i = 0; i < MANY; i++) list_file(path("%d", i), 10 + i, 7);
  for (int i = 0; i < MANY; i++) list(path("c/%d", i));
  expect_settled("200,000 moves in small listings, new ends first", (Counts){.moves = MANY});
  for (int i = 0; i < MANY; i++) list(path("%d", i));
  for (int i = 0; i < MANY; i++) list_file(path("c/%d", i), 10 + i, 7);
  expect_settled("200,000 moves in small listings, old ends first", (Counts){.moves = MANY});
}

static void test_one_identity(void) {
  add_directory("c", 2, 0, DISTINCT);
  start();
  add_directory("c", 2, 0, SHARED);
  list("");
  expect_settled("a listing in which 200,000 files have become links to one", (Counts){.updates = MANY - 1});
  add_directory("d", 2, 0, SHARED);
  list("");
  expect_settled("a listing in which a directory of 200,000 links has moved", (Counts){.moves = 1});
  for (int i = 0; i < MANY; i++) list_file(path("d/%d", i), 10, 8 + i);
  expect_settled("a small listing of each of 200,000 links, with a new stamp", (Counts){.updates = MANY});
  for (int i = 0; i < MANY; i++) notify(settler_Event_modified, path("d/%d", i), settler_Kind_file);
  expect_settled("a write to each of 200,000 links", (Counts){.updates = MANY});
  for (int i = 0; i < MANY; i++) list_file(path("%d", i), 10, 7);
  expect_settled("200,000 new links in small listings", (Counts){.creates = MANY, .updates = MANY});
  list("");
  expect_settled("a listing that lacks 400,000 links", (Counts){.deletes = 1 + MANY});
}

static void test_one_identity_with_many_stamps(void) {
  start();
  for (int i = 0; i < MANY; i++) add_entry(path("f%d", i), settler_Kind_file, 1, 7 + i);
  list("");
  expect_settled("200,000 new files with one identity and different stamps", (Counts){.creates = MANY});
  for (int i = 0; i < MANY; i++) add_entry(path("f%d", i), settler_Kind_file, 1, 1000007 + i);
  list("");
  expect_settled("a listing that gives 200,000 files with one identity different new stamps", (Counts){.updates = MANY});
  list("");
  expect_settled("a listing that lacks 200,000 files with one identity and different stamps", (Counts){.deletes = MANY});
}

static void poll_until_settled(void) {
  for (settler_IntOrNone next; (next = settler_Settler_next_poll(&settler)).is_some; poll_once()) {
    if (next.value > now) now = next.value;
  }
}

// Each listing draws how its files share identities and stamps, and whether it's of the whole tree or of one of two
// directories. What the earlier ones showed may be waiting or reported. None may take much longer than a plain one.
static void test_drawn_listings(void) {
  enum { SIZE = 30000, LISTINGS = 80, SLOWDOWN = 30 };
  start();
  const int counts[] = {1, 1, 2, 100, SIZE};
  clock_t plain = 0;
  srand(1);
  for (int turn = 0; turn < LISTINGS; turn++) {
    const char *directory = rand() % 2 ? "a" : "b", *top = rand() % 3 ? directory : "";
    int identities = turn ? counts[rand() % 5] : SIZE, stamps = counts[rand() % 5], first_name = rand() % 2 * SIZE / 2;
    uint64_t first_stamp = rand() % 3;
    add_entry(directory, settler_Kind_directory, rand() % 3, 7);
    for (int i = 0; i < SIZE; i++) {
      add_entry(path("%s/%d", directory, first_name + i), settler_Kind_file, 10 + i % identities, first_stamp + rand() % stamps);
    }

    clock_t before = clock();
    list(top);
    clock_t taken = clock() - before;
    if (turn == 0) plain = taken;
    EXPECT(taken < SLOWDOWN * plain);
    if (rand() % 2) poll_until_settled();
  }

  list("");
  poll_until_settled();
  expect_settled("80 listings of 30,000 files, with drawn identities and stamps", (Counts){0});
}

static void give_receipt(const char *name, uint64_t identity, uint64_t stamp) {
  settler_Entry receipt = {bytes(name), settler_Kind_file, stamp, identity};
  EXPECT(settler_Settler_copied(&settler, &receipt, now).kind == settler_NothingOrProblem_ok);
}

// Has a directory of new files copied, and leaves the next poll to the caller.
static void copy_new_directory(const char *name) {
  notify(settler_Event_created, name, settler_Kind_directory);
  for (int i = 0; i < MANY; i++) notify(settler_Event_created, path("%s/%d", name, i), settler_Kind_file);
  now += settings.quiet_ms;
  EXPECT(poll_once().creates == 1 + MANY);
}

static void test_receipts(void) {
  start();
  copy_new_directory("a");
  for (int i = 0; i < MANY; i++) give_receipt(path("a/%d", i), 10 + i, 7);
  expect_settled("200,000 new files with receipts", (Counts){0});
  add_directory("b", 1, 0, DISTINCT);
  list("");
  expect_settled("a listing in which 200,000 files with receipts have moved", (Counts){.creates = 1, .moves = MANY, .deletes = 1});

  copy_new_directory("links");
  for (int i = 0; i < MANY; i++) give_receipt(path("links/%d", i), 2, i);
  expect_settled("200,000 links, written between their receipts", (Counts){.updates = MANY - 1});
  for (int i = 0; i < MANY; i++) {
    notify(settler_Event_created, path("links/more%d", i), settler_Kind_file);
    now += settings.quiet_ms;
    EXPECT(poll_once().creates == 1);
    give_receipt(path("links/more%d", i), 2, MANY - 1);
  }
  expect_settled("200,000 new links, each with a receipt and a poll of its own", (Counts){0});
  list("");
  expect_settled("a listing that lacks 600,000 files with identities", (Counts){.deletes = 2});
}

int main(void) {
  void (*const tests[])(void) = {
    test_refusals_and_raw_names, test_large_tree, test_small_steps, test_taken_spare_names, test_deep_tree,
    test_listed_moves, test_one_identity, test_one_identity_with_many_stamps, test_drawn_listings, test_receipts,
  };
  for (size_t i = 0; i < sizeof tests / sizeof *tests; i++) {
    tests[i]();
    settler_drop_Settler(&settler);
  }
}
