// The smallest caller: an editor saves notes.txt through a temporary file.
#include <inttypes.h>
#include <stdio.h>
#include <stdlib.h>
#include <string.h>
#include "settler.h"

static settler_Bytes bytes(const char *text) { return (settler_Bytes){(const uint8_t *)text, strlen(text)}; }

static void notify(settler_Settler *settler, int64_t now, settler_Event event, const char *path, uint64_t cookie) {
  settler_Notification notification = {
    .event = event, .path = bytes(path), .kind = settler_Kind_file, .cookie = cookie,
  };
  if (settler_Settler_notify(settler, &notification, now).kind != settler_NothingOrProblem_ok) exit(1);
}

int main(void) {
  settler_Settings settings = {.quiet_ms = 500, .max_wait_ms = 10000};
  settler_Entry backed_up[] = {{.path = bytes("notes.txt"), .kind = settler_Kind_file, .stamp = 0}};
  settler_SettlerOrProblem made = settler_Settler_new(&settings, (settler_EntrySlice){backed_up, 1});
  if (made.kind != settler_SettlerOrProblem_ok) return 1;
  settler_Settler *settler = &made.ok;

  notify(settler, 0, settler_Event_created, ".tmp", 0);
  notify(settler, 1, settler_Event_modified, ".tmp", 0);
  notify(settler, 2, settler_Event_moved_from, ".tmp", 77);
  notify(settler, 2, settler_Event_moved_to, "notes.txt", 77);

  // A daemon would sleep until each of these times, or until a notification came.
  for (settler_IntOrNone next; (next = settler_Settler_next_poll(settler)).is_some;) {
    settler_InstructionListOrProblem polled = settler_Settler_poll(settler, next.value);
    if (polled.kind != settler_InstructionListOrProblem_ok) return 1;
    for (size_t i = 0; i < polled.ok.size; i++) {
      const settler_Instruction *instruction = &polled.ok.data[i];
      if (instruction->kind != settler_Instruction_update) return 1;  // mirror.c handles every kind.
      settler_U8List path = instruction->update.path;                 // It has no zero byte at its end.
      printf("%" PRId64 " ms: update %.*s\n", next.value, (int)path.size, (const char *)path.data);
    }
    settler_drop_InstructionList(&polled.ok);
  }

  settler_drop_Settler(settler);
}
