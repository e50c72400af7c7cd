// A program whose heap is small, and whose address space is gigabytes. It prints an address in each
// thing that it makes, and what that thing is, and then waits for its input to close.
#include <pthread.h>
#include <semaphore.h>
#include <stdio.h>
#include <stdlib.h>
#include <string.h>
#include <sys/mman.h>
#include <sys/utsname.h>
#include <unistd.h>

enum { worker_count = 6, mib = 1 << 20 };

static sem_t started;

static void tell(void *address, const char *purpose) { printf("%p %s\n", address, purpose); }

static void *map(size_t size, int protection, int sharing) {
  return mmap(NULL, size, protection, sharing | MAP_ANONYMOUS, -1, 0);
}

// Linux marks stacks nh since 6.7, if it has transparent huge pages. A split stack isn't known without.
static int marks_stacks(void) {
  struct utsname system;
  int major, minor;
  uname(&system);
  sscanf(system.release, "%d.%d", &major, &minor);
  return major * 100 + minor >= 607 && access("/sys/kernel/mm/transparent_hugepage", F_OK) == 0;
}

static void *work(void *unused) {
  tell(&unused, "thread stacks");
  char *key = memset(malloc(1000), 1, 1000);
  tell(key, "allocator pools");

  // Some of the workers lock a key and a local variable, which splits their arenas and stacks.
  static int started_count;
  char locals[300000];
  tell(locals, "thread stacks");
  if (started_count++ % 3 == 0) {
    mlock(key, 32);
    if (marks_stacks()) mlock(locals, 32);
  }

  sem_post(&started);
  for (;;) pause();
}

int main(void) {
  sem_init(&started, 0, 0);
  tell(malloc(1000), "main heap");
  for (int i = 0; i < worker_count; i++) {
    pthread_t thread;
    pthread_attr_t attributes;
    pthread_attr_init(&attributes);
    pthread_attr_setstacksize(&attributes, i % 2 ? 8 * mib : 2 * mib);
    pthread_create(&thread, &attributes, work, NULL);
    sem_wait(&started);
  }

  // Shared pages are put around each of these, so that they can't merge with their neighbors.
  char *space = map(4096ul * mib, PROT_NONE, MAP_PRIVATE);
  int fence = MAP_SHARED | MAP_ANONYMOUS | MAP_FIXED;
  mprotect(space + mib, 40 * mib + 4096, PROT_READ | PROT_WRITE);
  mprotect(space + 50 * mib, mib, PROT_READ | PROT_EXEC);
  mmap(space, mib, PROT_READ, fence, -1, 0);
  mmap(space + 41 * mib + 4096, 9 * mib - 4096, PROT_READ, fence, -1, 0);
  mmap(space + 51 * mib, mib, PROT_READ, fence, -1, 0);
  tell(space, "shared memory");
  tell(memset(space + mib, 1, 40 * mib), "large buffers");
  tell(space + 50 * mib, "generated code");
  tell(space + 60 * mib, "bare reservations");

  puts("ready");
  fflush(stdout);
  getchar();
  return 0;
}
