// Has a full buffer of 64 MiB, and 20,000 small regions. For each number on its input, it waits that
// many microseconds, moves the buffer to the other side of those regions, and says so. Given an
// argument, it does that over and over, with that many microseconds between the moves.
#define _GNU_SOURCE
#include <stdio.h>
#include <stdlib.h>
#include <string.h>
#include <sys/mman.h>
#include <unistd.h>

enum { region_count = 20000, size = 64 << 20 };

int main(int argc, char **argv) {
  size_t page = getpagesize(), between = (region_count + 1) * page;
  char *here = mmap(NULL, 2 * size + between, PROT_NONE, MAP_PRIVATE | MAP_ANONYMOUS, -1, 0);
  char *there = here + size + between;
  for (int i = 1; i < region_count; i += 2) mprotect(here + size + i * page, page, PROT_READ);
  munmap(there, size);
  mprotect(here, size, PROT_READ | PROT_WRITE);
  memset(here, 1, size);

  setvbuf(stdin, NULL, _IONBF, 0);
  setvbuf(stdout, NULL, _IONBF, 0);
  puts("ready");
  alarm(120);
  for (int delay = argc > 1 ? atoi(argv[1]) : 0; argc > 1 || scanf("%d", &delay) == 1;) {
    usleep(delay);
    char *left = here;
    here = mremap(here, size, size, MREMAP_MAYMOVE | MREMAP_FIXED, there);
    there = left;
    if (argc == 1) puts("moved");
  }

  return 0;
}
