// Maps 10,000 separate pieces of code, says so, and after argv[1] microseconds replaces itself with
// a program that has none. That one waits for its input to close.
#include <stdio.h>
#include <stdlib.h>
#include <sys/mman.h>
#include <unistd.h>

enum { piece_count = 10000 };

int main(int argc, char **argv) {
  if (argc == 1) return getchar() != EOF;

  size_t page = getpagesize();
  char *space = mmap(NULL, 2 * piece_count * page, PROT_NONE, MAP_PRIVATE | MAP_ANONYMOUS, -1, 0);
  for (int i = 0; i < piece_count; i++) mprotect(space + 2 * i * page, page, PROT_READ | PROT_EXEC);

  puts("ready");
  fflush(stdout);
  usleep(atoi(argv[1]));
  return execl(argv[0], argv[0], (char *)NULL);
}
