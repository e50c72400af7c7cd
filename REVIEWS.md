# Reviews

## 2027-01-09, at e87d8fa

One small bug, in a guess. None was found in the totals, `--csv`, `--save` or `--since`.

### Bug: the top piece of a split main stack is called a large buffer, with no rival
Input: build this, run it as `./a.out $(seq 60000)`, and give its id to `anonmap --regions --pid`.

    #include <sys/mman.h>
    #include <unistd.h>
    int main(void) { char key[32]; mlock(key, 32); sleep(60); }

Right answer: all three pieces are "main stack". They touch and are all marked `gd`, and the built-in
pattern "split main stack" is there for just this case, a stack that's split by locking part of it.

What it did:

    7ffedea4b000-7ffedea4c000  rw-p    4    4  0  main stack     split main stack (piece), 60 points
    7ffedea4c000-7ffedea4d000  rw-p    4    4  0  main stack     [stack]
    7ffedea4d000-7ffedeb19000  rw-p  816  812  0  large buffers  large buffer (buffer), 25 points
    ...
    No other reading comes close.

With no arguments, the top piece is a page or so when there is one, and is "unknown". It holds little
but the arguments and the environment, so the amount stays small. The totals are right.

### For the owner to decide
Each was tried. README.md or NOTES.md allows for it, but it could hurt a user. The worst is first.
1. **Memory that moves during `--pid` is missed or counted twice, with no warning.** A process of about
   2,000 regions moved one full 256 MiB buffer by `mremap`, as `realloc` does, every 20 ms. Of 200
   reads, 18 lacked the buffer and 24 had it twice. `--since` showed up to +524,288 KiB in use, though
   the process never held more than 263,528. A program that seldom moves memory would seldom show it.
   Should it be read until two reads agree, or warned of?
2. **A map that has lost its beginning gets no warning,** if the cut is between regions. The tail of a
   Python map gave 11,164 KiB resident, where the whole had 556,720. Its `Threads:` line goes too, so
   there's no mismatch either. One that has lost its end gets a warning, but `--csv` still exits with 0,
   so a script that ignores standard error charts the low numbers.
3. **A guess can be wrong with no rival when a stack is unusual.** Stacks with no guard, a guard of 1M, a
   size of 2G or memory from `malloc` were all "large buffers". A hundred 1M buffers from `malloc` with
   `MADV_NOHUGEPAGE` were "thread stacks". The only sign is the MISMATCH, which needs a thread count. In
   a real map edited to look as it would before Linux 6.7, locked stacks that had merged with 12M
   buffers were lost too.
4. **`--since` compares different programs by address** if address randomization is off. A C program
   against `sleep` gave "thread stacks" that became "mapped files", with no warning.
5. **A pattern file that's empty, or cut between patterns, is used in silence.** Its first 100 lines
   made 546,732 KiB "unknown". A file whose lines end in a bare carriage return is one comment, and so
   counts as empty.
6. **`--save` doesn't keep the warning that the thread count was moving.** Read later, the file gave
   "MISMATCH: 7 stacks too many" with no such doubt.
7. **`--csv` leaves formulas as they are.** A pattern's purpose `=1+1` is printed bare. So is the label
   `[anon:a;=1+1;b]`, which the inspected program chooses, and which would become a formula in a
   spreadsheet that splits on semicolons.

### What else was tried
- Live Java (three collectors), Go, Node, Python and C processes, with locked memory, executable stacks,
  odd file names and an odd process name. Some were busy, or killed during the read, and one had lost
  its main thread.
- Links, pipes, a writer that waits two minutes, its own output as input, a map given twice, CRLF,
  byte-order marks, and full or closed outputs.
- About 41,000 generated cases of each of these: the CSV against the report, with awkward purposes and
  Python's reader; `--since` against sums worked out apart; the thread count against an exact search of
  the close calls; and garbled maps or pattern files, which never gave a panic.
- Five kinds of map with 65,530 regions, alone and compared: at most 0.6 s. The search's limit missed no
  count that was known to be reachable, with up to 2,000 regions of merged stacks.
- Swap and `[anon:...]` names were tried only in written maps, as the kernel used had neither.

## 2027-01-09, a second review, at f757489

This looked where the first didn't. It found two bugs, both in guesses, and akin to the one above: a
split region gets the wrong purpose, with no rival. Their totals are right.

### Bug 1: locking a few bytes turns a thread's malloc arena into a large buffer, with no rival
Input: build this without optimization, run it, and give its id to `anonmap --regions --pid`.

    #include <pthread.h>
    #include <stdlib.h>
    #include <sys/mman.h>
    #include <unistd.h>
    void *work(void *_) {
      for (int i = 0; i < 15000; i++) calloc(1, 4000);
      mlock(malloc(32), 32);
      sleep(60);
    }
    int main(void) { pthread_t t; pthread_create(&t, 0, work, 0); sleep(60); }

Right answer: "allocator pools", as it says without the `mlock`, or at least that as a rival. The three
pieces touch, are all marked `nr`, begin at a multiple of 64M and add up to just 64M, which is the
built-in patterns' own description of a glibc arena. The program has no large buffer.

What it did:

    7fd3c4000000-7fd3c7973000  rw-p  58,828  58,828  0  large buffers      large buffer (buffer), 25 points
    7fd3c7973000-7fd3c7974000  rw-p       4       4  0  unknown            no match
    7fd3c7974000-7fd3c8000000  ---p   6,704       0  0  bare reservations  reservation (space), 12 points
    ...
    No other reading comes close.

That's 98% of the memory in use, and the table has no row for pools. Even `--margin 100` doesn't offer
them for these regions. Locking a key or a buffer is ordinary, and it can affect up to 64M for each arena.

A thread's stack goes the same way. With 300K of locals, and then a locked one in a deeper call, the
piece above the lock (304 KiB resident, and part of the same 8M) was "large buffers", with no rival.

### Bug 2: the main stack below an inaccessible page is called a large buffer, with no rival
Input: the same way, with this.

    #include <string.h>
    #include <sys/mman.h>
    #include <unistd.h>
    void deep(void) { char a[4 << 20]; memset(a, 1, sizeof a); }
    int main(void) {
      char here;
      deep();
      mprotect((void *)((size_t)&here - 65536 & ~4095), 4096, PROT_NONE);
      sleep(60);
    }

Right answer: all three pieces are "main stack", as they are with `PROT_READ`. They touch and are all
marked `gd`, and the pattern "split main stack" says that it's for "locking or protecting part" of it.

What it did, where the wrong piece is below `[stack]`, and not above it as in the first review:

    7fff0a814000-7fff0ac04000  rw-p  4,032  4,032  0  large buffers  large buffer (buffer), 25 points
    7fff0ac04000-7fff0ac05000  ---p      4      4  0  unknown        no match
    7fff0ac05000-7fff0ac16000  rw-p     68     68  0  main stack     [stack]
    ...
    No other reading comes close.

### For the owner to decide
Each was tried. NOTES.md allows for it, but it could mislead a user. The worst is first.
1. **Memory that a driver maps can be called "only reserved".** A 64 MiB perf ring, with every page read,
   gave 0 resident and "65.3 MiB is only reserved", while the process's status had 63,476 kB of VmPin.
   The kernel leaves such pages out of Rss, but marks the region `pf io`. README.md says that RESERVED
   "has no page behind it", which is untrue here. A frame grabber's buffers could be mapped this way too.
   Should such regions get a warning?
2. **A page that one process maps twice counts twice.** A 256 MiB memfd mapped twice, as for a ring
   buffer, gave "513.2 MiB is in use". Java 17's ZGC heap gave 721,068 KiB, where its Pss was 315,594.
   That agrees with VmRSS, but NOTES.md only mentions pages that other processes share.
3. **Fenced buffers of a round size are "thread stacks", with no rival.** Four of 8M, half full and with
   a guard page on each side, in a process with one thread. The only sign is the MISMATCH, whose hint
   points to coroutines and finished threads.
4. **Some "mapped files" aren't files.** 256 MiB of private memory from `/dev/zero` went there, and so
   did the kernel's `/[aio]` ring.
5. **`--since` gives advice that can't be followed.** If the older map has no count, its report says "To
   check them, give --threads". With `--pid` that's refused. With two files, the count goes to the newer
   map and overrides its own, which gave a false MISMATCH, and the advice is still printed.
6. **The thread count includes io_uring's threads, which have no stack in the map.** One of them turned a
   fenced buffer of 5,000K into a stack, and "They agree". The right reading was shown as a rival.

### What else was tried
- Live Rust, threaded Perl, OpenMP, 32-bit Go, Node with workers and WebAssembly, and Java with a fixed
  heap, ZGC or Shenandoah. Also C that was static, or ran under AddressSanitizer (20 TiB mapped), Valgrind,
  `ulimit -s unlimited` or `setarch -L`, and 600 MiB of full arenas.
- Live stacks with their guards inside them, as glibc 2.42 makes. Ten of 8M were counted rightly. Ten of
  256K, or of mixed sizes, had the right purpose, but counted as one, with a MISMATCH.
- 12,000 generated pattern files and maps, with every kind of test, clue, gap and range, against a
  matcher written apart in Python. The matches, their points and the ties all agreed.
- Maps of 262,144 and 1,048,576 regions, as a raised limit allows. The larger took at most 3.9 s and
  1.1 GiB, and 6.4 s to compare. A process of 2,000 threads, four of them mapping and unmapping all the
  time, was read 100 times and never refused.
- Nonblocking pipes, a socket as input, a stop and a continue during output, one pipe as both maps, file
  names that aren't UTF-8, the tool's own process, and the largest `--margin` and `--threads`.
- Swap and hugetlb pages weren't tried live.
