# Reviews

## 2027-01-09, at e87d8fa

One small bug, in a guess. None was found in the totals, `--csv`, `--save` or `--since`.

### Bug: the top piece of a split main stack is called a large buffer, with no rival
Input: build this, run it as `./a.out $(seq 60000)`, and give its id to `anonmap --regions --pid`.

    #include <sys/mman.h>
    #include <unistd.h>
    int main(void) { char key[32]; mlock(key, 32); sleep(60); }

Right answer: all three pieces are "main stack". They touch and are all marked `gd`, and the built-in
pattern "split main stack" is there for just this case, a stack that's split by locking part of it.

What it did:

    7ffedea4b000-7ffedea4c000  rw-p    4    4  0  main stack     split main stack (piece), 60 points
    7ffedea4c000-7ffedea4d000  rw-p    4    4  0  main stack     [stack]
    7ffedea4d000-7ffedeb19000  rw-p  816  812  0  large buffers  large buffer (buffer), 25 points
    ...
    No other reading comes close.

With no arguments, the top piece is a page or so when there is one, and is "unknown". It holds little
but the arguments and the environment, so the amount stays small. The totals are right.

### For the owner to decide
Each was tried. README.md or NOTES.md allows for it, but it could hurt a user. The worst is first.
1. **Memory that moves during `--pid` is missed or counted twice, with no warning.** A process of about
   2,000 regions moved one full 256 MiB buffer by `mremap`, as `realloc` does, every 20 ms. Of 200
   reads, 18 lacked the buffer and 24 had it twice. `--since` showed up to +524,288 KiB in use, though
   the process never held more than 263,528. A program that seldom moves memory would seldom show it.
   Should it be read until two reads agree, or warned of?
2. **A map that has lost its beginning gets no warning,** if the cut is between regions. The tail of a
   Python map gave 11,164 KiB resident, where the whole had 556,720. Its `Threads:` line goes too, so
   there's no mismatch either. One that has lost its end gets a warning, but `--csv` still exits with 0,
   so a script that ignores standard error charts the low numbers.
3. **A guess can be wrong with no rival when a stack is unusual.** Stacks with no guard, a guard of 1M, a
   size of 2G or memory from `malloc` were all "large buffers". A hundred 1M buffers from `malloc` with
   `MADV_NOHUGEPAGE` were "thread stacks". The only sign is the MISMATCH, which needs a thread count. In
   a real map edited to look as it would before Linux 6.7, locked stacks that had merged with 12M
   buffers were lost too.
4. **`--since` compares different programs by address** if address randomization is off. A C program
   against `sleep` gave "thread stacks" that became "mapped files", with no warning.
5. **A pattern file that's empty, or cut between patterns, is used in silence.** Its first 100 lines
   made 546,732 KiB "unknown". A file whose lines end in a bare carriage return is one comment, and so
   counts as empty.
6. **`--save` doesn't keep the warning that the thread count was moving.** Read later, the file gave
   "MISMATCH: 7 stacks too many" with no such doubt.
7. **`--csv` leaves formulas as they are.** A pattern's purpose `=1+1` is printed bare. So is the label
   `[anon:a;=1+1;b]`, which the inspected program chooses, and which would become a formula in a
   spreadsheet that splits on semicolons.

### What else was tried
- Live Java (three collectors), Go, Node, Python and C processes, with locked memory, executable stacks,
  odd file names and an odd process name. Some were busy, or killed during the read, and one had lost
  its main thread.
- Links, pipes, a writer that waits two minutes, its own output as input, a map given twice, CRLF,
  byte-order marks, and full or closed outputs.
- About 41,000 generated cases of each of these: the CSV against the report, with awkward purposes and
  Python's reader; `--since` against sums worked out apart; the thread count against an exact search of
  the close calls; and garbled maps or pattern files, which never gave a panic.
- Five kinds of map with 65,530 regions, alone and compared: at most 0.6 s. The search's limit missed no
  count that was known to be reachable, with up to 2,000 regions of merged stacks.
- Swap and `[anon:...]` names were tried only in written maps, as the kernel used had neither.
