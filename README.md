# anonmap

anonmap is a command for Linux that says what a process's memory is probably for. A program can report
a small heap and yet occupy gigabytes, mostly in regions that have no name. anonmap reads the process's
map, `/proc/PID/smaps`, and recognizes thread stacks, allocator pools, generated code and large buffers
by their shapes and their neighbors. It picks the best consistent reading, checks it against the thread
count, and shows how much memory each purpose reserves and how much it uses.

The purposes are guesses, from patterns that you can edit. It's proved that every mapped byte is counted
once, and that a label from the kernel beats a guess. That the guesses are good is only tested. The last
two sections say [where it can mislead](#where-it-can-mislead), and
[just what's proved](#whats-proved-and-whats-only-tested).

## A first report

In this folder, build the program and run it on the small map that comes with it:

    stet build -o tmp/anonmap
    export PATH="$PWD/tmp:$PATH"
    anonmap sample.map

It prints this report, in which amounts are in KiB:

    PURPOSE            SOURCE  REGIONS     MAPPED   RESERVED  RESIDENT  SWAPPED
    large buffers      guess         1    262,148     62,148   200,000        0
    allocator pools    guess         2     65,536     46,036    18,000    1,500
    generated code     guess         1      1,024        596       428        0
    mapped files       kernel        1        400         88       312        0
    main heap          kernel        1        284        184       100        0
    thread stacks      guess         4     16,392     16,336        56        0
    main stack         kernel        1        132        120        12        0
    unknown            -             1          8          4         4        0
    bare reservations  guess         1  2,097,152  2,097,152         0        0
    total (KiB)                     13  2,443,076  2,222,664   218,912    1,500

    Of 2.3 GiB mapped, 215.2 MiB is in use (resident or swapped), and 2.1 GiB is only reserved.

    Threads: 3. Stacks: 3 (1 labeled, 2 guessed). They agree.

    Close rivals, and how many points their shapes score behind:
    READ AS        COULD BE         REGIONS   MAPPED  RESERVED  RESIDENT  SWAPPED  BEHIND
    large buffers  allocator pools        1  262,148    62,148   200,000        0      10

- SOURCE says whether the kernel labeled the regions, or their purpose is a guess.
- MAPPED is all of the address space, and is RESERVED + RESIDENT + SWAPPED. RESERVED is where the kernel
  counts no page for this process. There usually is none, but a driver's pages aren't counted even when
  they're there.
- Each match of a pattern scores points, and the matches that score the most without overlapping are
  picked. If they have too many or too few stacks for the thread count, stacks lose or gain up to 10
  points to settle close calls. A count that still disagrees is reported as a mismatch.
- A rival is another purpose that a region has in a reading at most 10 points behind, or `--margin N`.
  A negative number means that the shapes favor the rival, and the thread count outweighed them. A
  region with two rivals is in two of these rows.

## Reading your own process

Give `--pid` the id of a running process. Here `$$` is your shell:

    anonmap --pid $$                  # the report
    anonmap --pid $$ --regions        # every region too, with the evidence for its purpose

A process whose main thread has exited is refused, so give `--pid` the id of a running thread, from
`/proc/PID/task`.

You can save a process's thread count and its map, and read them later or elsewhere:

    anonmap --pid $$ --save > saved
    anonmap saved

On a machine that doesn't have this tool, copy the map and note the thread count:

    cat /proc/$$/smaps > saved.smaps
    grep Threads /proc/$$/status
    anonmap saved.smaps --threads 1

A saved map's first line may be `Threads: COUNT`, which `--threads` overrides. If a process exits while
`cat` saves its map, the copy just ends early, so there's a warning for any map that lacks its main stack.

Warnings go to standard error. The program exits with 0 after a report, even one with a mismatch or a
warning, with 2 if it can't use its options or its input, and with 3 if output was lost.

A map of 65,530 regions, Linux's default limit, takes under a second, and so does comparing two.

## Hunting a leak

Save a map once the program has warmed up, let it work for a while, and compare:

    anonmap --pid 4596 --save > monday.map
    anonmap --pid 4596 --since monday.map   # or, with two saved maps: --since monday.map friday.map

That prints both reports, and then what changed, as now minus before. In this C program, a worker
thread never frees what it allocates, and another thread has started:

    Change by purpose:
    PURPOSE          SOURCE  REGIONS  MAPPED  RESERVED  RESIDENT  SWAPPED   IN USE
    allocator pools  guess         0       0   -19,688   +19,688        0  +19,688
    thread stacks    guess        +2  +8,196    +8,188        +8        0       +8
    total (KiB)                   +2  +8,196   -11,500   +19,696        0  +19,696

    Where memory in use changed:
    ADDRESSES                  WAS              IS               BEFORE     NOW   CHANGE
    7fc120000000-7fc124000000  allocator pools  allocator pools       4  19,692  +19,688
    7fc1241cf000-7fc1249cf000  -                thread stacks         0       8       +8

    No address changed its purpose.

- Start with the total IN USE, which is resident plus swapped. Reserving address space, swapping and a
  changed guess don't alter it. Here the new stack is all of the growth in MAPPED, but the pool is
  the leak.
- The second section says where, whatever was guessed. Old and new regions that share addresses are
  one place, so a region that grew, split or merged is still one row. WAS and IS are for the place's
  region with most in use. After ten places, one row sums the rest.
- If one purpose gained what another lost, look at the third section, "Same addresses, another
  purpose". It gives the KiB of addresses that both maps have and read differently: either the guess
  changed, or the program reused them.
- `--patterns` and `--margin` apply to both maps, and `--threads` and `--regions` only to the newer.

If both maps have a `[stack]` and those share no address, they're from different runs, and only
purposes are compared. **That's the only check.** Maps of different runs, or of different programs, are
compared by address if their stacks overlap, as they do after a fork or with address randomization
off, or if either lacks a `[stack]`.

## Charting in a spreadsheet

`--csv` prints the report's table of purposes as comma-separated values, with no total. This is a shell:

    $ anonmap --pid $$ --csv
    purpose,source,regions,mapped_kib,reserved_kib,resident_kib,swapped_kib
    mapped files,kernel,33,3948,776,3172,0
    large buffers,guess,1,516,0,516,0
    main heap,kernel,1,500,40,460,0
    static data,guess,2,96,28,68,0
    main stack,kernel,1,132,112,20,0
    unknown,-,2,20,4,16,0
    kernel objects,kernel,4,36,28,8,0

To chart a program over days, keep a file from each:

    anonmap --pid 4596 --csv > "$(date +%F).csv"

- It works with a file, standard input or `--pid`, and with any option but `--save`, `--since`,
  `--regions` and `--print-patterns`.
- Standard output has only these lines. Warnings, a mismatch with the thread count and close rivals go
  to standard error, and the exit code is still 0.
- A purpose that has a comma or a double quote is quoted, as in `"frames, 12"" wafer"`.
- A purpose can have a row for each source, as labeled and guessed thread stacks do.

## Your own patterns

    anonmap --print-patterns > my.patterns
    cat >> my.patterns <<'END'
    pattern camera frame
      purpose camera frames
      points 50
      region frame perms=rw-p multiple=12M
      +20 frame align=2M
    END
    anonmap --pid $$ --patterns my.patterns

The top of the printed file, [src/builtin.patterns](src/builtin.patterns), describes the format.

## Where it can mislead

A guess is still a guess. The kernel merges neighboring regions that are alike, and a merged region
gets one purpose. These cases need particular care:

- **Memory that moves.** A running process isn't paused, so a read is only trusted if a second look, at
  `/proc/PID/maps`, finds regions at just the same addresses. If they don't add up to the process's
  VmSize, 60 more looks have to agree. After ten tries, the report comes with a warning that memory may
  be missed or counted twice. Only addresses are compared, so pages can still come and go, and a move
  that's undone between two looks isn't seen. Very fast moves could still fool every look in the same
  way. `--save` warns as it saves, but the file doesn't keep the warning, and a map that `cat` saved had
  no second look. A process whose regions overlap in all ten reads is refused.
- **A driver's memory.** The map doesn't count the pages of a region marked `pf` or `io`, such as a
  frame grabber's ring. If RESERVED comes to 1,024 KiB or more in those regions, a warning gives the
  amount. The numbers don't change, and the map can't say how much of it is in use. There's no warning
  for less, for a driver that sets neither flag, or for a map without VmFlags.
- **Locked pages.** `mlock` splits a region. Touching `nr` pieces that would be a 64M arena but for
  their locks are all "allocator pools", and `nh` pieces that would be a guarded stack are one stack.
  REGIONS counts each piece. Of every two that meet, one has to be locked, and they need the same
  permissions and no label. So pieces are read one by one if `mprotect` or a name split them, or after
  a fork, which drops the locks. So are other kinds of pool, and stacks before Linux 6.7, which lack `nh`.
- **The main stack.** Only one piece of a split main stack has the label. Every unlabeled `gd` region
  that's joined to it through touching `gd` regions is "main stack" too, whatever its permissions, in a
  row of its own as a guess. A gap ends that, so a piece beyond an unmapped page may be read as a buffer.
- **Pools that look like a buffer.** The kernel can merge an allocator's chunks into one region of any
  size. So a large buffer of 16M or more, without guards around it, has "allocator pools" as a rival,
  even if it really is a buffer. A smaller one may be pools with no such rival, and a `--margin` below
  10 can hide it.
- **Unusual stacks.** A stack with no guard or a very large one may be read as a buffer, and so may a
  stack of over 1G. The only sign may be a mismatch with the thread count.
- **Buffers that look like a stack.** A buffer of a round size, such as 8M, that's fenced by a guard page
  on each side may be read as a thread's stack, with no rival. Here too, the only sign may be a mismatch.
- **Memory from `/dev/zero`.** Private memory that's mapped from `/dev/zero` has that path as its label,
  so it counts as "mapped files", though no file holds it.
- **Pages that are mapped twice.** A page that one process maps twice counts twice, as it does in the
  kernel's Rss. Some ring buffers do that, and so does Java's ZGC.

The rules for locked pages, pools and the main stack are in the built-in patterns, and all but the one
for pools need VmFlags. A pattern file that was printed before they were added doesn't have them.

## What's proved, and what's only tested

These rules are proved for any map and any patterns, unless the program crashes. They're about what it
works out. **That it prints those answers correctly is only tested.**

- **Reading the map.** An accepted map's regions are just those in its text, with the same addresses,
  permissions, labels, flags and amounts, and no two overlap. Swap is cut down if it wouldn't fit beside
  the region's resident memory.
- **Damage.** A refusal gives no report, and exit code 2. One mistake that's found in a pattern file
  refuses all of it. A map is refused if:
  - a region lacks Rss or Swap, or only some regions have Size, VmFlags or a hugetlb line
  - a region has one of those lines twice, or one of their amounts isn't a number of kB
  - a Size disagrees with its addresses by more than a stack's guard page
  - a `Threads:` line comes after the first line
  - the last line ends in neither a newline nor "kB"
- **Warnings.** A map with no `[stack]` gets a warning. So does one in which drivers map 1,024 KiB or
  more that's shown as reserved, with the right amount. So does a process's, unless its regions passed
  a comparison of addresses. That the comparison is right, and is with a second look, is only tested. So
  are the warnings' words, that each map of `--since` gets its own, and that there are no needless ones.
- **Totals.** Each region counts in exactly one row. A row's mapped, resident and swapped amounts are
  the sums of its regions', and the rows' mapped amounts add up to the whole map. What's reserved is the
  rest of what's mapped, and is never negative.
- **Labels.** A region that the kernel labels gets its purpose from that label, and no match includes it.
- **Matching.** Every run of unlabeled regions that fits a pattern is found, with the right points and
  stacks, and no other run is. That includes runs that locks have split, if the pattern allows for
  them, and telling which regions are joined to `[stack]`.
- **The reading.** The guesses all come from one reading: a set of matches that share no region. It has
  the highest score, or else it's nearer to the thread count than the top-scoring one that it replaced.
- **The thread check.** It counts the guessed stacks, and the labeled ones once for each label. It finds
  that they agree, or are too few or too many, just when that's so, and by the right number.
- **Rivals.** If a reading within the margin of the highest score gives a region another purpose, that's
  found as a rival. Each rival comes from a real reading, no farther behind the chosen one than it says.
- **Saving.** `--save` takes the thread count and the map from one read, and reading them back gives the
  same count and the same map.
- **Changes.** Before plus change equals now, for each row and the total, and a row is left out just
  when nothing in it changed. The total change in use depends only on resident plus swapped memory, and
  the places' changes add up to it.
- **Changed purposes.** When addresses are compared, each one whose purpose changed is counted once,
  under its old and new purposes.
- **CSV.** The text that's made for `--csv` is valid for Stet's CSV reader, with seven fields in each
  row, whatever a purpose is called.

The proofs take what a map and a pattern mean from [src/smaps_rules.stet](src/smaps_rules.stet) and
[src/pattern_rules.stet](src/pattern_rules.stet).

These things are only tested:

- **Printing.** The report, the changes and the CSV are read back and checked. That includes that the CSV
  has the report's rows in its order, one to a line, and that a mismatch and rivals go to standard error.
- **Other damage.** A good map is accepted. One is refused if an amount is too large for its region, if
  a region has lost its first line, or if its thread count is bad. Maps are also cut at each byte, and
  have each line lost or doubled.
- **Other input.** Tests cover reading a pattern file and finding its mistakes, telling which purpose a
  label means, and reading /proc, even while the process calls exec or moves memory.
- **Close calls.** The thread count changes only close calls, and is met when they can meet it. That, and
  the rivals' exact points and order, are compared with trying every reading of small maps.
- **The two maps of `--since`.** A damaged older map stops the comparison, each map gets its own report
  and thread count, and they're subtracted the right way round. Tests also cover which regions make a
  place, its purposes, the order of rows, and telling different runs apart.
- **Saved maps.** A saved map's report is the one that `--pid` would have given.
- **The built-in patterns.** They're tried on shapes from real programs, and on a live C program that
  knows the answers. That includes what they make of generated locks, large buffers and pieces of the
  main stack. Swapped memory, and the Size of an old kernel's stack, are tested only on maps that the
  tests wrote.

As it runs, the program checks that no region has more memory in use than its size, and that no sum
overflows.

No proof says that a map is a true picture of its process. A saved map that has lost whole regions is
accepted, with a warning only if `[stack]` was among them.
