# anonmap

Says what a Linux process's unlabeled memory is probably for: thread stacks, allocator pools,
generated code, large buffers and so on. It matches runs of regions in `/proc/PID/smaps` against
patterns that you can edit, picks the best consistent reading, and checks it against the thread count.

Build it with `stet build -o tmp/anonmap`, and put that file on your PATH. Here `$$` is your shell:

    anonmap --pid $$                  # a running process
    anonmap --pid $$ --regions        # every region too, with the evidence for its purpose

    cat /proc/$$/smaps > saved.smaps  # a map from another time or machine
    grep Threads /proc/$$/status
    anonmap saved.smaps --threads 1

It exits with 0 after a report, even one with a mismatch, with 2 if it can't use its options or its
input, and with 3 if output was lost.

## Reading the report

This is an idle Java program, with some rows left out. Amounts are in KiB.

    PURPOSE            SOURCE  REGIONS     MAPPED   RESERVED  RESIDENT  SWAPPED
    mapped files       kernel       78    165,104    133,208    31,896        0
    allocator pools    guess        60  2,841,416  2,837,524     3,892        0
    thread stacks      guess        36     18,460     17,956       504        0
    generated code     guess         6    245,760    245,332       428        0
    large buffers      guess         3     37,504     37,224       280        0
    main heap          kernel        1        284        184       100        0
    unknown            -             6        164         88        76        0
    total (KiB)                    205  3,315,244  3,277,144    38,100        0

    Of 3.2 GiB mapped, 37.2 MiB is in use (resident or swapped), and 3.1 GiB is only reserved.

    Threads: 19. Stacks: 19 (1 labeled, 18 guessed). They agree.

    Close rivals, and how many points their shapes score behind:
    READ AS          COULD BE           REGIONS  MAPPED  RESERVED  RESIDENT  SWAPPED  BEHIND
    allocator pools  large buffers            6  18,540    16,980     1,560        0  3 to 8
    large buffers    allocator pools          1  32,768    32,768         0        0       2

- MAPPED is RESERVED + RESIDENT + SWAPPED. RESERVED has no page behind it in this process.
- Each match scores points, and the matches that score the most without overlapping are picked. If
  they have too many or too few stacks, stacks lose or gain up to 10 points to settle close calls.
- A rival is another purpose that a region has in a reading at most 10 points behind, or `--margin N`.
  A negative number means that the shapes favor the rival, and the thread count outweighed them. A
  region with two rivals is in two of these rows.

## Your own patterns

    anonmap --print-patterns > my.patterns
    cat >> my.patterns <<'END'
    pattern camera frame
      purpose camera frames
      points 50
      region frame perms=rw-p multiple=12M
      +20 frame align=2M
    END
    anonmap --pid $$ --patterns my.patterns

The top of the printed file, [src/builtin.patterns](src/builtin.patterns), describes the format.

## What's proved, and what's only tested

Proved, for any map and any patterns:
- The regions that were read don't overlap, and each is in exactly one category. A category's mapped,
  resident and swapped amounts are the sums of its regions', and the categories' mapped amounts add
  up to the whole map.
- A labeled region's category comes from its label, whatever is guessed, and no match includes one.
- A category's reserved amount is what's left of its mapped amount after the resident and swapped
  pages, and is never negative.
- The chosen matches share no region. No other set of the matches that were found scores more than
  the reading by shape, which is replaced only by one that's nearer to the thread count.
- "They agree" is the verdict just when the labeled stacks and the chosen ones add up to the thread
  count. Counting the labeled ones is only tested.

Only tested:
- Reading the numbers from the map, reading patterns and /proc, and printing the report.
- Which runs a pattern fits, what they score, and giving each region its match's purpose.
- The rivals, and the limit on what the thread count can change. Both are compared with trying every
  reading of small maps.
- The built-in patterns, on shapes from real programs and on a live C program that knows the answers.
  Swapped memory is tested only on maps that the tests wrote.

A guess is still a guess. The kernel merges neighboring regions that are alike, and a merged region
gets one purpose. A map of 65,530 regions, Linux's default limit, takes under a second.
