# Notes

## Open questions about the spec
- **Does "reserved" mean all of the address space, or the part with nothing behind it?** The report
  has both. MAPPED is all of it, and RESERVED is what's neither resident nor swapped.
- **Is the thread count a hard limit on the stacks?** It's taken as evidence only, because C
  libraries keep the stacks of finished threads, and Go keeps stacks in its heap. It settles close
  calls, and a count that still disagrees is reported.
- **Should a map with no `[stack]` be refused?** It's probably cut short: `cat` saves such a map if the
  process exits meanwhile. But it may be an excerpt, or from a program that unmapped its first stack,
  so it gets a report, a warning on standard error and exit code 0.
- **Is a reading a rival if it differs only in how many stacks a region holds?** It isn't shown now,
  as no amount changes. So 1,401,516 KiB of merged stacks is 171 of 8M, with "No other reading comes
  close", though 683 of 2M scores the same. The thread count does choose between them.
- **Should `--pid` read a process whose main thread has exited while others run?** It's refused now.
  The id of a running thread, from /proc/PID/task, works in its place. To do that by itself, the tool
  would need leave to list that folder.
- **Should a pattern file with no patterns be refused?** It's accepted now, and every unlabeled region
  is then unknown. To notice any other cut that leaves a valid file, the format would need an end mark.

## What must always hold
1. Every mapped byte is in exactly one category, even if that's "unknown".
2. A label from the kernel always beats a guess, whatever the patterns say.
3. Address space that's only reserved never counts as memory in use.
4. The reading is consistent: no region is part of two matches, and no other reading fits the shapes
   better, unless the thread count tipped a close call.
5. If the stacks don't agree with the thread count, I'm told. They do agree if calls of at most 10
   points can make them, up to the search's limit below.
6. If another reading is nearly as good, and gives a region another purpose, I'm shown it.
7. A damaged map or pattern file is refused, and never half used. For the cuts that leave a valid one,
   see below.

## Other rules
- Resident memory is the kernel's Rss plus hugetlb pages. A page that other processes share counts in
  full, and so does one in a region that has since been made inaccessible.
- If a region's Rss and Swap together exceed its size, the excess is taken off Swap. The kernel can
  count a page of privately mapped shared memory twice. The map is refused if Rss alone is over the
  size, or Swap is, unless it's a privately mapped file's and the two come to at most twice the size.
- A name that the program gave a region, such as `[anon:frames]`, is a kernel label, and gets its own
  row. Known names of thread stacks share a row, and count as stacks. Named shared memory stays in the
  row for shared memory.
- A guard counts toward the purpose of what it guards. Unmapped gaps count toward nothing.
- A match that scores 0 or less loses to "unknown", unless the thread count lifts it.
- A close call is a stretch of the map that can be read another way for at most 10 points. Stacks that
  change together may cost up to 10 each. If the count can't be met, the nearest reading is taken.
- The search for close calls keeps 250,000 partial readings, shared evenly among the regions whose
  stacks are in doubt, and at least 8 for each. With hundreds of such regions that may be too few. It
  then keeps the most promising, and could miss the count.
- Among equally doubtful stacks, the thread count changes those at the lowest addresses first.
- `--patterns` replaces all of the built-in patterns, even if the file has none. A pattern file that's
  cut short is only refused if what's left isn't valid.
- A running process isn't paused. It's read up to 10 times, until its regions don't overlap, their
  sizes agree, it doesn't call exec meanwhile and its thread count holds still. If only the count keeps
  moving, the report comes with a warning. After an exec, it's given 0.1 s to load the new program.
- A saved map is refused if its regions overlap, or one lacks Rss or Swap. Of the other lines that are
  read (Size, VmFlags and the two for hugetlb), every region has to have the same ones. None of these
  may come twice in a region.
- Size has to agree with the addresses. A stack that grows down may have one page more, which is how
  Linux showed its guard page before 4.12.
- A map's last line has to end with a newline, or else with "kB".
- A map that's cut between two regions isn't refused. Nor is one that's cut between lines, after a Swap
  line, if no VmFlags line has come yet. If that loses the `[stack]` region, the report comes with a
  warning. A cut above that region, where there's usually just the kernel's own pages, goes unnoticed.
