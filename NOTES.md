# Notes

## Open questions about the spec
None.

## What must always hold
1. Every mapped byte is in exactly one category, even if that's "unknown".
2. A label from the kernel always beats a guess, whatever the patterns say.
3. Address space that's only reserved never counts as memory in use.
4. The reading is consistent: no region is part of two matches, and no other reading fits the shapes
   better, unless the thread count tipped a close call.
5. If the stacks don't agree with the thread count, I'm told. They do agree if calls of at most 10
   points can make them, up to the search's limit below.
6. If another reading is nearly as good, and gives a region another purpose, I'm shown it.
7. A damaged map or pattern file is refused, and never half used. For the cuts that leave a valid one,
   see below.
8. In a comparison, before plus change equals now, in every row and column, and the places' changes
   add up to the total change in use.
9. Reserving address space, swapping or a changed guess never alters the total in use.
10. Every address whose purpose changed within a run is counted once under "Same addresses, another
    purpose".
11. A map saved by `--save` gives the report that `--pid` would have given from that read.
12. A CSV reader gets seven fields from every line of `--csv`, whatever a purpose is called.
13. Those lines give the purposes, sources and numbers that the report's table gives for the same input
    and options.
14. If a process's regions kept moving as it was read, or drivers map 1,024 KiB or more that's shown as
    reserved, I'm warned.
15. For any saved map, no pattern or warning alters the total row or the kernel's rows.

## Other rules
- MAPPED is all of the address space, and RESERVED is what's neither resident nor swapped.
- The thread count is only evidence, because C libraries keep the stacks of finished threads, and Go
  keeps stacks in its heap. It settles close calls, and a count that still disagrees is reported.
- A map with no `[stack]` gets a report, a warning on standard error and exit code 0.
- A rival needs another purpose. A reading that differs only in how many stacks a region holds isn't
  shown, though the thread count does choose between them.
- An empty pattern file is accepted, and every unlabeled region is then unknown.
- A process whose main thread has exited is refused. The id of a running thread works in its place.
- Resident memory is the kernel's Rss plus hugetlb pages. A page that other processes share counts in
  full, and so does one in a region that has since been made inaccessible.
- If a region's Rss and Swap together exceed its size, the excess is taken off Swap. The kernel can
  count a page of privately mapped shared memory twice. The map is refused if Rss alone is over the
  size, or Swap is, unless it's a privately mapped file's and the two come to at most twice the size.
- A name that the program gave a region, such as `[anon:frames]`, is a kernel label, and gets its own
  row. Known names of thread stacks share a row, and count as stacks. Named shared memory stays in the
  row for shared memory.
- A guard counts toward the purpose of what it guards. Unmapped gaps count toward nothing.
- A guarded stack that locks have split is any that the built-in patterns know: one above its own guard
  or a reservation, or with its guard inside. Pieces above a guard are always one stack. `--regions`
  says "split by locks" for each piece, in place of a region's name.
- A match that scores 0 or less loses to "unknown", unless the thread count lifts it.
- A close call is a stretch of the map that can be read another way for at most 10 points. Stacks that
  change together may cost up to 10 each. If the count can't be met, the nearest reading is taken.
- The search for close calls keeps 250,000 partial readings, shared evenly among the regions whose
  stacks are in doubt, and at least 8 for each. With hundreds of such regions that may be too few. It
  then keeps the most promising, and could miss the count.
- Among equally doubtful stacks, the thread count changes those at the lowest addresses first.
- `--patterns` replaces all of the built-in patterns, even if the file has none. A pattern file that's
  cut short is only refused if what's left isn't valid.
- A running process isn't paused. It's read up to 10 times, until its regions don't overlap, their
  sizes agree, it doesn't call exec meanwhile, its thread count holds still, and a second look finds
  regions at just the same addresses. After an exec, it's given 0.1 s to load the new program.
- If the regions don't add up to the VmSize in the process's status, 60 more looks have to agree too,
  1 ms apart. A mismatch alone gives no warning, since kernels differ in what they count.
- If no read passes all of that, or the process exits first, the best whole read is used, with a warning
  for each doubt. That's one whose regions held still, then one whose count did, and then the latest.
  With no whole read, as when regions overlap in all ten, the process is refused, by rules 1 and 7.
- A saved map is refused if its regions overlap, or one lacks Rss or Swap. Of the other lines that are
  read (Size, VmFlags and the two for hugetlb), every region has to have the same ones. None of these
  may come twice in a region.
- Size has to agree with the addresses. A stack that grows down may have one page more, which is how
  Linux showed its guard page before 4.12.
- A map's last line has to end with a newline, or else with "kB".
- A map that's cut between two regions isn't refused. Nor is one that's cut between lines, after a Swap
  line, if no VmFlags line has come yet. If that loses the `[stack]` region, the report comes with a
  warning. A cut above that region, where there's usually just the kernel's own pages, goes unnoticed.

### Saving
- `--save` prints `Threads: COUNT` and then the map's bytes, both from the read that `--pid` accepted,
  with that read's warnings. It's refused without `--pid`, or with `--since` or `--regions`. A damaged
  `--patterns` file is still refused.
- A saved map's very first line may be `Threads:`, one or more spaces or tabs, and a count. It acts as
  `--threads` does, which overrides it. A count that `--threads` would refuse is damage, even if it's
  overridden. So is a `Threads:` line anywhere else, even after nothing but a blank line.

### CSV
- `--csv` prints a heading and then the table's rows in the report's order, with no total. Numbers are
  plain digits, nothing is padded, and lines end in a newline alone. Standard output has nothing else.
- To keep rules 5 and 6, a mismatch with the thread count and any close rivals go to standard error, in
  the report's words, after any warnings. The exit code is still 0.
- It's refused with `--save`, `--since`, `--regions` or `--print-patterns`. After any refusal, not even
  the heading is printed.
- A purpose is spelled as in the report: a control character, such as a tab or a carriage return,
  becomes U+FFFD, and invisible direction marks are left out. So a row is always one line.
- A purpose goes in double quotes, with its own doubled, if it has a comma or a double quote, or begins
  with a byte-order mark. Nothing is added to one that a spreadsheet could take for a formula.

### Comparing
- Each map is read as it would be alone. `--patterns` and `--margin` apply to both, and `--threads` and
  `--regions` only to the newer. If either is refused, there's no report on the other, and if both are
  bad, the refusal is OLD's. A refusal or a warning about OLD names it.
- A change is now minus before, with a sign unless it's 0.
- "Change by purpose" has a row for each purpose and source where any number changed, and always the
  total. It's sorted by IN USE and then MAPPED, greatest gain first, and then by purpose and source in
  byte order.
- An old and a new region that share an address are in one place, and so on along any chain. Touching
  isn't enough. A place's addresses run from the lowest of its regions' to the highest.
- The places whose memory in use changed are listed by the size of the change, up or down, and then by
  address. After ten, one row sums the rest, and its count has commas like any other number there.
- WAS and IS give the purpose of the place's region with most in use in that map, the lowest on a tie,
  even if that's nothing. `-` means that the map has no region there.
- "Same addresses, another purpose" ignores the source, so a guessed stack that gains a stack's label
  isn't in it. It's sorted largest first, and then by WAS and IS in byte order.
- Two maps are from different runs if both have a `[stack]`, and no `[stack]` region of one shares an
  address with one of the other. Addresses then aren't compared. There's no other check.
