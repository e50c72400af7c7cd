# Notes

## Open questions about the spec
None.

## What must always hold
1. Every mapped byte is in exactly one category, even if that's "unknown", and a label from the kernel
   always beats a guess. So for any saved map, no pattern or warning alters the total row or the
   kernel's rows.
2. Address space that's only reserved never counts as memory in use. Reserving, swapping or a changed
   guess never alters the total in use.
3. The reading is consistent: no region is part of two matches, and no other reading fits the shapes
   better, unless the thread count tipped a close call.
4. If the stacks don't agree with the thread count, I'm told. They do agree if calls of at most 10
   points can make them, up to the search's limit below.
5. If another reading is nearly as good, and gives a region another purpose, I'm shown it.
6. A damaged map or pattern file is refused, and never half used. For the cuts that leave a valid one,
   see below.
7. A comparison adds up. Before plus change equals now, in every row and column, and the places' changes
   add up to the total change in use. Every address whose purpose changed within a run is counted once
   under "Same addresses, another purpose".
8. A map saved by `--save` gives the report that `--pid` would have given from that read.
9. A CSV reader gets seven fields from every line of `--csv`, whatever a purpose is called. They're the
   purposes, sources and numbers that the report's table gives for the same input and options.
10. If a process's regions kept moving as it was read, or drivers map 1,024 KiB or more that's shown as
    reserved, I'm warned.

## Other rules
These are the ones that neither SPEC.md nor README.md gives.

### Amounts and purposes
- Resident memory is the kernel's Rss plus hugetlb pages. A page that other processes share counts in
  full, and so does one in a region that has since been made inaccessible.
- A name that the program gave a region, such as `[anon:frames]`, is a kernel label, and gets its own
  row. Known names of thread stacks share a row, and count as stacks. Named shared memory stays in the
  row for shared memory.
- A guard counts toward the purpose of what it guards. Unmapped gaps count toward nothing.
- A guarded stack that locks have split is any that the built-in patterns know: one above its own guard
  or a reservation, or with its guard inside. Pieces above a guard are always one stack. `--regions`
  says "split by locks" for each piece, in place of a region's name.
- A match that scores 0 or less loses to "unknown", unless the thread count lifts it.
- `--patterns` replaces all of the built-in patterns, so with an empty file every unlabeled region is
  unknown. A pattern file that's cut short is only refused if what's left isn't valid.

### The thread count
- A close call is a stretch of the map that can be read another way for at most 10 points. Stacks that
  change together may cost up to 10 each. If the count can't be met, the nearest reading is taken. The
  count has no more say than that, because C libraries keep the stacks of finished threads, and Go keeps
  stacks in its heap.
- Among equally doubtful stacks, those at the lowest addresses change first.
- The count also chooses between readings that differ only in how many stacks a region holds, though
  those aren't shown as rivals.
- The search for close calls keeps 250,000 partial readings, shared evenly among the regions whose
  stacks are in doubt, and at least 8 for each. With hundreds of such regions that may be too few. It
  then keeps the most promising, and could miss the count.

### A running process
- It's also read again if a Size disagrees with its addresses, if the map is empty, if its thread count
  changes, or if it calls exec. After an exec, it's given 0.1 s to load the new program.
- The 60 extra looks are 1 ms apart. A VmSize that disagrees gives no warning by itself, since kernels
  differ in what they count.
- If no read passes, or the process exits first, the best whole read is used, with a warning for each
  doubt. That's one whose regions held still, then one whose count did, and then the latest. With no
  whole read, the process is refused.

### Damage
- A saved map is refused if its regions overlap, or if a region's Rss alone is over its size. So it is if
  Swap is, unless the region is a privately mapped file's and the two come to at most twice the size.
  The kernel can count a page of privately mapped shared memory twice.
- Only a stack that grows down may have a Size of one page more than its addresses, which is how Linux
  showed its guard page before 4.12.
- A map that's cut between lines, after a Swap line, isn't refused if no VmFlags line has come yet. It
  counts as having lost whole regions.
- One or more spaces or tabs follow `Threads:`. A count that `--threads` would refuse is damage, even if
  it's overridden, and so is a count that follows nothing but a blank line.

### Saving
- `--save` prints `Threads: COUNT` and then the map's bytes. It's refused without `--pid`, with `--since`
  or `--regions`, or with a damaged `--patterns` file.

### CSV
- Numbers are plain digits, nothing is padded, and lines end in a newline alone.
- A mismatch and close rivals are in the report's words, and come after any warnings.
- A purpose is spelled as in the report: a control character, such as a tab or a carriage return,
  becomes U+FFFD, and invisible direction marks are left out.
- A purpose is also quoted if it begins with a byte-order mark. Nothing is added to one that a
  spreadsheet could take for a formula.

### Comparing
- If either map is refused, there's no report on the other, and if both are bad, the refusal is the
  older one's. A refusal or a warning about the older map names it.
- A change has a sign unless it's 0.
- "Change by purpose" always has the total. It's sorted by IN USE and then MAPPED, greatest gain first,
  and then by purpose and source in byte order.
- A place extends along any chain of old and new regions that share addresses. Touching isn't enough.
  Its addresses run from the lowest of its regions' to the highest.
- Places are listed by the size of the change, up or down, and then by address. The row that sums the
  rest has commas in its count, like any other number there.
- For WAS and IS, the lowest region wins a tie, even if none has memory in use. `-` means that the map
  has no region there.
- "Same addresses, another purpose" ignores the source, so a guessed stack that gains a stack's label
  isn't in it. It's sorted largest first, and then by WAS and IS in byte order.
- If a map has several `[stack]` regions, an address that any of them shares with one of the other
  map's makes it the same run.
