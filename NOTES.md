# Notes

## Open questions about the spec
- **Does "reserved" mean all of the address space, or the part with nothing behind it?** The report
  has both. MAPPED is all of it, and RESERVED is what's neither resident nor swapped.
- **Is the thread count a hard limit on the stacks?** It's taken as evidence only, because C
  libraries keep the stacks of finished threads, and Go keeps stacks in its heap. It settles close
  calls, and a count that still disagrees is reported.

## What must always hold
1. Every mapped byte is in exactly one category, even if that's "unknown".
2. A label from the kernel always beats a guess, whatever the patterns say.
3. Address space that's only reserved never counts as memory in use.
4. The reading is consistent: no region is part of two matches, and no other reading fits the shapes
   better, unless the thread count tipped a close call.
5. If the stacks don't agree with the thread count, I'm told.
6. If another reading is nearly as good, I'm shown it.
7. A damaged map or pattern file is refused, and never half used.
