# anonmap's patterns. To change them, save this text, edit it, and pass it to --patterns.
#
# A pattern describes a run of unlabeled regions, from the lowest address up:
#
#   pattern NAME
#     purpose TEXT         the row of the report that its matches go in
#     points N             what a match scores, before its clues
#     stacks 1             a match is one thread's stack
#     stacks every SIZE    or it's as many stacks of that size as fit in it
#     region NAME TEST...  the next region, which has to pass every test
#     gap SIZES            unmapped space between two regions, which otherwise have to touch
#     need WHAT TEST...    there's no match unless WHAT passes every test
#     never WHAT TEST...   there's no match if it does
#     +N WHAT TEST...      a clue: N more points if it does, or with -N, fewer
#     locks +N FLAG        it also matches if locked pages have cut its regions into pieces
#
# WHAT is a region's name, `run` for all of them together, or `below` or `above` for the region that
# touches the run on that side. If none does, it passes no test.
#
#   perms=rw?p       permissions, where ? is either letter
#   size=4K..64K     a size or a range, in K, M, G or T. Either end may be left out
#   multiple=2M      the size is a multiple of this
#   align=64M        the start is a multiple of this
#   used=..10%       the share that's resident or swapped
#   flag=nh          one of the kernel's VmFlags, such as nh (no huge pages) or nr (no swap reserved)
#   label=file       a neighbor's label: file, shared, huge_pages, heap, main_stack, thread_stack,
#                    named, kernel or none
#   gap-below=1M..   the unmapped space before it, and gap-above for the space after
#   joined=[stack]   it's marked gd, and reaches [stack] through touching regions that are too
#
# A cut is where two unlabeled regions touch that have the same permissions and both have FLAG, and at
# least one is locked (lo). With `locks +N FLAG within SIZE`, there's none at a multiple of SIZE. All
# the pieces of a region are tested together, and each cut adds N points, so that the whole can
# outscore what its pieces would match alone.
#
# Commas separate alternatives, as in size=1M,8M. The matches that score the most together without
# overlapping are picked. Of two that tie, the one that begins at the higher address wins, or else
# the first pattern. The thread count can add up to 10 points to a match that holds stacks, or take as
# many away, and by default a rival within 10 points is shown. A comment needs a line of its own.

# ---- Thread stacks

# A stack grows down toward its guard. Since Linux 6.7 it's marked nh. Before that it could merge
# with a buffer above it, and lose its round size. Its cuts are worth more than those of the other
# stacks, so that pieces above a guard are one stack, whatever they add up to.
pattern guarded stack
  purpose thread stacks
  points 20
  stacks 1
  locks +200 nh
  region guard perms=---p size=4K..64K
  region stack perms=rw?p size=16K..1G
  +30 stack flag=nh
  +25 stack size=128K,256K,512K,1M,2M,4M,8M,10M,16M,32M,64M
  # Java takes its guard out of the stack's own size.
  +25 run size=256K,512K,1M,2M,4M,8M,16M
  -10 stack size=1M.. used=75%..
  -30 stack flag=nr

# A guard merges with any inaccessible region that it's placed on top of.
pattern stack above a reservation
  purpose thread stacks
  points 18
  stacks 1
  locks +150 nh
  region stack perms=rw-p size=1M,2M,8M used=..25%
  need below perms=---p size=68K..
  never stack flag=nr
  +20 stack flag=nh

# Since glibc 2.42 and Linux 6.13, a 4K guard is inside the stack's own region, so neighboring
# stacks merge into one. There's a pattern for each usual size, and then one for any other.
pattern merged 8M stacks
  purpose thread stacks
  points 60
  stacks every 8196K
  locks +150 nh
  region stacks perms=rw?p multiple=8196K flag=nh

pattern merged 2M stacks
  purpose thread stacks
  points 60
  stacks every 2052K
  locks +150 nh
  region stacks perms=rw?p multiple=2052K flag=nh

pattern merged 1M stacks
  purpose thread stacks
  points 60
  stacks every 1028K
  locks +150 nh
  region stacks perms=rw?p multiple=1028K flag=nh

pattern stack with an inner guard
  purpose thread stacks
  points 45
  stacks 1
  locks +150 nh
  region stack perms=rw?p size=16K.. flag=nh flag=gu

pattern guard of a labeled stack
  purpose thread stacks
  points 60
  region guard perms=---p size=4K..64K
  need above label=thread_stack

# Locking or protecting part of the main stack splits it, and only one piece keeps the label. They're
# all marked gd, for growing down. That's certain, so no other pattern should outscore it.
pattern joined to the main stack
  purpose main stack
  points 1000000
  region piece joined=[stack]

# A hole in the main stack, or a map that's cut short, leaves pieces that don't reach the label.
pattern split main stack
  purpose main stack
  points 60
  region piece perms=r??p flag=gd
  need above perms=r??p flag=gd

# ---- Allocator pools

# glibc's malloc gives threads their own heaps. Each is 64M, aligned, and opened from the bottom.
pattern glibc arena
  purpose allocator pools
  points 70
  locks +200 nr within 64M
  region open perms=rw-p align=64M
  region rest perms=---p size=..64M
  need run multiple=64M
  +10 run flag=nr

pattern full glibc arena
  purpose allocator pools
  points 45
  locks +200 nr within 64M
  region open perms=rw-p align=64M multiple=64M flag=nr

# Go reserves 64M at a time, and opens it in steps of 4M.
pattern Go heap
  purpose allocator pools
  points 70
  region before perms=---p align=64M multiple=4M
  region open perms=rw-p multiple=4M
  region rest perms=---p multiple=4M
  need run multiple=64M
  never run flag=nr

# Java's heap and metaspace grow like this. But so does any buffer that lies below a reservation.
pattern partly opened pool
  purpose allocator pools
  points 30
  region open perms=rw-p size=16K..
  region rest perms=---p size=128K..
  +10 rest flag=nr
  +10 run align=1M multiple=1M
  +10 run align=64M

pattern V8 heap pages
  purpose allocator pools
  points 50
  region pages perms=r?-p align=256K flag=dc flag=nr

# jemalloc, mimalloc and tcmalloc take aligned chunks, usually with no swap reserved.
pattern aligned chunks
  purpose allocator pools
  points 30
  region chunks perms=rw-p align=2M multiple=2M flag=nr

# Python takes 1M at a time. A buffer from malloc is seldom so round, as it has a header.
pattern whole megabytes
  purpose allocator pools
  points 18
  region chunks perms=rw-p multiple=1M

# Such chunks can merge with a small neighbor, and then look just like a large buffer. This always
# loses to that, by at most 10 points, so that it's shown as a rival.
pattern merged chunks
  purpose allocator pools
  points 15
  region chunks perms=rw-p size=16M..

# ---- Generated code

pattern code
  purpose generated code
  points 40
  region code perms=??xp

pattern code cache
  purpose generated code
  points 70
  region code perms=??xp
  region rest perms=---p size=128K..

# ---- Large buffers

# By default, malloc gives 128K or more a mapping of its own. Neighboring buffers merge into one.
pattern large buffer
  purpose large buffers
  points 20
  region buffer perms=rw-p size=128K..
  +5 buffer used=50%..

pattern fenced buffer
  purpose large buffers
  points 30
  region lower perms=---p size=4K..64K
  region buffer perms=rw-p size=128K..
  region upper perms=---p size=4K..64K
  never buffer flag=nh

# ---- The rest

# A program's or a library's zeroed variables follow its writable data. A large one may be a buffer
# that was placed there.
pattern bss
  purpose static data
  points 40
  region zeroed perms=rw-p
  need below label=file perms=rw-p
  -10 zeroed size=1M..

pattern reservation
  purpose bare reservations
  points 12
  region space perms=---p size=128K..
