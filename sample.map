Threads: 3
555500000000-555500064000 r-xp 00000000 00:00 0    /opt/laser/control
Size: 400 kB
Rss: 312 kB
Swap: 0 kB
VmFlags: rd ex
555501000000-555501047000 rw-p 00000000 00:00 0    [heap]
Size: 284 kB
Rss: 100 kB
Swap: 0 kB
VmFlags: rd wr
7f0000000000-7f0001388000 rw-p 00000000 00:00 0
Size: 20000 kB
Rss: 18000 kB
Swap: 1500 kB
VmFlags: rd wr nr
7f0001388000-7f0004000000 ---p 00000000 00:00 0
Size: 45536 kB
Rss: 0 kB
Swap: 0 kB
VmFlags: nr
7f0008001000-7f0008002000 ---p 00000000 00:00 0
Size: 4 kB
Rss: 0 kB
Swap: 0 kB
VmFlags: nh
7f0008002000-7f0008802000 rw-p 00000000 00:00 0
Size: 8192 kB
Rss: 16 kB
Swap: 0 kB
VmFlags: rd wr nh
7f0008802000-7f0008803000 ---p 00000000 00:00 0
Size: 4 kB
Rss: 0 kB
Swap: 0 kB
VmFlags: nh
7f0008803000-7f0009003000 rw-p 00000000 00:00 0
Size: 8192 kB
Rss: 40 kB
Swap: 0 kB
VmFlags: rd wr nh
7f0010001000-7f0020002000 rw-p 00000000 00:00 0
Size: 262148 kB
Rss: 200000 kB
Swap: 0 kB
VmFlags: rd wr
7f0030000000-7f0030100000 rwxp 00000000 00:00 0
Size: 1024 kB
Rss: 428 kB
Swap: 0 kB
VmFlags: rd wr ex
7f0040000000-7f0040002000 r--p 00000000 00:00 0
Size: 8 kB
Rss: 4 kB
Swap: 0 kB
VmFlags: rd
7f0080000000-7f0100000000 ---p 00000000 00:00 0
Size: 2097152 kB
Rss: 0 kB
Swap: 0 kB
VmFlags: nr
7ffc00000000-7ffc00021000 rw-p 00000000 00:00 0    [stack]
Size: 132 kB
Rss: 12 kB
Swap: 0 kB
VmFlags: rd wr gd
