// Comparing two maps with --since.
import server/scenarios { CommandResult, run_command, write_file }
import ../fake_process { write_process }
import ../main { refused, with_tool }
import ../sketch { smaps_text }
import ./samples { doubtful_map, may_be_cut, stack_at_top, tiny_map }

// The part of a comparison that comes before the changes.
fn both_reports(arguments: Str, input: Str = "") -> Text {
  run_command(arguments, input: input).stdout.cut_text("Change by purpose:\n").0
}

test "--since reports on each map as it would alone, with the options that apply to it"
    with scenarios {
  for_both = each("", "--margin 15", "--patterns mine")
  for_newer = each("new", "new --threads 2", "new --regions", "--pid 41", "")
  map = smaps_text(doubtful_map.replace("rss=316", "rss=400"))
  with_tool(() => {
    write_file("mine", "pattern frame\npurpose frames\npoints 5\nregion it perms=rw-p")
    write_file("old", "Threads: 3\n{smaps_text(doubtful_map)}")
    write_file("new", "Threads: 5\n{map}")
    write_process(map, 4)
    before = run_command("old {for_both}").stdout
    now = run_command("{for_newer} {for_both}", input: map).stdout
    expect both_reports("--since old {for_newer} {for_both}", map)
      == "Before:\n{before}\nNow:\n{now}\n"
  })
}

test "if either map is refused there's no report, and a refusal of OLD names it" with scenarios {
  with_tool(() => {
    write_file("monday.map", "Threads: 0\n{tiny_map}")
    write_file("empty", "")
    expect run_command("--since monday.map {each("tiny", "empty")}")
      == refused("monday.map: line 1: expected a space, and then a thread count from 1 to 4194304")
    expect run_command("--since absent tiny") == refused("absent: no such file or folder")
    expect run_command("--since empty tiny") == refused("empty: the map has no regions")
    expect run_command("--since tiny") == refused("standard input: the map has no regions")
    expect run_command("--since tiny --pid 42") == refused("process 42: no such process")
  })
}

test "a warning about OLD names it" with scenarios {
  about_old = may_be_cut.replace("anonmap: ", "anonmap: tiny: ")
  with_tool(() => {
    write_file("whole", smaps_text(doubtful_map))
    expect run_command("--since tiny whole").stderr == about_old
    expect run_command("--since whole tiny").stderr == may_be_cut
    expect run_command("--since tiny tiny").stderr == about_old + may_be_cut
  })
}

test "OLD's name can't add a line or a color to a warning" with scenarios {
  with_tool(() => {
    write_file("a\n\u{1b}[31mb", tiny_map)
    write_file("whole", smaps_text(doubtful_map))
    expect run_command("--since 'a\n\u{1b}[31mb' whole").stderr
      == may_be_cut.replace("anonmap: ", `anonmap: a\x0a\x1b[31mb: `)
  })
}

test "--since shows a pool that grew, a new thread and a heap that shrank" with scenarios {
  before = "Threads: 2\n" + smaps_text(
    "at {0x555500000000 / 1024}, rw-p 1024 rss=900 label=[heap], "
      + "at {0x7f0000000000 / 1024}, rw-p 132 rss=100, ---p 65404, gap 73732, ---p 4, "
      + "rw-p 8192 rss=16, {stack_at_top}"
  )
  now = "Threads:\t3\n" + smaps_text(
    "at {0x555500000000 / 1024}, rw-p 512 rss=400 label=[heap], "
      + "at {0x7f0000000000 / 1024}, rw-p 20000 rss=18000 swap=1500, ---p 45536, gap 65536, "
      + "---p 4, rw-p 8192 rss=8, ---p 4, rw-p 8192 rss=16, {stack_at_top}"
  )
  expected = """
    Before:
    PURPOSE          SOURCE  REGIONS  MAPPED  RESERVED  RESIDENT  SWAPPED
    main heap        kernel        1   1,024       124       900        0
    allocator pools  guess         2  65,536    65,436       100        0
    thread stacks    guess         2   8,196     8,180        16        0
    main stack       kernel        1     132       120        12        0
    total (KiB)                    6  74,888    73,860     1,028        0

    Of 73.1 MiB mapped, 1.0 MiB is in use (resident or swapped), and 72.1 MiB is only reserved.

    Threads: 2. Stacks: 2 (1 labeled, 1 guessed). They agree.

    No other reading comes close.

    Now:
    PURPOSE          SOURCE  REGIONS  MAPPED  RESERVED  RESIDENT  SWAPPED
    allocator pools  guess         2  65,536    46,036    18,000    1,500
    main heap        kernel        1     512       112       400        0
    thread stacks    guess         4  16,392    16,368        24        0
    main stack       kernel        1     132       120        12        0
    total (KiB)                    8  82,572    62,636    18,436    1,500

    Of 80.6 MiB mapped, 19.5 MiB is in use (resident or swapped), and 61.2 MiB is only reserved.

    Threads: 3. Stacks: 3 (1 labeled, 2 guessed). They agree.

    No other reading comes close.

    Change by purpose:
    PURPOSE          SOURCE  REGIONS  MAPPED  RESERVED  RESIDENT  SWAPPED   IN USE
    allocator pools  guess         0       0   -19,400   +17,900   +1,500  +19,400
    thread stacks    guess        +2  +8,196    +8,188        +8        0       +8
    main heap        kernel        0    -512       -12      -500        0     -500
    total (KiB)                   +2  +7,684   -11,224   +17,408   +1,500  +18,908

    Where memory in use changed:
    ADDRESSES                  WAS              IS               BEFORE     NOW   CHANGE
    7f0000000000-7f0004000000  allocator pools  allocator pools     100  19,500  +19,400
    555500000000-555500100000  main heap        main heap           900     400     -500
    7f0008001000-7f0008801000  -                thread stacks         0       8       +8

    No address changed its purpose.

    """
  with_tool(() => {
    write_file("old.map", before)
    write_file("new.map", now)
    expect run_command("--since old.map new.map") == CommandResult { stdout: expected }
  })
}

test "--since doesn't take swapping or reserving for growth" with scenarios {
  before =
    "Threads: 1\n" + smaps_text("at {0x7f0000000000 / 1024}, rw-p 5004 rss=5000, {stack_at_top}")
  now = "Threads: 1\n" + smaps_text(
    "at {0x7f0000000000 / 1024}, rw-p 5004 rss=1000 swap=4000, gap 126068, ---p 1048576, "
      + "{stack_at_top}"
  )
  expected = """
    Before:
    PURPOSE        SOURCE  REGIONS  MAPPED  RESERVED  RESIDENT  SWAPPED
    large buffers  guess         1   5,004         4     5,000        0
    main stack     kernel        1     132       120        12        0
    total (KiB)                  2   5,136       124     5,012        0

    Of 5.0 MiB mapped, 4.9 MiB is in use (resident or swapped), and 124 KiB is only reserved.

    Threads: 1. Stacks: 1 (1 labeled, 0 guessed). They agree.

    No other reading comes close.

    Now:
    PURPOSE            SOURCE  REGIONS     MAPPED   RESERVED  RESIDENT  SWAPPED
    large buffers      guess         1      5,004          4     1,000    4,000
    main stack         kernel        1        132        120        12        0
    bare reservations  guess         1  1,048,576  1,048,576         0        0
    total (KiB)                      3  1,053,712  1,048,700     1,012    4,000

    Of 1.0 GiB mapped, 4.9 MiB is in use (resident or swapped), and 1.0 GiB is only reserved.

    Threads: 1. Stacks: 1 (1 labeled, 0 guessed). They agree.

    No other reading comes close.

    Change by purpose:
    PURPOSE            SOURCE  REGIONS      MAPPED    RESERVED  RESIDENT  SWAPPED  IN USE
    bare reservations  guess        +1  +1,048,576  +1,048,576         0        0       0
    large buffers      guess         0           0           0    -4,000   +4,000       0
    total (KiB)                     +1  +1,048,576  +1,048,576    -4,000   +4,000       0

    Memory in use changed nowhere.

    No address changed its purpose.

    """
  with_tool(() => {
    write_file("old.map", before)
    expect run_command("--since old.map", input: now) == CommandResult { stdout: expected }
  })
}

test "--since tells a merge that changed a guess from memory that was freed" with scenarios {
  before = smaps_text(
    "at {0x7f0000000000 / 1024}, rw-p 4096 rss=1000, gap 4, rw-p 64 rss=64, "
      + "rwxp 300 rss=200, {stack_at_top}"
  )
  now = smaps_text("at {0x7f0000000000 / 1024}, rw-p 4164 rss=1068, {stack_at_top}")
  expected = """
    Before:
    PURPOSE         SOURCE  REGIONS  MAPPED  RESERVED  RESIDENT  SWAPPED
    large buffers   guess         1   4,096     3,096     1,000        0
    generated code  guess         1     300       100       200        0
    unknown         -             1      64         0        64        0
    main stack      kernel        1     132       120        12        0
    total (KiB)                   4   4,592     3,316     1,276        0

    Of 4.5 MiB mapped, 1.2 MiB is in use (resident or swapped), and 3.2 MiB is only reserved.

    Threads: unknown. Stacks: 1 (1 labeled, 0 guessed). To check them, give --threads.

    Close rivals, and how many points their shapes score behind:
    READ AS        COULD BE         REGIONS  MAPPED  RESERVED  RESIDENT  SWAPPED  BEHIND
    large buffers  allocator pools        1   4,096     3,096     1,000        0       2

    Now:
    PURPOSE        SOURCE  REGIONS  MAPPED  RESERVED  RESIDENT  SWAPPED
    large buffers  guess         1   4,164     3,096     1,068        0
    main stack     kernel        1     132       120        12        0
    total (KiB)                  2   4,296     3,216     1,080        0

    Of 4.2 MiB mapped, 1.1 MiB is in use (resident or swapped), and 3.1 MiB is only reserved.

    Threads: unknown. Stacks: 1 (1 labeled, 0 guessed). To check them, give --threads.

    No other reading comes close.

    Change by purpose:
    PURPOSE         SOURCE  REGIONS  MAPPED  RESERVED  RESIDENT  SWAPPED  IN USE
    large buffers   guess         0     +68         0       +68        0     +68
    unknown         -            -1     -64         0       -64        0     -64
    generated code  guess        -1    -300      -100      -200        0    -200
    total (KiB)                  -2    -296      -100      -196        0    -196

    Where memory in use changed:
    ADDRESSES                  WAS             IS             BEFORE    NOW  CHANGE
    7f0000411000-7f000045c000  generated code  -                 200      0    -200
    7f0000000000-7f0000411000  large buffers   large buffers   1,064  1,068      +4

    Same addresses, another purpose:
    WAS      IS             MAPPED
    unknown  large buffers      64

    """
  with_tool(() => {
    write_file("old.map", before)
    write_file("new.map", now)
    expect run_command("new.map --since old.map") == CommandResult { stdout: expected }
  })
}

test "--since compares only the purposes of different runs" with scenarios {
  before = "Threads: 3\n"
    + smaps_text("at {0x7f0000000000 / 1024}, ---p 4, rw-p 8192 rss=16, {stack_at_top}")
  now = "Threads: 9\n" + smaps_text(
    "at {0x7f0008000000 / 1024}, ---p 4, rw-p 8192 rss=48, at {0x7ffd00000000 / 1024}, "
      + "rw-p 132 rss=12 label=[stack]"
  )
  expected = """
    Before:
    PURPOSE        SOURCE  REGIONS  MAPPED  RESERVED  RESIDENT  SWAPPED
    thread stacks  guess         2   8,196     8,180        16        0
    main stack     kernel        1     132       120        12        0
    total (KiB)                  3   8,328     8,300        28        0

    Of 8.1 MiB mapped, 28 KiB is in use (resident or swapped), and 8.1 MiB is only reserved.

    Threads: 3. Stacks: 2 (1 labeled, 1 guessed). MISMATCH: 1 stack too few.
    A stack may be inside a pool or a buffer, as Go's are, or have a shape that no pattern has.

    No other reading comes close.

    Now:
    PURPOSE        SOURCE  REGIONS  MAPPED  RESERVED  RESIDENT  SWAPPED
    thread stacks  guess         2   8,196     8,148        48        0
    main stack     kernel        1     132       120        12        0
    total (KiB)                  3   8,328     8,268        60        0

    Of 8.1 MiB mapped, 60 KiB is in use (resident or swapped), and 8.1 MiB is only reserved.

    Threads: 2. Stacks: 2 (1 labeled, 1 guessed). They agree.

    No other reading comes close.

    Change by purpose:
    PURPOSE        SOURCE  REGIONS  MAPPED  RESERVED  RESIDENT  SWAPPED  IN USE
    thread stacks  guess         0       0       -32       +32        0     +32
    total (KiB)                  0       0       -32       +32        0     +32

    The maps are from different runs, so addresses aren't compared.

    """
  with_tool(() => {
    write_file("old.map", before)
    write_file("new.map", now)
    expect run_command("--since old.map new.map --threads 2") == CommandResult { stdout: expected }
  })
}
