// What the tool makes of whole maps with its built-in patterns. analysis.tests tries more shapes.
import server/scenarios { CommandResult, run_command }
import ../main { with_tool }
import ../sketch { smaps_text }
import ./samples { csv_heading, stack_at_top }

const arena_start = "at {0x7f0004000000 / 1024}"

test "an arena with locked pages is still a pool" with scenarios {
  one_lock = "rw-p 58828 rss=58828 flag=nr, rw-p 4 rss=4 flag=lo flag=nr, ---p 6704 flag=nr"
  two_locks = "rw-p 20000 rss=20000 flag=nr, rw-p 4 rss=4 flag=lo flag=nr, "
    + "rw-p 9000 rss=8000 flag=nr, rw-p 8 rss=8 flag=lo flag=nr, rw-p 4 rss=4 flag=nr, "
    + "---p 36520 flag=nr, rw-p 5004 rss=5000"
  (map, rows) = each(
    (one_lock, "allocator pools,guess,3,65536,6704,58832,0"),
    (two_locks, "allocator pools,guess,6,65536,37520,28016,0\nlarge buffers,guess,1,5004,4,5000,0"),
  )
  with_tool(() => {
    expect run_command(
      "--csv --threads 1",
      input: smaps_text("{arena_start}, {map}, {stack_at_top}"),
    ) == CommandResult { stdout: "{csv_heading}{rows}\nmain stack,kernel,1,132,120,12,0\n" }
  })
}

test "a thread's stack with a locked variable is still one stack" with scenarios {
  input = smaps_text(
    "---p 4 flag=nh, rw-p 7868 rss=4 flag=nh, rw-p 4 rss=4 flag=lo flag=nh, "
      + "rw-p 320 rss=320 flag=nh, rw-p 300 rss=200, {stack_at_top}"
  )
  rows = """
    thread stacks,guess,4,8196,7868,328,0
    large buffers,guess,1,300,100,200,0
    main stack,kernel,1,132,120,12,0

    """
  with_tool(() => {
    output = run_command("--csv --threads 3", input: input)
    expect (output.exit_code, output.stdout) == (0, csv_heading + rows)
    expect output.stderr.contains("Stacks: 2 (1 labeled, 1 guessed). MISMATCH: 1 stack too few.")
  })
}

test "an interpreter's merged pools are a large buffer, with pools as a rival" with scenarios {
  input = smaps_text("rw-p 256204 rss=251992, {stack_at_top}")
  rows = "large buffers,guess,1,256204,4212,251992,0\nmain stack,kernel,1,132,120,12,0\n"
  with_tool(() => {
    output = run_command("--csv --threads 1", input: input)
    expect (output.exit_code, output.stdout) == (0, csv_heading + rows)
    expect output.stderr.contains("\nlarge buffers  allocator pools        1  256,204 ")
  })
}

test "the pieces of the main stack, above and below its label, are main stack" with scenarios {
  locked = "rw-p 4 rss=4 flag=gd, rw-p 4 rss=4 flag=gd flag=lo label=[stack], "
    + "rw-p 812 rss=812 flag=gd"
  locked_rows = "main stack,guess,2,816,0,816,0\nmain stack,kernel,1,4,0,4,0\n"
  protected = "rw-p 300 rss=200 flag=gd, gap 4096, rw-p 4036 rss=4036 flag=gd, "
    + "---p 4 rss=4 flag=gd, rw-p 68 rss=68 flag=gd label=[stack]"
  protected_rows = """
    main stack,guess,2,4040,0,4040,0
    large buffers,guess,1,300,100,200,0
    main stack,kernel,1,68,0,68,0

    """
  (map, rows) = each((locked, locked_rows), (protected, protected_rows))
  with_tool(() => {
    expect run_command("--csv --threads 1", input: smaps_text(map))
      == CommandResult { stdout: csv_heading + rows }
  })
}

test "beyond a hole, a piece of the main stack needs another above it" with scenarios {
  input = "Threads: 1\n" + smaps_text(
    "at {0x7ffbffdb3000 / 1024}, rw-p 2052 rss=2052 flag=gd, rw-p 300 rss=200 flag=gd flag=lo, "
      + "{stack_at_top} flag=gd"
  )
  rows = """
    main stack,guess,1,2052,0,2052,0
    large buffers,guess,1,300,100,200,0
    main stack,kernel,1,132,120,12,0

    """
  with_tool(() => {
    expect run_command("--csv", input: input) == CommandResult { stdout: csv_heading + rows }
  })
}

test "a margin below 10 hides pools as a full buffer's rival" with scenarios {
  input = smaps_text("rw-p 20004 rss=20000, gap 64, rw-p 16388 rss=100, {stack_at_top} flag=gd")
  expected = """
    PURPOSE        SOURCE  REGIONS  MAPPED  RESERVED  RESIDENT  SWAPPED
    large buffers  guess         2  36,392    16,292    20,100        0
    main stack     kernel        1     132       120        12        0
    total (KiB)                  3  36,524    16,412    20,112        0

    Of 35.7 MiB mapped, 19.6 MiB is in use (resident or swapped), and 16.0 MiB is only reserved.

    Threads: unknown. Stacks: 1 (1 labeled, 0 guessed). To check them, give --threads.

    Close rivals, and how many points their shapes score behind:
    READ AS        COULD BE         REGIONS  MAPPED  RESERVED  RESIDENT  SWAPPED  BEHIND
    large buffers  allocator pools        1  16,388    16,288       100        0       5

    """
  with_tool(() => {
    expect run_command("--margin 9", input: input) == CommandResult { stdout: expected }
  })
}
