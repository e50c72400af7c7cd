// The report on one map: its table, the thread check, close rivals and --regions.
import server/scenarios { CommandResult, run_command, write_file }
import ../main { with_tool }
import ../printed_tables { last_numbers, rows_under }
import ../sketch { smaps_text }
import ../threads
import ./samples { doubtful_map, may_be_cut, stack_at_top }

const readme: Str = embed "../../README.md"
const sample_map: Str = embed "../../sample.map"

test "the first report in README.md is what its sample gives" with scenarios {
  with_tool(() => {
    output = run_command("", input: sample_map)
    expect (output.exit_code, output.stderr) == (0, "")
    expect readme.replace("\n    ", "\n").contains("\n\n{output.stdout}\n")
  })
}

test "shows each category, with the most used first" with scenarios {
  input = smaps_text(
    "r-xp 400 rss=100 label=/bin/laser, gap 4, rw-p 132 rss=120 swap=12 label=[heap], gap 4,"
      + "r--p 2097152 rss=4, rw-p 64 label=[anon:beam]"
  )
  expected = """
    PURPOSE       SOURCE  REGIONS     MAPPED   RESERVED  RESIDENT  SWAPPED
    main heap     kernel        1        132          0       120       12
    mapped files  kernel        1        400        300       100        0
    unknown       -             1  2,097,152  2,097,148         4        0
    [anon:beam]   kernel        1         64         64         0        0
    total (KiB)                 4  2,097,748  2,097,512       224       12

    Of 2.0 GiB mapped, 236 KiB is in use (resident or swapped), and 2.0 GiB is only reserved.

    Threads: unknown. Stacks: 0 (0 labeled, 0 guessed). To check them, give --threads.

    No other reading comes close.

    """
  with_tool(() => {
    expect run_command("", input: input) == CommandResult { stdout: expected, stderr: may_be_cut }
  })
}

table Shape   | permissions: Str | size: Int {
  guard       | "---p"           | 4
  reservation | "---p"           | 65404
  arena       | "rw-p"           | 132
  stack       | "rw-p"           | 8192
  code        | "rwxp"           | 1024
}

type Pages = Int where 0 <= it <= 40
data Piece { shape: Shape, resident: Pages, swapped: Pages, is_heap: Bool, has_gap: Bool }
type Pieces = List<Piece> where 1 <= it.size <= 12

fn column_sums(rows: [List<Text>]) -> List<Int> {
  List.filled_by(5, column => rows.sum(row => last_numbers(row, 5)[column]))
}

test "the printed rows add up to the map, whatever is guessed" (
  pieces: Pieces,
  thread_count: threads.Count,
) with scenarios {
  var map = "at 65536", whole = List.filled(5, 0), heap = List.filled(5, 0)
  for piece in pieces {
    size = piece.shape.size
    resident = min(4 * piece.resident, size)
    swapped = min(4 * piece.swapped, size - resident)
    map.add(", {piece.shape.permissions} {size} rss={resident} swap={swapped}")
    if piece.is_heap { map.add(" label=[heap]") }
    if piece.has_gap { map.add(", gap 4") }
    for column, amount in [1, size, size - resident - swapped, resident, swapped] {
      whole[column] += amount
      if piece.is_heap { heap[column] += amount }
    }
  }

  with_tool(() => {
    output = run_command("--threads {thread_count}", input: smaps_text(map)).stdout
    rows = rows_under("PURPOSE", output)
    expect column_sums(rows[..rows.size - 1]) == whole
    expect column_sums(rows.filter(row => row[0] == "total (KiB)")) == whole
    expect column_sums(rows.filter(row => row[0] == "main heap")) == heap
  })
}

test "a label can't send commands to the terminal" with scenarios {
  with_tool(() => {
    output = run_command("", input: smaps_text("rw-p 4 label=[anon:\u{1b}c]")).stdout
    expect output.contains("[anon:\u{fffd}c]")
  })
}

fn says(arguments: Str, text: Str) -> Bool {
  run_command(arguments, input: smaps_text(doubtful_map)).stdout.contains(text)
}

test "checks the stacks against the thread count" with scenarios {
  with_tool(() => {
    expect says("--threads 2", "Threads: 2. Stacks: 2 (1 labeled, 1 guessed). They agree.\n")
    expect says("--threads 2", "large buffers") and not says("--threads 2", "settled")
    expect says(
      "--threads 3",
      "Threads: 3. Stacks: 3 (1 labeled, 2 guessed). They agree.\n"
        + "The thread count settled close calls: shapes alone would guess 1.\n",
    )
    expect says("--threads 5", "Stacks: 3 (1 labeled, 2 guessed). MISMATCH: 2 stacks too few.")
    expect says("--threads 1", "Stacks: 2 (1 labeled, 1 guessed). MISMATCH: 1 stack too many.")
    expect run_command("tiny --threads 0").exit_code == 2
  })
}

test "a saved thread count is checked, and can settle a close call" with scenarios {
  map = smaps_text("---p 4, rw-p 300 rss=8, gap 4, rw-p 132 rss=12 label=[stack]")
  expected = """
    PURPOSE        SOURCE  REGIONS  MAPPED  RESERVED  RESIDENT  SWAPPED
    main stack     kernel        1     132       120        12        0
    large buffers  guess         1     300       292         8        0
    unknown        -             1       4         4         0        0
    total (KiB)                  3     436       416        20        0

    Of 436 KiB mapped, 20 KiB is in use (resident or swapped), and 416 KiB is only reserved.

    Threads: 1. Stacks: 1 (1 labeled, 0 guessed). They agree.

    Close rivals, and how many points their shapes score behind:
    READ AS        COULD BE       REGIONS  MAPPED  RESERVED  RESIDENT  SWAPPED  BEHIND
    large buffers  thread stacks        1     300       292         8        0       0
    unknown        thread stacks        1       4         4         0        0       0

    """
  with_tool(() => {
    expect run_command("", input: "Threads: 1\n{map}") == CommandResult { stdout: expected }
    expect run_command("", input: "Threads: 2\n{map}").stdout.contains("settled close calls")
  })
}

test "meets the count with one of two stacks that would fence a buffer" with scenarios {
  input = smaps_text("---p 4, rw-p 300 rss=8, ".repeat(2) + "gap 4, rw-p 132 label=[stack]")
  with_tool(() => {
    output = run_command("--threads 2 --regions", input: input).stdout
    expect output.contains("Threads: 2. Stacks: 2 (1 labeled, 1 guessed). They agree.\n")
    expect output.lines()[2].contains("thread stacks  guarded stack (stack)")
  })
}

test "shows close rivals, including one that the thread count outweighed" with scenarios {
  outweighed = """
    Close rivals, and how many points their shapes score behind:
    READ AS        COULD BE       REGIONS  MAPPED  RESERVED  RESIDENT  SWAPPED  BEHIND
    thread stacks  large buffers        1   8,500     8,184       316        0       0
    thread stacks  unknown              1       4         4         0        0       0

    """
  with_tool(() => {
    expect says("--threads 3", outweighed)
    expect says("--threads 2", "large buffers  thread stacks        1   8,500")

    // Two stacks score 65. A fenced buffer and a plain one would score 50.
    expect says("--threads 3 --margin 14", "large buffers        1   8,500")
    expect says("--threads 3 --margin 15", "4  16,700    16,376       324        0  0 to 15\n")

    full = smaps_text("---p 4, rw-p 300 rss=300, gap 4, rw-p 132 label=[stack]")
    expect run_command("--threads 2", input: full).stdout.contains("300        0      -5\n")
  })
}

test "by default, a rival is shown if it's 10 points behind, but not 11" with scenarios {
  patterns = [("chosen", 50), ("near", 40), ("far", 39)].map(
    ((name, points)) => "pattern {name}\npurpose {name}\npoints {points}\nregion it\n"
  )
  with_tool(() => {
    write_file("mine", patterns.join(""))
    output = run_command("tiny --patterns mine --regions").stdout
    expect output.contains("chosen (it), 50 points; or near, 10 behind\n")
  })
}

test "--regions gives the evidence for each region, and then the summary" with scenarios {
  listing = """
    ADDRESSES                  PERMS  MAPPED  RESIDENT  SWAPPED  PURPOSE        EVIDENCE
    7f0000001000-7f0000002000  ---p        4         0        0  thread stacks  guarded stack (guard), 45 points
    7f0000002000-7f0000802000  rw-p    8,192         8        0  thread stacks  guarded stack (stack), 45 points
    7f0000802000-7f0000803000  ---p        4         0        0  unknown        no match; or thread stacks, 0 behind
    7f0000803000-7f0001050000  rw-p    8,500       316        0  large buffers  large buffer (buffer), 20 points; or thread stacks, 0 behind
    7f0001060000-7f0001081000  rw-p      132        12        0  main stack     [stack]

    """
  input = smaps_text(doubtful_map)
  with_tool(() => {
    summary = run_command("", input: input).stdout
    expect run_command("--regions", input: input)
      == CommandResult { stdout: "{listing}\n{summary}" }
  })
}

test "--regions says when a match is in pieces" with scenarios {
  input = smaps_text("rw-p 8 flag=nr, rw-p 4 flag=nr flag=lo")
  with_tool(() => {
    write_file("mine", "pattern frame\npurpose frames\npoints 5\nlocks +20 nr\nregion it")
    output = run_command("--patterns mine --regions", input: input).stdout
    expect output.count("frames   frame (split by locks), 25 points\n") == 2
  })
}

test "--regions lists a stack's locked pieces, and a piece of the main stack" with scenarios {
  input = "Threads: 2\n" + smaps_text(
    "---p 4 flag=nh, rw-p 7868 rss=4 flag=nh, rw-p 4 rss=4 flag=lo flag=nh, "
      + "rw-p 320 rss=320 flag=nh, gap 64, r--p 8 rss=4, "
      + "{stack_at_top} flag=gd, rw-p 8 rss=8 flag=gd"
  )
  expected = """
    ADDRESSES                  PERMS  MAPPED  RESIDENT  SWAPPED  PURPOSE        EVIDENCE
    7f0000001000-7f0000002000  ---p        4         0        0  thread stacks  guarded stack (split by locks), 475 points
    7f0000002000-7f00007b1000  rw-p    7,868         4        0  thread stacks  guarded stack (split by locks), 475 points
    7f00007b1000-7f00007b2000  rw-p        4         4        0  thread stacks  guarded stack (split by locks), 475 points
    7f00007b2000-7f0000802000  rw-p      320       320        0  thread stacks  guarded stack (split by locks), 475 points
    7f0000812000-7f0000814000  r--p        8         4        0  unknown        no match
    7ffc00000000-7ffc00021000  rw-p      132        12        0  main stack     [stack]
    7ffc00021000-7ffc00023000  rw-p        8         8        0  main stack     joined to the main stack (piece), 1,000,000 points

    PURPOSE        SOURCE  REGIONS  MAPPED  RESERVED  RESIDENT  SWAPPED
    thread stacks  guess         4   8,196     7,868       328        0
    main stack     kernel        1     132       120        12        0
    main stack     guess         1       8         0         8        0
    unknown        -             1       8         4         4        0
    total (KiB)                  7   8,344     7,992       352        0

    Of 8.1 MiB mapped, 352 KiB is in use (resident or swapped), and 7.8 MiB is only reserved.

    Threads: 2. Stacks: 2 (1 labeled, 1 guessed). They agree.

    No other reading comes close.

    """
  with_tool(() => {
    expect run_command("--regions", input: input) == CommandResult { stdout: expected }
  })
}

test "--regions shows the rivals that the thread count outweighed" with scenarios {
  input = smaps_text("---p 4, rw-p 300 rss=300, {stack_at_top} flag=gd")
  expected = """
    ADDRESSES                  PERMS  MAPPED  RESIDENT  SWAPPED  PURPOSE        EVIDENCE
    7f0000001000-7f0000002000  ---p        4         0        0  thread stacks  guarded stack (guard), 20 points; or unknown, -5 behind
    7f0000002000-7f000004d000  rw-p      300       300        0  thread stacks  guarded stack (stack), 20 points; or large buffers, -5 behind
    7ffc00000000-7ffc00021000  rw-p      132        12        0  main stack     [stack]

    PURPOSE        SOURCE  REGIONS  MAPPED  RESERVED  RESIDENT  SWAPPED
    thread stacks  guess         2     304         4       300        0
    main stack     kernel        1     132       120        12        0
    total (KiB)                  3     436       124       312        0

    Of 436 KiB mapped, 312 KiB is in use (resident or swapped), and 124 KiB is only reserved.

    Threads: 2. Stacks: 2 (1 labeled, 1 guessed). They agree.
    The thread count settled close calls: shapes alone would guess 0.

    Close rivals, and how many points their shapes score behind:
    READ AS        COULD BE       REGIONS  MAPPED  RESERVED  RESIDENT  SWAPPED  BEHIND
    thread stacks  large buffers        1     300         0       300        0      -5
    thread stacks  unknown              1       4         4         0        0      -5

    """
  with_tool(() => {
    expect run_command("--regions --threads 2", input: input) == CommandResult { stdout: expected }
  })
}
