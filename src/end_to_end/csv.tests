// The table for a spreadsheet, with --csv.
import server/scenarios { CommandResult, run_command, write_file }
import ../fake_process { write_process }
import ../main { refused, with_tool }
import ../sketch { smaps_text }
import ./samples { csv_heading, doubtful_map, stack_at_top, tiny_map }

test "--csv prints the table's rows, with plain numbers and no total" with scenarios {
  map = "Threads: 2\n" + smaps_text(
    "at {0x555500000000 / 1024}, rw-p 1024 rss=900 label=[heap], "
      + "at {0x7f0000000000 / 1024}, rw-p 100 rss=80 swap=20, ---p 65436, gap 65536, "
      + "---p 4, rw-p 8192 rss=16 flag=nh, "
      + "at {0x7f0010000000 / 1024}, rw-p 2097156 rss=1500000 swap=250000, "
      + "at {0x7f0100000000 / 1024}, r-xp 2000 rss=1200 label=/lib/libc.so.6, {stack_at_top}"
  )
  rows = """
    large buffers,guess,1,2097156,347156,1500000,250000
    mapped files,kernel,1,2000,800,1200,0
    main heap,kernel,1,1024,124,900,0
    allocator pools,guess,2,65536,65436,80,20
    thread stacks,guess,2,8196,8180,16,0
    main stack,kernel,1,132,120,12,0

    """
  told = """
    anonmap: Close rivals, and how many points their shapes score behind:
    READ AS        COULD BE         REGIONS     MAPPED  RESERVED   RESIDENT  SWAPPED  BEHIND
    large buffers  allocator pools        1  2,097,156   347,156  1,500,000  250,000      10

    """
  with_tool(() => {
    write_file("a.map", map)
    expect run_command("--csv a.map") == CommandResult { stdout: csv_heading + rows, stderr: told }
  })
}

test "--csv quotes a label that has a comma or a double quote" with scenarios {
  map = smaps_text(
    "at {0x7f0000000000 / 1024}, rw-p 4096 rss=3000 label=FRAMES, gap 12288, "
      + "rw-p 2048 rss=1000 swap=24 label=CACHE, gap 14336, rw-p 64 rss=64 label=RING, "
      + "gap 16320, r--p 8 rss=4, {stack_at_top}"
  )
  input = map
    .replace("FRAMES", "[anon:frames, left]")
    .replace("CACHE", `[anon:the "hot" cache]`)
    .replace("RING", "[anon:ring buffer]")
  rows = """
    "[anon:frames, left]",kernel,1,4096,1096,3000,0
    "[anon:the ""hot"" cache]",kernel,1,2048,1024,1000,24
    [anon:ring buffer],kernel,1,64,0,64,0
    main stack,kernel,1,132,120,12,0
    unknown,-,1,8,4,4,0

    """
  with_tool(() => {
    expect run_command("--csv", input: input) == CommandResult { stdout: csv_heading + rows }
  })
}

test "--csv keeps labeled and guessed stacks apart" with scenarios {
  map = smaps_text(
    "at {0x7f0000000000 / 1024}, ---p 4, rw-p 8192 rss=40 label=[stack:71], "
      + "at {0x7f0008000000 / 1024}, ---p 4, rw-p 8192 rss=16 swap=8 flag=nh, {stack_at_top}"
  )
  rows = """
    thread stacks,kernel,1,8192,8152,40,0
    thread stacks,guess,3,8200,8176,16,8
    main stack,kernel,1,132,120,12,0

    """
  with_tool(() => {
    write_file("a.map", map)
    expect run_command("a.map --threads 3 --csv") == CommandResult { stdout: csv_heading + rows }
  })
}

test "--csv gives a pattern's purpose as the report spells it" with scenarios {
  (purpose, field) = each(
    (`frames, 12" wafer`, `"frames, 12"" wafer"`),
    ("=1+1", "=1+1"),
    ("total (KiB)", "total (KiB)"),
    ("a\u{1b}c", "a\u{fffd}c"),
    ("a\u{200e}b", "ab"),
    ("\u{200e}", ""),
    ("\u{feff}a", "\"\u{feff}a\""),
  )
  input = smaps_text(
    "at {0x7f0000000000 / 1024}, rw-p 24576 rss=12288 swap=4096, "
      + "at {0x7f0010000000 / 1024}, ---p 1048576, {stack_at_top}"
  )
  rows = """
    {field},guess,1,24576,8192,12288,4096
    main stack,kernel,1,132,120,12,0
    unknown,-,1,1048576,1048576,0,0

    """
  with_tool(() => {
    write_file(
      "my.patterns",
      "pattern frame\npurpose {purpose}\npoints 50\nregion frame perms=rw-p multiple=12M\n",
    )
    expect run_command("--csv --patterns my.patterns", input: input)
      == CommandResult { stdout: csv_heading + rows }
  })
}

test "--csv follows the thread count, wherever that comes from" with scenarios {
  map = smaps_text(doubtful_map)
  rows = "thread stacks,guess,4,16700,16376,324,0\nmain stack,kernel,1,132,120,12,0\n"
  with_tool(() => {
    write_file("saved", "Threads: 3\n{map}")
    write_process(map, 3)
    source = each("--threads 3", "saved", "saved --margin 0", "--pid 41")
    expect run_command("--csv {source}", input: map).stdout == csv_heading + rows
    expect run_command("--csv --threads 2", input: map).stdout.contains("\nlarge buffers,guess,1,")
  })
}

test "--csv can't be used with an option that prints something else" with scenarios {
  other = each("--save", "--pid 41 --save", "--since tiny", "--regions", "--print-patterns")
  with_tool(() => {
    expect run_command("--csv {other}", input: tiny_map) == refused(
      "--csv can't be used with --save, --since, --regions or --print-patterns (see --help)"
    )
  })
}

test "--csv refuses and warns as the report does, with no heading after a refusal" with scenarios {
  map = smaps_text("rw-p 1024 rss=900 label=[heap], {stack_at_top}")
  with_tool(() => {
    for size in 0..=map.size {
      write_file("cut.map", map[..size])
      plain = run_command("cut.map")
      output = run_command("--csv cut.map")
      expect (output.exit_code, output.stderr) == (plain.exit_code, plain.stderr)
      expect output.stdout.is_empty() == (output.exit_code == 2)
    }

    for arguments in ["absent", "--pid 42", "tiny --pid 42", "tiny --patterns tiny"] {
      expect run_command("--csv {arguments}")
        == CommandResult { exit_code: 2, stderr: run_command(arguments).stderr }
    }
  })
}

test "--csv tells of a mismatch and of close rivals on standard error" with scenarios {
  input = smaps_text("---p 4, rw-p 300 rss=8, gap 4, rw-p 132 rss=12 label=[stack]")
  rows = "main stack,kernel,1,132,120,12,0\nthread stacks,guess,2,304,296,8,0\n"
  told = """
    anonmap: Threads: 3. Stacks: 2 (1 labeled, 1 guessed). MISMATCH: 1 stack too few.
    A stack may be inside a pool or a buffer, as Go's are, or have a shape that no pattern has.
    The thread count settled close calls: shapes alone would guess 0.
    anonmap: Close rivals, and how many points their shapes score behind:
    READ AS        COULD BE       REGIONS  MAPPED  RESERVED  RESIDENT  SWAPPED  BEHIND
    thread stacks  large buffers        1     300       292         8        0       0
    thread stacks  unknown              1       4         4         0        0       0

    """
  with_tool(() => {
    expect run_command("--csv --threads 3", input: input)
      == CommandResult { stdout: csv_heading + rows, stderr: told }
  })
}
