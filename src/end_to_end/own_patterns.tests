// The user's own patterns, with --patterns and --print-patterns.
import server/scenarios { CommandResult, run_command, write_file }
import ../main { refused, with_tool }
import ../sketch { smaps_text }
import ./samples { csv_heading, may_be_cut, stack_at_top }

test "uses the user's patterns, but never against a label" with scenarios {
  input = smaps_text("rw-p 64 rss=8, rw-p 64 rss=4 label=[heap], rw-p 32, r--p 64")
  expected = """
    PURPOSE      SOURCE  REGIONS  MAPPED  RESERVED  RESIDENT  SWAPPED
    frames       guess         2      96        88         8        0
    main heap    kernel        1      64        60         4        0
    unknown      -             1      64        64         0        0
    total (KiB)                4     224       212        12        0
    """
  with_tool(() => {
    write_file("mine", "pattern frame\npurpose frames\npoints 1000000\nregion it perms=rw-p")
    expect run_command("--patterns mine", input: input).stdout.starts_with(expected)
  })
}

test "the printed patterns can be edited and used" with scenarios {
  input = smaps_text("rw-p 4000 rss=4000")
  with_tool(() => {
    printed = run_command("--print-patterns").stdout
    write_file("same", printed)
    expect run_command("--patterns same", input: input) == run_command("", input: input)
    write_file("edited", printed.replace("purpose large buffers", "purpose camera frames"))
    expect run_command("--patterns edited", input: input).stdout.contains("camera frames  guess")
  })
}

test "refuses patterns that are missing or damaged" with scenarios {
  with_tool(() => {
    expect run_command("tiny --patterns mine") == refused("mine: no such file or folder")
    write_file("mine", "pattern frame\npoints many")
    expect run_command("tiny --patterns mine")
      == refused("mine: line 2: expected points from -1000000 to 1000000, not `many`")
  })
}

test "the user's patterns can allow for locks, and ask what's joined to [stack]" with scenarios {
  patterns = """
    pattern slab
    purpose slabs
    points 30
    locks +1 nr within 1M
    region slab size=1M

    pattern spill
    purpose stack spill
    points 20
    region piece joined=[stack]

    """
  input = smaps_text(
    "at {0x7f0000000000 / 1024}, rw-p 1020 rss=1000 flag=nr, rw-p 4 rss=4 flag=lo flag=nr, "
      + "rw-p 1024 rss=24 flag=nr, rw-p 512 rss=8 flag=lo flag=nr, "
      + "at {0x7ffbffffc000 / 1024}, ---p 16 flag=gd, {stack_at_top} flag=gd"
  )
  rows = """
    slabs,guess,3,2048,1020,1028,0
    main stack,kernel,1,132,120,12,0
    unknown,-,1,512,504,8,0
    stack spill,guess,1,16,16,0,0

    """
  with_tool(() => {
    write_file("my.patterns", patterns)
    expect run_command("--csv --patterns my.patterns", input: input)
      == CommandResult { stdout: csv_heading + rows }

    write_file("my.patterns", patterns.replace("[stack]", "[heap]"))
    expect run_command("--patterns my.patterns", input: input)
      == refused("my.patterns: line 10: expected joined=[stack]")
  })
}

test "with an empty pattern file, only the kernel's labels give a purpose" with scenarios {
  input = """
    7f0000000000-7f0000800000 rw-p 00000000 00:00 0    /anon_hugepage (deleted)
    Size: 8192 kB
    Rss: 0 kB
    Shared_Hugetlb: 0 kB
    Private_Hugetlb: 4096 kB
    Swap: 0 kB
    7f0001000000-7f0001008000 r--p 00000000 00:00 0    /dev/shm/frames
    Size: 32 kB
    Rss: 24 kB
    Shared_Hugetlb: 0 kB
    Private_Hugetlb: 0 kB
    Swap: 32 kB
    7f0002000000-7f00024e3000 rw-p 00000000 00:00 0
    Size: 5004 kB
    Rss: 1000 kB
    Shared_Hugetlb: 0 kB
    Private_Hugetlb: 0 kB
    Swap: 200 kB

    """
  rows = """
    hugetlb pages,kernel,1,8192,4096,4096,0
    unknown,-,1,5004,3804,1000,200
    shared memory,kernel,1,32,0,24,8

    """
  with_tool(() => {
    write_file("none.patterns", "")
    expect run_command("--csv --patterns none.patterns", input: input)
      == CommandResult { stdout: csv_heading + rows, stderr: may_be_cut }
  })
}
