// The user's own patterns, with --patterns and --print-patterns.
import server/scenarios { run_command, write_file }
import ../main { refused, with_tool }
import ../sketch { smaps_text }

test "uses the user's patterns, but never against a label" with scenarios {
  input = smaps_text("rw-p 64 rss=8, rw-p 64 rss=4 label=[heap], rw-p 32, r--p 64")
  expected = """
    PURPOSE      SOURCE  REGIONS  MAPPED  RESERVED  RESIDENT  SWAPPED
    frames       guess         2      96        88         8        0
    main heap    kernel        1      64        60         4        0
    unknown      -             1      64        64         0        0
    total (KiB)                4     224       212        12        0
    """
  with_tool(() => {
    write_file("mine", "pattern frame\npurpose frames\npoints 1000000\nregion it perms=rw-p")
    expect run_command("--patterns mine", input: input).stdout.starts_with(expected)
  })
}

test "the printed patterns can be edited and used" with scenarios {
  input = smaps_text("rw-p 4000 rss=4000")
  with_tool(() => {
    printed = run_command("--print-patterns").stdout
    write_file("same", printed)
    expect run_command("--patterns same", input: input) == run_command("", input: input)
    write_file("edited", printed.replace("purpose large buffers", "purpose camera frames"))
    expect run_command("--patterns edited", input: input).stdout.contains("camera frames  guess")
  })
}

test "refuses patterns that are missing or damaged" with scenarios {
  with_tool(() => {
    expect run_command("tiny --patterns mine") == refused("mine: no such file or folder")
    write_file("mine", "pattern frame\npoints many")
    expect run_command("tiny --patterns mine")
      == refused("mine: line 2: expected points from -1000000 to 1000000, not `many`")
  })
}
