// Reading a saved map from a file or from standard input, and refusing a damaged one.
import server/scenarios { run_command }
import ../main { refused, with_tool }
import ../sketch { smaps_text }
import ./samples { doubtful_map, tiny_map }

test "reads a map from a file or from standard input" with scenarios {
  with_tool(() => {
    expect run_command("tiny").stdout.contains("Of 32 KiB mapped, 12 KiB is in use")
    expect run_command("", input: tiny_map) == run_command("tiny")
  })
}

test "a saved map's first line acts as --threads, which overrides it" with scenarios {
  map = smaps_text(doubtful_map)
  with_tool(() => {
    for count in ["1", "3", "+3", "003", "4194304", "0", "-1", "4194305", "3.0", "0x3", "three"] {
      by_option = run_command("--threads {count}", input: map)
      by_line = run_command("", input: "Threads: {count}\n{map}")
      expect (by_line.exit_code, by_line.stdout) == (by_option.exit_code, by_option.stdout)
    }

    expect run_command("--threads 2", input: "Threads: 3\n{map}")
      == run_command("--threads 2", input: map)
    expect run_command("--threads 2", input: "Threads: 0\n{map}") == refused(
      "standard input: line 1: expected a space, and then a thread count from 1 to 4194304"
    )
    expect run_command("", input: "Threads: 3\n")
      == refused("standard input: the map has no regions")
  })
}

test "refuses a map that's missing, empty or damaged" with scenarios {
  with_tool(() => {
    expect run_command("absent") == refused("absent: no such file or folder")
    expect run_command("", input: "\n") == refused("standard input: the map has no regions")
    expect run_command("", input: "{tiny_map}oops")
      == refused("standard input: line 4: expected a region, as in /proc/PID/smaps")
  })
}

test "refuses a map that's cut short, or whose lines disagree" with scenarios {
  map = smaps_text("rw-p 8 flag=ac, rw-p 16 flag=nr")
  (damaged, message) = each(
    (
      map.replace("VmFlags: nr\n", "SwapPss:   "),
      "6: this region's lines aren't those of the first: the map is cut short, or damaged",
    ),
    (map.replace("nr\n", "n"), "10: this line has no end: the map is cut short"),
    (map.replace("Size: 16", "Size: 20"), "6: this region's Size disagrees with its addresses"),
    (map + "VmFlags: nh\n", "11: this region already has such a line"),
  )
  with_tool(() => {
    expect run_command("", input: damaged) == refused("standard input: line {message}")
  })
}
