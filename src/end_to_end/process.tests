// Reading a running process with --pid, and saving its map with --save.
import unix { FakeStderr }
import server/scenarios { CommandResult, run_command, write_file }
import ../fake_process {
  Attempt, FakeProcess, Look, disk_with_proc, fake_pid, status, write_process,
}
import ../input { read_process }
import ../main { refused, with_tool }
import ../sketch { sketch, smaps_text }
import ./samples { doubtful_map, may_be_cut, stack_at_top, tiny_map }

test "--pid reads the map and the thread count from /proc" with scenarios {
  with_tool(() => {
    write_process(smaps_text(doubtful_map), 3)
    expect run_command("--pid 41") == run_command("--threads 3", input: smaps_text(doubtful_map))
    expect run_command("--pid 42") == refused("process 42: no such process")
    expect run_command("--pid 41 {each("tiny", "--threads 3")}")
      == refused("--pid can't be used with FILE or --threads (see --help)")
  })
}

test "--pid says why a process can't be read" with scenarios {
  with_tool(() => {
    FakeProcess { statuses: ["Threads:\t1\n"] }.write_files()
    expect run_command("--pid 41") == refused(
      "process 41: it has no memory: it's a kernel thread, or it or its main thread has exited"
    )

    write_process(tiny_map + tiny_map, 1)
    expect run_command("--pid 41")
      == refused("process 41: its map kept changing as it was read: pause it, or try again")

    write_process("{tiny_map}VmFlags: rd", 1)
    expect run_command("--pid 41")
      == refused("process 41: smaps: line 4: this line has no end: the map is cut short")
  })
}

// What a look at a process can find, as its buffer moves past a small region or is resized.
table Sight | map: Str {
  below     | "rw-p 256 rss=256, gap 4, r--p 4"
  above     | "gap 260, r--p 4, gap 4, rw-p 256 rss=256"
  missed    | "gap 260, r--p 4"
  twice     | "rw-p 256 rss=256, gap 4, r--p 4, gap 4, rw-p 256 rss=256"
  shorter   | "rw-p 252 rss=252, gap 8, r--p 4"
  later     | "gap 4, rw-p 252 rss=252, gap 4, r--p 4"
}

data Try { first: Sight, second: Sight, starts_thread: Bool }
type Tries = List<Try> where 1 <= it.size <= 12

const may_have_moved = "anonmap: the regions didn't hold still as they were read, so memory may be missed or counted twice"

fn says_moved(stderr: [u8]) -> Bool { stderr.utf8_lossy().lines().has(may_have_moved) }

// The process exits after these tries.
test "a process's map is one that two looks agreed on, or else the user is warned" (tries: Tries)
    with Fs, Disk, FileInfo, FileControl = disk_with_proc(), Stderr = FakeStderr {} {
  process = FakeProcess(tries.map(each => Attempt {
    map: smaps_text(each.first.map),
    threads: (2, 2 + Int(each.starts_thread)),
    later_looks: [smaps_text(each.second.map)],
  }))

  seen = with Fs = take process { read_process(fake_pid) }
  made = tries.first_items(10)
  still = made.filter(each => each.first == each.second)
  expect says_moved(Stderr.bytes) == still.is_empty()

  // Among those, it's one whose thread count held still too, if there is one.
  usable = if still.is_empty() { copy made } else { still }
  expect seen.threads_held_still == usable.any(each => not each.starts_thread)
  expect usable.any(
    each => sketch(each.first.map) == seen.regions and each.starts_thread != seen.threads_held_still
  )
}

type LookCount = Int where 1 <= it <= 60
data Streak { is_missed: Bool, looks: LookCount }
type Streaks = List<Streak> where it.size <= 12

// The process always has one buffer, as its status says, but a streak of looks may all be wrong.
test "a buffer that keeps moving is counted once, or else the user is warned" (streaks: Streaks)
    with Fs, Disk, FileInfo, FileControl = disk_with_proc(), Stderr = FakeStderr {} {
  var maps = List<Text>()
  for streak in streaks {
    maps.grow_by(streak.looks, if streak.is_missed { Sight.missed.map } else { Sight.twice.map })
    maps.push(Sight.above.map)
  }

  maps.grow_by(3, Sight.below.map)
  looks = maps.map(map => Look { map: smaps_text(map) })
  process = FakeProcess { statuses: List.filled(20, status("260 kB", 1)), looks }
  seen = with Fs = take process { read_process(fake_pid) }
  expect seen.regions.sum(region => region.resident) == 256 or says_moved(Stderr.bytes)
}

test "if the regions never hold still, each job is done as usual, with a warning" with scenarios {
  job = each("", "--csv", "--save", "--since old")
  map = smaps_text("{Sight.twice.map}, {stack_at_top}")
  with_tool(() => {
    write_file("old", map)
    write_process(map, 1)
    usual = run_command("--pid 41 {job}")
    expect (usual.exit_code, usual.stderr) == (0, "")

    moved = smaps_text("{Sight.above.map}, {stack_at_top}")
    FakeProcess([Attempt { map, threads: (1, 1), later_looks: [moved] }]).write_files()
    expect run_command("--pid 41 {job}")
      == CommandResult { stdout: usual.stdout, stderr: "{may_have_moved}\n" }
  })
}

test "--save prints the count and the map, which give the report that --pid does" with scenarios {
  (map, warning) = each((smaps_text(doubtful_map), ""), (tiny_map, may_be_cut))
  count = each(2, 3, 4000)
  with_tool(() => {
    write_process(map, count)
    saved = run_command("--pid 41 --save")
    expect saved == CommandResult { stdout: "Threads: {count}\n{map}", stderr: warning }
    expect run_command("--regions", input: saved.stdout) == run_command("--pid 41 --regions")
  })
}

test "--save needs a process, and makes no report" with scenarios {
  with_tool(() => {
    expect run_command(each("--save tiny", "--save")) == refused("--save needs --pid (see --help)")
    expect run_command("--pid 41 --save {each("--regions", "--since tiny")}")
      == refused("--save can't be used with --since or --regions (see --help)")
    expect run_command("--pid 41 --save") == refused("process 41: no such process")
  })
}
