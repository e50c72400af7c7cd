// The warnings that any map can get, whatever the job. Those about a process are in process.tests.
import server/scenarios { CommandResult, run_command, write_file }
import ../fake_process { write_process }
import ../main { with_tool }
import ../sketch { smaps_text }
import ./samples { csv_heading, may_be_cut, stack_at_top }

// `cat` saves just such a map, and succeeds, if the process exits or calls exec meanwhile.
test "warns of a map that ends between two regions, before its main stack" with scenarios {
  with_tool(() => {
    output = run_command("", input: smaps_text("r-xp 400 label=/bin/laser, rw-p 132 label=[heap]"))
    expect (output.exit_code, output.stderr) == (0, may_be_cut)
    expect output.stdout.contains("Of 532 KiB mapped")
  })
}

test "wherever a map is cut, the user is told, or it has lost nothing up to its stack"
    with scenarios {
  map = smaps_text("rw-p 8 label=/[stack], rw-p 4 label=[stack:7], rw-p 132 rss=12 label=[stack]")
  with_tool(() => {
    for size in 0..=map.size {
      output = run_command("", input: map[..size])
      if size == map.size {
        expect (output.exit_code, output.stderr) == (0, "")
      } else if output.exit_code == 0 {
        expect output.stderr == may_be_cut
      } else {
        expect (output.exit_code, output.stdout) == (2, "")
      }
    }
  })
}

fn drivers_warning(amount: Str, prefix: Str = "") -> Text {
  "anonmap: {prefix}{amount} KiB that's shown as reserved is mapped by drivers, and may be in use\n"
}

test "a driver's memory keeps its numbers, and comes with a warning" with scenarios {
  ring = "rw-s 65540 flag=pf flag=io label=anon_inode:[perf_event], gap 4, "
    + "r--p 16 flag=pf flag=io label=[vvar], gap 4, ---p 4096, {stack_at_top}"
  ring_rows = """
    main stack,kernel,1,132,120,12,0
    kernel objects,kernel,2,65556,65556,0,0
    bare reservations,guess,1,4096,4096,0,0

    """
  grabbers = "rw-s 600 flag=pf label=/dev/grabber0, gap 4, "
    + "rw-s 524 rss=100 flag=io label=/dev/grabber1, {stack_at_top}"
  grabber_rows = "mapped files,kernel,2,1124,1024,100,0\nmain stack,kernel,1,132,120,12,0\n"
  (map, rows, amount) = each((ring, ring_rows, "65,556"), (grabbers, grabber_rows, "1,024"))
  with_tool(() => {
    expect run_command("--csv --threads 1", input: smaps_text(map))
      == CommandResult { stdout: csv_heading + rows, stderr: drivers_warning(amount) }
  })
}

type DevicePages = Int where 0 <= it <= 200
type Pages = Int where 0 <= it <= 40
data Device { is_pf: Bool, is_io: Bool, is_named: Bool, reserved: DevicePages, in_use: Pages }
type Devices = List<Device> where it.size <= 6

test "every job warns just when drivers map 1,024 KiB that's shown as reserved" (devices: Devices)
    with scenarios {
  var map = "at 65536", by_drivers = 0
  for device in devices {
    map.add(", r--s {4 * (1 + device.in_use + device.reserved)} rss={4 * device.in_use} swap=4")
    if device.is_pf { map.add(" flag=pf") }
    if device.is_io { map.add(" flag=io") }
    if device.is_named { map.add(" label=/dev/grabber") }
    if device.is_pf or device.is_io { by_drivers += 4 * device.reserved }
  }

  text = smaps_text("{map}, {stack_at_top}")
  about_new = if by_drivers >= 1024 { drivers_warning(by_drivers.with_commas()) } else { "" }
  about_old = about_new.replace("anonmap: ", "anonmap: saved: ")
  with_tool(() => {
    write_file("saved", text)
    write_file("plain", smaps_text(stack_at_top))
    write_process(text, 1)
    for job in ["saved", "saved --csv", "--pid 41", "--pid 41 --save", "--since plain saved"] {
      output = run_command(job)
      expect (output.exit_code, output.stderr) == (0, about_new)
    }

    expect run_command("--since saved plain").stderr == about_old
    expect run_command("--since saved --pid 41").stderr == about_old + about_new
  })
}

test "drivers' 1,020 KiB gets no warning" with scenarios {
  input = smaps_text("rw-s 1024 rss=4 flag=pf flag=io label=/dev/grabber, {stack_at_top}")
  with_tool(() => { expect run_command("", input: input).stderr == "" })
}

test "drivers' memory in the older map is warned of, and isn't a change in use" with scenarios {
  grabber = "at {0x7f0000000000 / 1024}, rw-s 2048 flag=pf flag=io label=/dev/grabber0"
  expected = """
    Before:
    PURPOSE       SOURCE  REGIONS  MAPPED  RESERVED  RESIDENT  SWAPPED
    main stack    kernel        1     132       120        12        0
    mapped files  kernel        1   2,048     2,048         0        0
    total (KiB)                 2   2,180     2,168        12        0

    Of 2.1 MiB mapped, 12 KiB is in use (resident or swapped), and 2.1 MiB is only reserved.

    Threads: 1. Stacks: 1 (1 labeled, 0 guessed). They agree.

    No other reading comes close.

    Now:
    PURPOSE      SOURCE  REGIONS  MAPPED  RESERVED  RESIDENT  SWAPPED
    main stack   kernel        1     132       120        12        0
    total (KiB)                1     132       120        12        0

    Of 132 KiB mapped, 12 KiB is in use (resident or swapped), and 120 KiB is only reserved.

    Threads: 1. Stacks: 1 (1 labeled, 0 guessed). They agree.

    No other reading comes close.

    Change by purpose:
    PURPOSE       SOURCE  REGIONS  MAPPED  RESERVED  RESIDENT  SWAPPED  IN USE
    mapped files  kernel       -1  -2,048    -2,048         0        0       0
    total (KiB)                -1  -2,048    -2,048         0        0       0

    Memory in use changed nowhere.

    No address changed its purpose.

    """
  with_tool(() => {
    write_file("monday.map", "Threads: 1\n" + smaps_text("{grabber}, {stack_at_top} flag=gd"))
    now = "Threads: 1\n" + smaps_text("{stack_at_top} flag=gd")
    expect run_command("--since monday.map", input: now)
      == CommandResult { stdout: expected, stderr: drivers_warning("2,048", "monday.map: ") }
  })
}
