// A process whose /proc files differ from one read to the next.
import system { At, Fs }
import ./sketch { smaps_text }

// The size is in KiB.
pub data Status { size: Int, thread_count: Int }

// Each read takes the next item of its list, and once the maps run out, the process has exited. The
// maps are sketches, and serve for both the detailed map and the plain one.
pub type FakeProcess { pub maps: List<Text>, pub statuses: List<Status> }

pub FakeProcess is Fs {
  forward begin,
    write,
    list,
    list_with_stat,
    stat_path,
    prefetch,
    mkdir,
    mkdir_above,
    rename,
    remove

  fn read(edit self, at: At, _max_bytes: Int) -> Fs.read {
    :path(path) = at else panic("expected a path")
    if @maps.is_empty() { return :failed(:missing) }

    name = "{path}"
    text = if name.contains("/status") {
      status = @statuses.remove(0)
      "VmSize:\t{status.size} kB\nThreads:\t{status.thread_count}\n"
    } else if name.contains("/smaps") {
      smaps_text(@maps.remove(0))
    } else {
      sketch.as_plain_map(smaps_text(@maps.remove(0)))
    }

    :ok(text.into_bytes())
  }
}
