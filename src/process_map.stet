// What's known of a process, whether it was read from /proc or from a saved file.
import ./memory { Region }
import ./threads

pub data ProcessMap { regions: List<Region>, thread_count: threads.Count? }
