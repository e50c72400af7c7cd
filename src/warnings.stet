// Tells the user, on standard error, why a report may mislead.
import system
import ./memory { Region }

// Why a report may mislead.
pub type Warning = regions_moved | threads_changed | no_main_stack | driver_memory(Int)

// Only an earlier map needs a name.
pub fn warn(warning: Warning, name: Str? = none) {
  claim Log.line called

  prefix = if name is some(known) { "{known}: " } else { "" }
  text = match warning {
    :regions_moved =>
      "the regions didn't hold still as they were read, so memory may be missed or counted twice"
    :threads_changed => "threads kept starting or ending, so the thread count may not fit the map"
    :no_main_stack => "the map has no [stack], so it may be cut short and its totals too low"
    :driver_memory(kib) =>
      "{kib.with_commas()} KiB that's shown as reserved is mapped by drivers, and may be in use"
  }

  Log.line("anonmap: {system.unquoted_line(prefix + text)}")
}

// The user has been told if the map has no main stack, and how much drivers map, if that's much.
pub spec fn is_warned_of(regions: [Region]) -> Bool {
  by_drivers = regions.sum(region => if region.flags.has("pf") or region.flags.has("io") {
    region.end - region.start - region.resident - region.swapped
  } else {
    0
  })

  (regions.any(region => region.label == "[stack]") or warn(:no_main_stack) called)
    and (by_drivers < 1024
      or any warn(warning) returned _ { warning is :driver_memory(kib) and kib == by_drivers })
}

pub fn warn_of_map(regions: [Region], name: Str?) {
  // A whole map has the main stack near its end.
  if not regions.any(region => region.label == "[stack]") { warn(:no_main_stack, name) }

  by_drivers = regions.sum(region => region.uncounted())
  if by_drivers >= 1024 { warn(:driver_memory(by_drivers), name) }
}
