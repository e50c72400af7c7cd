// Tells the user, on standard error, why a report may mislead.
import io
import system
import ./labels
import ./memory { Region }

// Less than this gets no warning, since the kernel's own [vvar] has a driver's flags too.
const min_driver_kib = 1024

// Why a report may mislead.
pub type Warning =
  | regions_moved
  | threads_changed
  | no_main_stack
  | driver_memory(Int)  // This is in KiB.
  | caution(Text)       // A section of the report that isn't printed. It may have several lines.

fn Warning.message(self) -> Text {
  match self {
    :regions_moved =>
      "the regions didn't hold still as they were read, so memory may be missed or counted twice"
    :threads_changed => "threads kept starting or ending, so the thread count may not fit the map"
    :no_main_stack => "the map has no [stack], so it may be cut short and its totals too low"
    :driver_memory(kib) =>
      "{kib.with_commas()} KiB that's shown as reserved is mapped by drivers, and may be in use"
    :caution(section) => section.trim_end()
  }
}

// Only an earlier map needs a name.
pub fn warn(warning: Warning, name: Str? = none) {
  claim io.print_error called

  // A file's name is escaped, so that it can't add a line or a color.
  about = if name is some(known) { "{system.unquoted_line(known).unquoted()}: " } else { "" }
  io.print_error("anonmap: {about}{warning.message()}")
}

// The user has been told if the map has no main stack, and how much drivers map, if that's much.
// This spells out its own label, flags and limit, so that it checks those of the code.
pub spec fn is_warned_of(regions: [Region]) -> Bool {
  by_drivers = regions.sum(region => if region.flags.has("pf") or region.flags.has("io") {
    region.end - region.start - region.resident - region.swapped
  } else {
    0
  })

  (regions.any(region => region.label == "[stack]") or warn(:no_main_stack) called)
    and (by_drivers < 1024
      or any warn(warning) returned _ { warning is :driver_memory(kib) and kib == by_drivers })
}

pub fn warn_of_map(regions: [Region], name: Str?) {
  // A whole map has the main stack near its end.
  if not regions.any(region => labels.is_main_stack(region.label)) { warn(:no_main_stack, name) }

  by_drivers = regions.sum(region => region.reserved_by_drivers())
  if by_drivers >= min_driver_kib { warn(:driver_memory(by_drivers), name) }
}
