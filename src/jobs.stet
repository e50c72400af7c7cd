// Does the job that the options ask for, and returns what goes to standard output.
import cli
import ./analysis { Analysis }
import ./change_report
import ./input { read_input, read_map, read_patterns, read_process }
import ./live
import ./memory
import ./options { Options }
import ./overlaps
import ./pattern_file
import ./patterns { Pattern }
import ./process_map { ProcessMap }
import ./report
import ./rivals { Margin }
import ./saved_map
import ./warnings { is_warned_of, warn, warn_of_map }

pub fn run(options: Options) -> List<u8> {
  claim before analysis.analyze(_, used, _, _) {
    options.patterns is none or (last read_patterns returned theirs and theirs == used)
  }

  // No job gets around the warnings in `analyze_map`.
  claim before analysis.analyze(regions, _, _, _) { is_warned_of(regions) }

  // For one map, the output is just its report, or with --csv, its table.
  claim if succeeds and not options.print_patterns and not options.save and options.since is none {
    if options.csv {
      last tabulate returned text and result == text.bytes
    } else {
      last describe returned text and result == text.bytes
    }
  }

  claim if succeeds and not options.print_patterns and options.save {
    last save_process returned saved and result == saved
  }

  if options.print_patterns { return pattern_file.builtin_text.bytes }

  all_patterns = if options.patterns is some(file) {
    read_patterns(file)
  } else {
    pattern_file.builtin()
  }

  if options.save and options.pid is some(pid) { return save_process(pid) }
  if options.since is some(old_file) {
    return compare(old_file, options, all_patterns).into_bytes()
  }

  if options.csv { return tabulate(options, all_patterns).into_bytes() }

  describe(options, all_patterns).into_bytes()
}

fn describe(options: Options, all_patterns: [Pattern]) -> Text {
  // The output ends with the summary of the input's analysis.
  claim before report.summary(shown) {
    last analyze_input returned found and identical(found, shown)
  }

  claim if succeeds {
    last report.summary returned summary and result.ends_with(summary)
  }

  full_report(analyze_input(options, all_patterns), all_patterns, options.regions)
}

fn tabulate(options: Options, all_patterns: [Pattern]) -> Text {
  // The output is just the table of the input's analysis.
  claim before report.as_csv(shown) {
    last analyze_input returned found and identical(found, shown)
  }

  claim if succeeds { last report.as_csv returned text and result == text }

  found = analyze_input(options, all_patterns)

  // The table has no room for these, and the user still has to be told.
  for caution in report.cautions(found) { warn(:caution(caution)) }

  report.as_csv(found)
}

fn compare(old_file: cli.File, options: Options, all_patterns: [Pattern]) -> Text {
  // Nothing is analyzed until both maps are accepted, and the patterns and the margin apply to
  // both.
  claim before analysis.analyze(_, used, _, margin) {
    read_input returned _ and used == all_patterns and margin == options.margin
  }

  old_map = read_map(old_file)
  new_map = read_input(options)
  before = analyze_map(old_map, old_file.text(), all_patterns, options.margin)
  now = analyze_map(new_map, none, all_patterns, options.margin)
  "Before:\n{report.summary(before)}\n"
    + "Now:\n{full_report(now, all_patterns, options.regions)}\n"
    + change_report.sections(before.entries, now.entries)
}

fn save_process(pid: live.Pid) -> List<u8> {
  // The count and the text are from one read, and the user has its warnings.
  claim before saved_map.write(count, text) {
    last read_process returned seen
      and seen.thread_count == count
      and seen.text == text
      and is_warned_of(seen.regions)
  }

  claim if succeeds { last saved_map.write returned saved and saved == result }

  snapshot = read_process(pid)
  warn_of_map(snapshot.regions, none)
  saved_map.write(snapshot.thread_count, snapshot.text)
}

fn analyze_input(options: Options, all_patterns: [Pattern]) -> Analysis {
  // What's analyzed is what was read, with the user's options. Refused input never gets this far.
  claim before analysis.analyze(regions, _, count, margin) {
    margin == options.margin
      and last read_input returned map
      and map.regions == regions
      and map.thread_count == count
  }

  claim if succeeds {
    last analysis.analyze returned found and identical(found, result)
  }

  analyze_map(read_input(options), none, all_patterns, options.margin)
}

fn analyze_map(map: ProcessMap, name: Str?, all_patterns: [Pattern], margin: Margin) -> Analysis {
  claim before analysis.analyze(regions, _, _, _) { is_warned_of(regions) }

  claim if memory.is_in_order(map.regions) { overlaps.is_in_order(result.entries) }

  warn_of_map(map.regions, name)
  analysis.analyze(map.regions, all_patterns, map.thread_count, margin)
}

fn full_report(found: Analysis, all_patterns: [Pattern], lists_regions: Bool) -> Text {
  summary = report.summary(found)
  if lists_regions { "{report.listing(found, all_patterns)}\n{summary}" } else { summary }
}
