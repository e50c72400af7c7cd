// Works out all that the report says about one map.
import ./matching
import ./memory { Region }
import ./patterns { Pattern }
import ./threads
import ./totals { Entry }

pub data Analysis { entries: List<Entry>, thread_check: threads.Check }

pub fn analyze(
  regions: [Region],
  all_patterns: [Pattern],
  thread_count: threads.Count?,
) -> Analysis {
  options = matching.find_all(regions, all_patterns)
  (chosen, thread_check) = threads.choose(regions, options, thread_count)

  var entries = regions.map(region => Entry { region })
  for found in chosen {
    for at in found.first..found.end { entries[at].guess = all_patterns[found.pattern].purpose }
  }

  Analysis { entries, thread_check }
}
