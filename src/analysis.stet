// Works out all that the report says about one map.
import ./matching
import ./memory { Region }
import ./patterns { Pattern }
import ./reading
import ./totals { Entry }

pub fn analyze(regions: [Region], all_patterns: [Pattern]) -> List<Entry> {
  var entries = regions.map(region => Entry { region })
  for chosen in reading.best(matching.find_all(regions, all_patterns)) {
    for at in chosen.first..chosen.end { entries[at].guess = all_patterns[chosen.pattern].purpose }
  }

  entries
}
