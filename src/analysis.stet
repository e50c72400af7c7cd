// Works out all that the report says about one map.
import ./matching { Match }
import ./memory { Region }
import ./patterns { Pattern }
import ./reading
import ./rivals { Margin, Rival }
import ./threads
import ./totals { Entry }

// The lists have an item for each region.
pub data Analysis {
  entries: List<Entry>,
  picks: List<Match?>,
  rivals: List<List<Rival>>,
  thread_check: threads.Check,
}

pub fn analyze(
  regions: [Region],
  all_patterns: [Pattern],
  thread_count: threads.Count?,
  margin: Margin,
) -> Analysis {
  // Each region is there once, as the kernel gave it.
  claim result.entries.size == regions.size
  claim every at in 0..regions.size { result.entries[at].region == regions[at] }

  options = matching.find_all(regions, all_patterns)
  (chosen, thread_check) = threads.choose(regions, options, thread_count)
  picks = reading.pick_for_each(regions.size, chosen)
  purposes = all_patterns.map(pattern => pattern.purpose)
  entries = List.filled_by(regions.size, at => {
    Entry { region: regions[at], guess: picks[at].map(pick => purposes[pick.pattern]) }
  })

  Analysis { entries, picks, rivals: rivals.find(options, picks, purposes, margin), thread_check }
}
