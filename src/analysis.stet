// Works out all that the report says about one map.
import ./matching { Match }
import ./memory { Region }
import ./pattern_rules
import ./patterns { Pattern }
import ./reading { points }
import ./rivals { Contest, Margin, Rival }
import ./threads
import ./totals { Entry }

// The lists have an item for each region.
pub data Analysis {
  entries: List<Entry>,
  picks: List<Match?>,
  rivals: List<List<Rival>>,
  thread_check: threads.Check,
  chosen: ProofOnly<List<Match>>,    // The reading that all of those come from.
  by_shape: ProofOnly<List<Match>>,  // What it would be if the thread count had no say.
}

// The patterns call for each of these matches, and no two of them share a region.
pub spec fn is_consistent(matches: [Match], regions: [Region], all_patterns: [Pattern]) -> Bool {
  (every each in matches { pattern_rules.is_match(each, regions, all_patterns) })
    and every i in 1..matches.size { matches[i - 1].end <= matches[i].first }
}

pub spec fn stacks(matches: [Match]) -> Int { matches.sum(each => each.stacks) }

// What a reading says that the region `at` is for.
pub spec fn purpose_at(matches: [Match], at: Int, all_patterns: [Pattern]) -> Text? {
  (try all_patterns.get((try reading.match_at(matches, at)).pattern)).purpose
}

pub fn analyze(
  regions: [Region],
  all_patterns: [Pattern],
  thread_count: threads.Count?,
  margin: Margin,
) -> Analysis {
  // Each region is there once, as the kernel gave it.
  claim result.entries.size == regions.size
  claim every at in 0..regions.size { result.entries[at].region == regions[at] }

  // Each region's guess and evidence come from one consistent reading.
  claim is_consistent(result.chosen, regions, all_patterns)
  claim result.picks.size == regions.size and every at in 0..regions.size {
    result.picks[at] == reading.match_at(result.chosen, at)
      and result.entries[at].guess == purpose_at(result.chosen, at, all_patterns)
  }

  // No reading scores more than the one by shape.
  claim is_consistent(result.by_shape, regions, all_patterns)
  claim every other: [Match] {
    if is_consistent(other, regions, all_patterns) { points(other) <= points(result.by_shape) }
  }

  // That one is chosen, unless the chosen one is nearer to the thread count.
  claim result.chosen == result.by_shape
    or (thread_count is some(count)
      and (threads.labeled_stack_count(regions) + stacks(result.chosen) - count).abs()
        < (threads.labeled_stack_count(regions) + stacks(result.by_shape) - count).abs())

  // The thread count is checked against the labeled stacks and those of the chosen reading.
  claim result.thread_check.threads == thread_count
  claim result.thread_check.labeled == threads.labeled_stack_count(regions)
  claim result.thread_check.guessed == stacks(result.chosen)
  claim result.thread_check.by_shape == stacks(result.by_shape)

  // If a reading within the margin of the best gives a region another purpose, that's a rival.
  claim result.rivals.size == regions.size and every at in 0..regions.size {
    every other: [Match] {
      purpose = purpose_at(other, at, all_patterns)
      behind = points(result.by_shape) - points(other)
      if is_consistent(other, regions, all_patterns)
          and purpose != result.entries[at].guess
          and behind <= margin {
        rivals.is_listed(result.rivals[at], purpose, behind)
      }
    }
  }

  // Each rival is another purpose, in a reading that's no farther behind the chosen one than it
  // says.
  claim every at in 0..regions.size {
    every rival in result.rivals[at] {
      rival.purpose != result.entries[at].guess and rival.behind <= margin and any other: [Match] {
        is_consistent(other, regions, all_patterns)
          and purpose_at(other, at, all_patterns) == rival.purpose
          and points(result.chosen) - points(other) <= rival.behind
      }
    }
  }

  options = matching.find_all(regions, all_patterns)
  prove every other: [Match] {
    is_consistent(other, regions, all_patterns) == reading.is_reading(other, options)
  }

  by_shape = reading.best(options)
  (chosen, thread_check) = threads.choose(regions, options, by_shape, thread_count)
  picks = reading.pick_for_each(regions.size, chosen)
  purposes = all_patterns.map(pattern => pattern.purpose)
  entries = List.filled_by(regions.size, at => {
    Entry { region: regions[at], guess: picks[at].map(pick => purposes[pick.pattern]) }
  })

  contest = Contest { scores: reading.Scores(options), picks, purposes, margin }
  found_rivals = rivals.find(options, contest)

  // `find` speaks of single choices. These steps turn that into facts about whole readings.
  prove contest.is_about(chosen, options)
  prove every at in 0..regions.size {
    every other: [Match] {
      if reading.is_reading(other, options) {
        choice = reading.match_at(other, at)
        contest.covers(found_rivals[at], choice, at)
          and contest.behind(choice, at) <= points(by_shape) - points(other)
      }
    }
  } by {
    contest.is_no_farther(options, chosen, by_shape, other, at)
  }

  prove every at in 0..regions.size {
    every rival in found_rivals[at] {
      any other: [Match] {
        reading.is_reading(other, options)
          and rivals.purpose_for(reading.match_at(other, at), purposes) == rival.purpose
          and points(chosen) - points(other) <= rival.behind
      }
    }
  } by {
    contest.has_reading(options, chosen, rival, at)
  }

  Analysis {
    entries,
    picks,
    rivals: found_rivals,
    thread_check,
    chosen: proof_only(chosen),
    by_shape: proof_only(by_shape),
  }
}
