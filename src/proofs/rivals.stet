// Lemmas that turn what `find` claims about single choices into facts about whole readings.
part of rivals

// The contest is about this reading of these options.
pub spec fn Contest.is_about(self, chosen: [Match], options: [List<Match>]) -> Bool {
  matching.is_indexed(options)
    and @scores.are_for(options)
    and reading.is_reading(chosen, options)
    and every at in 0..options.size { @pick(at) == reading.match_at(chosen, at) }
}

// A reading's choice is no farther behind than that reading is behind the best one.
pub proof fn Contest.is_no_farther(
  self,
  options: [List<Match>],
  chosen: [Match],
  best: [Match],
  other: [Match],
  at: Int,
) {
  require @is_about(chosen, options), reading.is_reading(other, options), 0 <= at < options.size
  require every each: [Match] {
    if reading.is_reading(each, options) { reading.points(each) <= reading.points(best) }
  }

  claim reading.is_choice(reading.match_at(other, at), at, options)
  claim @behind(reading.match_at(other, at), at) <= reading.points(best) - reading.points(other)

  @scores.bounds(options, other, at)
  @scores.is_reached(options, @pick(at), at)
}

// A rival comes from a whole reading.
pub proof fn Contest.has_reading(
  self,
  options: [List<Match>],
  chosen: [Match],
  rival: Rival,
  at: Int,
) {
  require @is_about(chosen, options), @is_real(rival, at, options)
  claim any other: [Match] {
    reading.is_reading(other, options)
      and purpose_for(reading.match_at(other, at), @purposes) == rival.purpose
      and reading.points(chosen) - reading.points(other) <= rival.behind
  }

  @scores.bounds(options, chosen, at)
  prove every option: Match? {
    if reading.is_choice(option, at, options) {
      any other: [Match] {
        reading.is_reading(other, options)
          and reading.match_at(other, at) == option
          and reading.points(other) == @scores.top_with(option, at)
      }
    }
  } by {
    @scores.is_reached(options, option, at)
  }
}
