// Finds the other purposes that a region has in readings that score nearly as well.
part proofs/rivals

import ./matching { Match }
import ./reading { Scores }

pub type Margin = Int where it >= 0

pub data Rival {
  purpose: Text?,  // None means that the region would be unknown.
  // How many points the best reading with this purpose loses to the best with the chosen match.
  // It's negative if the thread count outweighed the shapes.
  behind: Int,
}

// The purpose is among the rivals, and is at most this far behind.
pub spec fn is_listed(rivals: [Rival], purpose: Text?, behind: Int) -> Bool {
  any rival in rivals { rival.purpose == purpose and rival.behind <= behind }
}

pub spec fn purpose_for(option: Match?, purposes: [Text]) -> Text? {
  try purposes.get((try option).pattern)
}

// What each choice is compared with. `picks` has each region's chosen match, and `purposes` has
// each pattern's purpose.
pub data Contest { scores: Scores, picks: [Match?], purposes: [Text], margin: Margin }

// What giving the region `at` this choice loses, as in `Rival.behind`.
pub spec fn Contest.behind(self, option: Match?, at: Int) -> Int {
  @scores.top_with(@pick(at), at) - @scores.top_with(option, at)
}

pub spec fn Contest.pick(self, at: Int) -> Match? {
  if 0 <= at < @picks.size { @picks[at] } else { none }
}

// The choice gives the region `at` another purpose, and is within the margin.
pub spec fn Contest.is_close(self, option: Match?, at: Int) -> Bool {
  @behind(option, at) <= @margin
    and purpose_for(option, @purposes) != purpose_for(@pick(at), @purposes)
}

// If the choice is close, its purpose is listed.
pub spec fn Contest.covers(self, rivals: [Rival], option: Match?, at: Int) -> Bool {
  not @is_close(option, at)
    or is_listed(rivals, purpose_for(option, @purposes), @behind(option, at))
}

// The rival stands for a close choice.
pub spec fn Contest.is_real(self, rival: Rival, at: Int, options: [List<Match>]) -> Bool {
  any option: Match? {
    reading.is_choice(option, at, options)
      and @is_close(option, at)
      and rival.purpose == purpose_for(option, @purposes)
      and rival.behind == @behind(option, at)
  }
}

// Returns each region's rivals, with the closest first.
pub fn find(options: [List<Match>], contest: Contest) -> List<List<Rival>> {
  proved require matching.is_indexed(options)
  require contest.picks.size == options.size
  claim result.size == options.size

  // Every close choice is listed, and nothing else is.
  claim every at in 0..options.size {
    every option: Match? {
      if reading.is_choice(option, at, options) { contest.covers(result[at], option, at) }
    }
  }

  claim every at in 0..options.size {
    every rival in result[at] { contest.is_real(rival, at, options) }
  }

  var found = List.filled(options.size, List<Rival>())
  for first, starting_here in options {
    invariant contest.are_real(found, options)
    invariant every at in 0..options.size {
      every option: Match? {
        if reading.is_choice(option, at, options) and (option?.first else at) < first {
          contest.covers(found[at], option, at)
        }
      }
    }

    contest.enter(edit found, none, first, options)
    spec earlier = found
    for index, option in starting_here {
      invariant contest.are_real(found, options) and keeps_all(earlier, found)
      invariant every seen in starting_here[..index] {
        every at in first..seen.end { contest.covers(found[at], seen, at) }
      }

      contest.enter(edit found, option, first, options)
    }
  }

  found.map(rivals => rivals.sorted_by(rival => rival.behind))
}

spec fn Contest.are_real(self, found: [List<Rival>], options: [List<Match>]) -> Bool {
  found.size == options.size and every at in 0..found.size {
    every rival in found[at] { @is_real(rival, at, options) }
  }
}

// No rival has been dropped, or moved farther behind.
spec fn keeps_all(was: [List<Rival>], now: [List<Rival>]) -> Bool {
  was.size == now.size and every at in 0..was.size {
    every rival in was[at] { is_listed(now[at], rival.purpose, rival.behind) }
  }
}

// Lists a choice that begins at the region `first` as a rival, at each region where it's close.
fn Contest.enter(
  self,
  edit found: List<List<Rival>>,
  option: Match?,
  first: Size,
  options: [List<Match>],
) {
  proved require matching.is_indexed(options)
  proved require @are_real(found, options),
    reading.is_choice(option, first, options),
    (option?.first else first) == first
  claim @are_real(found, options) and keeps_all(old found, found)
  claim every at in first..(option?.end else first + 1) { @covers(found[at], option, at) }

  purpose = purpose_of(option, @purposes)
  for at in first..(option?.end else first + 1) {
    invariant @are_real(found, options) and keeps_all(old found, found)

    behind = @scores.best_with(@picks[at], at) - @scores.best_with(option, at)
    if behind <= @margin and purpose != purpose_of(@picks[at], @purposes) {
      keep_closest(edit found[at], Rival { purpose, behind })
    }
  }
}

fn purpose_of(option: Match?, purposes: [Text]) -> Text? { purposes[(try option).pattern] }

// Several patterns can have the same purpose, which is listed once.
fn keep_closest(edit rivals: List<Rival>, take rival: Rival) {
  claim every each in old rivals + [old rival] { is_listed(rivals, each.purpose, each.behind) }
  claim every each in rivals { each == old rival or (old rivals).has(each) }

  if rivals.find_where(known => known.purpose == rival.purpose) is some(at) {
    rivals[at].behind = min(rivals[at].behind, rival.behind)
  } else {
    rivals.push(rival)
  }
}
