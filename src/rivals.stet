// Finds the other purposes that a region has in readings that score nearly as well.
import ./matching { Match }
import ./reading

pub type Margin = Int where it >= 0

pub data Rival {
  purpose: Text?,  // None means that the region would be unknown.
  // How many points the best reading with this purpose loses to the best with the chosen match.
  // It's negative if the thread count outweighed the shapes.
  behind: Int,
}

// Returns each region's rivals, with the closest first. `picks` has each region's chosen match, and
// `purposes` has each pattern's purpose.
pub fn find(
  options: [List<Match>],
  picks: [Match?],
  purposes: [Text],
  margin: Margin,
) -> List<List<Rival>> {
  proved require matching.is_indexed(options)
  require picks.size == options.size

  scores = reading.Scores(options)
  var found = List.filled(options.size, List<Rival>())
  for first, starting_here in options {
    for option in [none] + starting_here.map(each => some(each)) {
      purpose = purpose_of(option, purposes)
      for at in first..(option?.end else first + 1) {
        behind = scores.best_with(picks[at], at) - scores.best_with(option, at)
        if behind <= margin and purpose != purpose_of(picks[at], purposes) {
          keep_closest(edit found[at], Rival { purpose, behind })
        }
      }
    }
  }

  for edit rivals in found { rivals.sort_by(rival => rival.behind) }
  found
}

fn purpose_of(option: Match?, purposes: [Text]) -> Text? { purposes[(try option).pattern] }

// Several patterns can have the same purpose, which is listed once.
fn keep_closest(edit rivals: List<Rival>, take rival: Rival) {
  if rivals.find_where(known => known.purpose == rival.purpose) is some(at) {
    rivals[at].behind = min(rivals[at].behind, rival.behind)
  } else {
    rivals.push(rival)
  }
}
