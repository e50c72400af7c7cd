// Checks a reading against the number of threads, each of which should have one stack.
import ./close_calls { Goal }
import ./labels
import ./matching { Match }
import ./memory { Region }
import ./reading { Tilt }

pub type Count = Int where 1 <= it <= 1 << 22  // Linux has no more ids than this.

pub data Check {
  threads: Count?,
  labeled: Int,   // The stacks that the kernel labels.
  guessed: Int,   // The stacks in the chosen reading.
  by_shape: Int,  // What `guessed` would be if the thread count had no say.
}

pub type Verdict = unchecked | agrees | missing(Int) | extra(Int)

pub fn Check.verdict(self) -> Verdict {
  claim (result is :agrees) == (@threads is some(count) and count == @labeled + @guessed)
  claim (result is :unchecked) == (@threads is none)

  // A mismatch is told the right way round, and by the right number.
  claim if result is :missing(count) {
    count > 0 and @threads is some(known) and @labeled + @guessed + count == known
  }

  claim if result is :extra(count) {
    count > 0 and @threads is some(known) and @labeled + @guessed - count == known
  }

  threads = @threads else return :unchecked
  stacks = @labeled + @guessed
  if stacks < threads { return :missing(threads - stacks) }
  if stacks > threads { :extra(stacks - threads) } else { :agrees }
}

// Picks the reading, letting the thread count settle close calls in `by_shape`, the best one.
pub fn choose(
  regions: [Region],
  options: [List<Match>],
  by_shape: [Match],
  threads: Count?,
) -> (List<Match>, Check) {
  proved require matching.is_indexed(options), reading.is_reading(by_shape, options)
  claim reading.is_reading(result.0, options)

  // What's checked is the reading that was chosen, and the stacks that the kernel labels.
  claim result.1.labeled == labeled_stack_count(regions)
  claim result.1.threads == threads and result.1.guessed == result.0.sum(each => each.stacks)

  // The best reading by shape stands, unless the chosen one is nearer to the thread count.
  claim result.1.by_shape == by_shape.sum(each => each.stacks)
  claim result.0 == by_shape
    or (threads is some(count)
      and (result.1.labeled + result.1.guessed - count).abs()
        < (result.1.labeled + result.1.by_shape - count).abs())

  labeled = labeled_stacks(regions)
  chosen = if threads is some(count) {
    settle(options, by_shape, count - labeled)
  } else {
    copy by_shape
  }

  (chosen, Check { threads, labeled, guessed: stacks_in(chosen), by_shape: stacks_in(by_shape) })
}

// A stack can be split into several regions, which then share its label, so only the first counts.
pub spec fn labeled_stack_count(regions: [Region]) -> Int {
  last = regions.last() else return 0
  earlier = regions[..regions.size - 1]
  is_new = is_stack_label(last.label) and every region in earlier { region.label != last.label }
  labeled_stack_count(earlier) + if is_new { 1 } else { 0 }
}

spec fn is_stack_label(label: Str) -> Bool {
  labels.kind_of(label) == :main_stack or labels.kind_of(label) == :thread_stack
}

fn labeled_stacks(regions: [Region]) -> Int {
  claim result == labeled_stack_count(regions)

  var seen = Set<Text>()
  for at, region in regions {
    invariant every label: Text {
      seen.has(label)
        == (is_stack_label(label) and any each in regions[..at] { each.label == label })
    }

    if labels.kind_of(region.label) is some(:main_stack | :thread_stack) { seen.add(region.label) }
  }

  seen.size
}

fn stacks_in(chosen: [Match]) -> Int { chosen.sum(each => each.stacks) }

// Searches for the gentlest tilt that gives the wanted number of stacks, so that the most doubtful
// matches change first. If none does, it tries the close calls one by one, and takes the nearest
// reading.
fn settle(options: [List<Match>], by_shape: [Match], wanted: Int) -> List<Match> {
  proved require matching.is_indexed(options), reading.is_reading(by_shape, options)
  claim reading.is_reading(result, options)

  // The shapes are only overruled for a reading that's nearer to the thread count.
  claim result == by_shape
    or (result.sum(each => each.stacks) - wanted).abs()
      < (by_shape.sum(each => each.stacks) - wanted).abs()

  direction = (wanted - stacks_in(by_shape)).sign()
  if direction == 0 or options.is_empty() { return copy by_shape }

  var too_gentle = 0, enough = close_calls.max_loss * options.size
  while enough - too_gentle > 1 {
    middle = too_gentle + (enough - too_gentle) / 2
    tilted = reading.best(options, tilt_after(middle, direction, options.size))
    shortfall = (wanted - stacks_in(tilted)) * direction
    if shortfall > 0 { too_gentle = middle } else { enough = middle }
  }

  // One step can overshoot, as a match may hold many stacks, or several may only change together.
  var nearest = copy by_shape
  for steps in [too_gentle, enough] {
    other = reading.best(options, tilt_after(steps, direction, options.size))
    if miss(other, wanted) < miss(nearest, wanted) { nearest = other }
  }

  if miss(nearest, wanted) == 0 { return nearest }

  goal = Goal { stacks: wanted, tilt: tilt_after(enough, direction, options.size) }
  other = close_calls.nearest(options, by_shape, goal)
  if miss(other, wanted) < miss(nearest, wanted) { other } else { nearest }
}

fn miss(chosen: [Match], wanted: Int) -> Int { (stacks_in(chosen) - wanted).abs() }

// Each step adds a point at one more region, so that equally doubtful stacks change one at a time.
fn tilt_after(steps: Int, direction: Int, region_count: Size) -> Tilt {
  rounds = steps / region_count
  Tilt { cut: steps % region_count, below: direction * (rounds + 1), rest: direction * rounds }
}
