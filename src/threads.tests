import random
import ./model { Draws }
import ./sketch { sketch }

fn choose_from(options: [List<Match>], thread_count: Count?) -> (List<Match>, Check) {
  choose([], options, reading.best(options), thread_count)
}

// Each region could be a stack that's worth these points, or a buffer that's worth 30. Returns the
// regions that are read as stacks.
fn stacks_picked(points: [Int], thread_count: Count?) -> List<Int> {
  options = List.filled_by(points.size, first => {
    buffer = Match { pattern: 0, first, end: first + 1, points: 30 }
    copy [buffer, Match { ..buffer, pattern: 1, points: points[first], stacks: 1 }][..]
  })

  (chosen, _) = choose_from(options, thread_count)
  chosen.filter(each => each.stacks > 0).map(each => Int(each.first))
}

test "the most doubtful matches change first, and clear ones never do" {
  points = [25, 60, 33, 19, 28, 37, 41]
  expect stacks_picked(points, none) == [1, 2, 5, 6]
  expect stacks_picked(points, 4) == [1, 2, 5, 6]
  expect stacks_picked(points, 5) == [1, 2, 4, 5, 6]
  expect stacks_picked(points, each(6, 7, 100)) == [0, 1, 2, 4, 5, 6]
  expect stacks_picked(points, 3) == [1, 5, 6]
  expect stacks_picked(points, each(2, 1)) == [1, 6]
}

test "among equal doubts, only as many change as are needed" {
  wanted = each(1..=5)
  expect stacks_picked([each(27, 30, 33); 5], wanted).size == wanted
}

test "a region of many stacks isn't taken if that would miss by more" {
  buffer = Match { pattern: 0, first: 0, end: 1, points: 30 }
  merged = Match { ..buffer, pattern: 1, points: 28, stacks: 10 }
  expect choose_from([[buffer, merged]], 2).0 == [buffer]
  expect choose_from([[buffer, merged]], 9).0 == [merged]
}

test "each labeled stack counts once" {
  regions = sketch(
    "rw-p 4 label=[stack], ---p 4 label=[stack:7], rw-p 4 label=[stack:7], rw-p 4 label=[heap]"
  )
  expect choose(regions, [], [], 2).1 == Check { threads: 2, labeled: 2, guessed: 0, by_shape: 0 }
}

type FewThreads = Int where 1 <= it <= 6

test "the count never makes the agreement worse, and costs at most 10 points a stack" (
  draws: Draws,
  count: FewThreads,
) {
  options = model.options_from(draws)
  (chosen, check) = choose_from(options, count)
  expect model.all_readings(options).has(chosen)
  expect check.guessed == chosen.sum(each => each.stacks)
  expect (check.verdict() is :agrees) == (check.guessed == count)

  (by_shape, _) = choose_from(options, none)
  expect check.by_shape == by_shape.sum(each => each.stacks)
  expect chosen == by_shape or (check.guessed - count).abs() < (check.by_shape - count).abs()
  changed = chosen.count(each => each.stacks > 0 and not by_shape.has(each))
    + by_shape.count(each => each.stacks > 0 and not chosen.has(each))
  expect model.points_of(chosen) >= model.top_score(options) - 10 * changed
}

test "a call that's exactly 10 points behind is made, whichever pattern is first" {
  expect stacks_picked([20; 3], 2) == [0, 1]
  expect stacks_picked([40; 3], 1) == [2]
}

// Lists the stack matches that only one of the readings has.
fn changed_stacks(one: [Match], other: [Match]) -> Int {
  one.count(each => each.stacks > 0 and not other.has(each))
    + other.count(each => each.stacks > 0 and not one.has(each))
}

fn check_against_every_reading(options: [List<Match>], count: Count) {
  readings = model.all_readings(options)
  (by_shape, _) = choose_from(options, none)
  (chosen, check) = choose_from(options, count)
  expect readings.has(chosen)

  // No close calls would come nearer to the count.
  for other in readings.filter(other => model.is_close(other, by_shape)) {
    expect (check.guessed - count).abs() <= (model.stacks_of(other) - count).abs()
  }

  // Each call changes a stack. One that's over 10 points behind gives up at most 10 a stack,
  // however else its regions could be read, so a clear stack can't be paid for by a doubtful one.
  for (was, now) in model.calls(by_shape, chosen) {
    expect changed_stacks(was, now) > 0
    if model.points_of(was) - model.points_of(now) <= 10 { continue }
    outside = chosen.filter(each => not now.has(each))
    for other in readings.filter(other => outside.all(each => other.has(each))) {
      inside = other.filter(each => not outside.has(each))
      if inside.all(each => spans(was + now, each)) {
        expect model.points_of(inside) - model.points_of(now) <= 10 * changed_stacks(inside, now)
      }
    }
  }
}

fn spans(matches: [Match], inner: Match) -> Bool {
  matches.any(each => each.first <= inner.first) and matches.any(each => inner.end <= each.end)
}

test "the count is met if close calls can meet it, and only close calls are made" (
  draws: Draws,
  count: FewThreads,
) {
  check_against_every_reading(model.options_from(draws), count)
}

test "the same holds where close calls are many" {
  for seed in 0..300 {
    for count in 1..=5 {
      check_against_every_reading(model.crowded_options(u64(seed)), count)
    }
  }
}

// A region whose reading can't change the number of stacks.
type Bystander = unmatched | clear_stack | doubtful_buffer

fn bystander_at(first: Size, kind: Bystander) -> List<Match> {
  buffer = Match { pattern: 0, first, end: first + 1, points: 20 }
  match kind {
    :unmatched => []
    :clear_stack => [buffer, Match { ..buffer, pattern: 1, points: 75, stacks: 1 }]
    :doubtful_buffer => [buffer, Match { ..buffer, pattern: 2, points: 18 }]
  }
}

// The count is made from some of the close calls, so it's known that they can meet it.
test "the count is met however many regions have no say in it" {
  kind = each(Bystander.all)
  var rng = random.new(u64(each(0..4))), options = List<List<Match>>(), count = 0
  for _ in 0..12 {
    first = options.size
    stacks = 2 + rng.below(40)
    options.push([Match { pattern: 3, first, end: first + 1, points: -rng.below(11), stacks }])
    if first == 0 or rng.below(2) == 0 { count += stacks }

    for _ in 0..2700 { options.push(bystander_at(options.size, kind)) }
    if kind is :clear_stack { count += 2700 }
  }

  expect choose_from(options, count).1.verdict() == :agrees
}

fn verdict_of(threads: Count?, labeled: Int, guessed: Int) -> Verdict {
  Check { threads, labeled, guessed, by_shape: 99 }.verdict()
}

test verdict_of {
  none, 1, 2 => :unchecked
  3, 1, 2    => :agrees
  7, 1, 2    => :missing(4)
  1, 1, 2    => :extra(2)
}
