// A pattern describes a run of unlabeled regions, and says what such a run is probably for.
import ./labels
import ./memory { Kib }

pub data Pattern {
  name: Text,
  purpose: Text,
  points: Points,  // What a match scores before its clues are counted.
  stacks: Stacks = :no_stack,
  parts: Parts,
  clues: List<Clue> = [],
  locks: Locks? = none,
}

// Lets a pattern also match a run whose regions have been cut into pieces by locking pages.
pub data Locks {
  points: Points,       // What each cut adds.
  flag: Text,           // The pieces on both sides of a cut have this.
  block: Step? = none,  // At a multiple of this, regions meet without a cut.
}

pub type Points = Int where -1_000_000 <= it <= 1_000_000

// How many threads' stacks a match holds.
pub type Stacks = no_stack | one_stack | one_in_every(Step)

// There's a part for each region of the run, from the lowest address up.
pub type Parts = List<Part> where it.size >= 1

pub data Part {
  name: Text,
  tests: List<Test>,
  gap: List<Range>? = none,  // The unmapped space before this region. If none, there's no gap.
}

// A clue applies if its subject passes all of its tests.
pub data Clue { effect: Effect, subject: Subject, tests: List<Test> }

pub type Effect = required | forbidden | worth(Points)

// `below` and `above` are the regions that touch the run, labeled or not.
pub type Subject = run | below | above | member(Size)

// A test passes if any one of its values fits.
pub type Test =
  | permissions(List<Mask>)
  | size(List<Range>)
  | multiple(List<Step>)
  | aligned(List<Step>)
  | percent_used(List<Range>)
  | flag(List<Text>)
  | label(List<labels.Kind?>)
  | gap_below(List<Range>)
  | gap_above(List<Range>)
  | joined_to_stack

// Permissions in which '?' stands for either letter.
pub type Mask = [u8; 4]

// Both ends are included.
pub data Range { low: Kib, high: Kib }

pub type Step = Int where 1 <= it <= memory.address_space
