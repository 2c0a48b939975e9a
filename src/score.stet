// How good a tube is, or two tubes together. Shares are in tenths of a percent, as they're
// reported, so that nothing is given up for a gain that's too small to see.
import ./tube { Shares, all_reach, per_mille }

pub type Score {
  bound: List<Int>,  // each primer's bound share, from the weakest up
  stuck: Int,        // the total of their stuck shares
}
  claim @bound.is_sorted()

pub fn Score.new(bound: [Int], stuck: Int) -> Score { Score { bound: bound.sorted(), stuck } }

pub fn Score.of(primers: [Shares]) -> Score {
  // It has each primer's bound share once, and all of their stuck shares.
  claim is_permutation(result.bound, primers.map(each => per_mille(each.bound)))
  claim result.stuck == primers.sum(each => per_mille(each.stuck))

  Score(primers.map(each => per_mille(each.bound)), primers.sum(each => per_mille(each.stuck)))
}

// Compares the weakest primers, then the next weakest, and so on. If all are level, it's better to
// have less stuck. Primers that are in both scores don't affect the answer, so a swap can be judged
// by its two tubes alone.
pub fn Score.beats(self, other: Score) -> Bool {
  require @bound.size == other.bound.size

  // No primer of the better score is weaker than the other's weakest.
  claim if result {
    every share in @bound { share >= other.bound[0] }
  }

  // A stronger weakest primer always wins.
  claim if @bound.size > 0 and @bound[0] > other.bound[0] { result }

  for rank, share in @bound {
    if share != other.bound[rank] { return share > other.bound[rank] }
  }

  @stuck < other.stuck
}

// Compares the same primers' shares before and after a swap.
pub fn is_gain(before: [Shares], after: [Shares]) -> Bool {
  require before.size == after.size

  // A gain never lowers the weakest.
  claim if result {
    every least: Int {
      if all_reach(before, least) { all_reach(after, least) }
    }
  }

  // Raising the weakest is always a gain.
  claim every least: Int {
    if all_reach(after, least) and not all_reach(before, least) { result }
  }

  Score.of(after).beats(Score.of(before))
}

test "the weakest comes first, then the next weakest, then what's stuck" {
  expect Score([510, 520], 900).beats(Score([990, 500], 0))
  expect Score([900, 500], 900).beats(Score([500, 890], 0))
  expect Score([900, 500], 1).beats(Score([500, 900], 2))
  expect not Score([900, 500], 2).beats(Score([500, 900], 2))
}
