// Improves a plan by swapping pairs between tubes, for as long as that helps.
import ./plan { Plan, Swap }
import ./score { Score }
import ./strands { Strands }
import ./tube { Tube }

type Search {
  plan: Plan,
  scores: List<Score>,  // of each tube
}

// Each swap raises a score that has only so many values, so this ends.
pub fn improve(plan: Plan, strands: Strands) -> Plan {
  claim if succeeds {
    result.stretches == plan.stretches and result.tube_count == plan.tube_count
  }

  scores = List.filled_by(plan.tube_count, tube => Score.of(Tube(strands, plan.pairs_in(tube))))
  var search = Search { plan, scores }
  loop {
    var has_improved = false
    for one in 0..plan.tube_count {
      for other in 0..one {
        if search.trade_between(one, other, strands) { has_improved = true }
      }
    }

    if not has_improved { return search.plan }
  }
}

// Tries moving each group of these two tubes, and then each two groups at once. Returns whether any
// of that helped. The groups stay the same however they're moved.
fn Search.trade_between(edit self, one: Size, other: Size, strands: Strands) -> Bool {
  groups = @plan.groups(one, other)
  var has_improved = false
  for movers in groups {
    if @try_swap(Swap { one, other, movers }, strands) { has_improved = true }
  }

  for at, first in groups {
    for second in groups[..at] {
      if @try_swap(Swap { one, other, movers: copy first + second }, strands) {
        has_improved = true
      }
    }
  }

  has_improved
}

// Solves both tubes as they would be, and makes the swap if they'd be better.
fn Search.try_swap(edit self, swap: Swap, strands: Strands) -> Bool {
  one = Score.of(Tube(strands, @plan.pairs_after(swap, swap.one)))
  other = Score.of(Tube(strands, @plan.pairs_after(swap, swap.other)))
  if not one.plus(other).beats(@scores[swap.one].plus(@scores[swap.other])) { return false }

  @plan.apply(swap)
  @scores[swap.one] = one
  @scores[swap.other] = other
  true
}
