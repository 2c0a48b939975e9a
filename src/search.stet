// Improves a plan by swapping pairs between tubes, for as long as that helps.
import ./forecast { Forecast }
import ./plan { Plan, Swap }
import ./score { Score }
import ./strands { Strands }
import ./tube { Shares, Tube }

// A panel of up to this many pairs has every swap solved. In a larger one that would be slow, so a
// forecast picks the swaps that are worth solving.
const small_panel = 64

type Search {
  plan: Plan,
  shares: List<Shares>,  // of each pair's two primers, under that plan
  forecast: Forecast?,
}

// Each swap raises a score that has only so many values, so this ends.
pub fn improve(plan: Plan, strands: Strands, forecast_above: Int = small_panel) -> Plan {
  claim if succeeds {
    result.stretches == plan.stretches and result.tube_count == plan.tube_count
  }

  pair_count = plan.tube_of.size
  var search = Search {
    plan,
    shares: List.filled(2 * pair_count, Shares { bound: 0.0, stuck: 0.0 }),
    forecast: if pair_count > forecast_above { Forecast(strands, pair_count) } else { none },
  }

  for tube in 0..plan.tube_count {
    pairs = plan.pairs_in(tube)
    search.record(pairs, Tube(strands, pairs).shares())
  }

  loop {
    var has_improved = false
    for one in 0..plan.tube_count {
      for other in 0..one {
        if search.trade_between(one, other, strands) { has_improved = true }
      }
    }

    if not has_improved { return search.plan }
  }
}

// Tries moving each group of these two tubes, and then each two groups at once. Returns whether any
// of that helped. The groups stay the same however they're moved.
fn Search.trade_between(edit self, one: Size, other: Size, strands: Strands) -> Bool {
  proved require one < @plan.tube_count and other < @plan.tube_count
  claim @plan.stretches == old @plan.stretches and @plan.tube_count == old @plan.tube_count

  groups = @plan.groups(one, other)
  var has_improved = false
  for movers in groups {
    invariant @plan.trades_only(old @plan, one, other)

    if @try_swap(Swap { one, other, movers }, strands) { has_improved = true }
  }

  for at, first in groups {
    invariant @plan.trades_only(old @plan, one, other)

    for second in groups[..at] {
      invariant @plan.trades_only(old @plan, one, other)

      swap = Swap { one, other, movers: copy first + second }
      if @try_swap(swap, strands) { has_improved = true }
    }
  }

  has_improved
}

// Solves both tubes as they would be, and makes the swap if they'd be better.
fn Search.try_swap(edit self, swap: Swap, strands: Strands) -> Bool {
  proved require swap.one < @plan.tube_count and swap.other < @plan.tube_count
  proved require @plan.is_whole(swap.one, swap.other, swap.movers)
  claim @plan.trades_only(old @plan, swap.one, swap.other)

  if @forecast is some(forecast) and not forecast.expects_gain(@plan, swap, @shares) {
    return false
  }

  (one, other) = (@plan.pairs_after(swap, swap.one), @plan.pairs_after(swap, swap.other))
  pairs = one + other
  before = pairs.flat_map(pair => @shares[2 * pair..2 * pair + 2])
  after = Tube(strands, one).shares() + Tube(strands, other).shares()
  if not Score.of(after).beats(Score.of(before)) { return false }

  @plan.apply(swap)
  @record(pairs, after)
  true
}

fn Search.record(edit self, pairs: [Size], shares: [Shares]) {
  for at, pair in pairs {
    @shares[2 * pair..2 * pair + 2].copy_from(shares[2 * at..2 * at + 2])
  }
}
