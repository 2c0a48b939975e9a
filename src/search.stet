// Improves a plan by swapping pairs between tubes, for as long as that helps.
part proofs/search

import parallel
import ./dimers { Dimers }
import ./forecast { Forecast }
import ./numbering { pair_of, primer_in_panel, primer_of }
import ./parting { Terms, Slack, stays_within }
import ./plan { Plan, Swap, members, same_members }
import ./score
import ./screen { Screen }
import ./strands { Strands }
import ./tally { Tally }
import ./tube { Shares, Tube, all_reach, solved }

// A panel of up to this many pairs has every swap solved. In a larger one that would be slow, so a
// forecast picks the swaps that are worth solving, and a recheck finds the gains that matter most
// among the rest.
const small_panel = 64

type Search {
  plan: Plan,
  shares: List<Shares>,  // of each pair's two primers, under that plan
  forecast: Forecast?,
  parting: Parting?,  // none unless dimers are being parted
}

// The tally and the screen save solving most swaps. Only the terms decide whether one is made.
type Parting { terms: Terms, tally: Tally, screen: Screen }

fn Parting.new(terms: Terms, plan: Plan, strands: Strands) -> Parting {
  Parting { terms, tally: Tally(terms.dimers, plan), screen: Screen(terms, plan, strands) }
}

fn Parting.follow(edit self, plan: Plan, swap: Swap, strands: Strands) {
  for tube in [swap.one, swap.other] {
    @tally.follow(plan, tube, strands.kinds)
    @screen.follow(plan, tube)
  }
}

// Under this plan, every primer would be reported with at least this many tenths of a percent
// bound.
pub spec fn reaches(plan: Plan, strands: Strands, least: Int) -> Bool {
  every tube in 0..plan.tube_count {
    solved(strands, members(plan.tube_of, tube)) is some(shares) and all_reach(shares, least)
  }
}

// Each swap raises a score that has only so many values, so this ends.
pub fn improve(plan: Plan, strands: Strands, forecast_above: Int = small_panel) -> Plan {
  claim if succeeds {
    result.stretches == plan.stretches and result.tube_count == plan.tube_count
  }

  // The weakest primer ends up no weaker than it was.
  claim if succeeds {
    every least: Int {
      if reaches(plan, strands, least) { reaches(result, strands, least) }
    }
  }

  var search = Search(plan, strands, forecast_above)
  proof remembers_the_weakest(search, strands)
  _ = search.settle(:trade, strands)

  // Going back to trades after this would gain little, and take several times as long.
  if search.forecast is not none { _ = search.settle(:recheck, strands) }

  proof remembers_the_weakest(search, strands)
  search.plan
}

// Goes on from a plan to one with fewer dimers, or else as many and a better score. No primer's
// shares end up more than `slack` worse than they are under the given plan. Each swap lowers the
// count, or keeps it and raises the score, so this ends.
pub fn part_dimers(
  plan: Plan,
  strands: Strands,
  dimers: Dimers,
  slack: Slack,
  forecast_above: Int = small_panel,
) -> Plan {
  claim if succeeds {
    result.stretches == plan.stretches and result.tube_count == plan.tube_count
  }

  claim if succeeds { dimers.count(result.tube_of) <= dimers.count(plan.tube_of) }
  claim if succeeds { stays_within(plan.tube_of, result.tube_of, strands, slack) }

  var search = Search(plan, strands, forecast_above)
  proof remembers_each(search, strands)
  terms = Terms { dimers, usual: search.shares, slack }
  prove terms.covers(search.shares)
  search.parting = Parting(terms, plan, strands)
  spec start = search

  // Dimers come first, so that ties don't use up the slack that they need.
  _ = search.settle(:part, strands)
  _ = search.settle(:trade, strands)

  // A recheck may open the way to fewer dimers, so it can't be the last to change anything.
  while search.forecast is not none and search.settle(:recheck, strands) {
    invariant search.is_current(strands) and search.is_no_worse(start)

    _ = search.settle(:part, strands)
  }

  proof remembers_each(search, strands)
  search.plan
}

fn Search.new(plan: Plan, strands: Strands, forecast_above: Int) -> Search {
  claim if succeeds {
    identical(result.plan, plan) and result.parting is none and result.is_current(strands)
  }

  pair_count = plan.tube_of.size
  var search = Search {
    plan,
    shares: List.filled(2 * pair_count, Shares { bound: 0.0, stuck: 0.0 }),
    forecast: if pair_count > forecast_above { Forecast(strands, pair_count) } else { none },
    parting: none,
  }

  for tube in 0..plan.tube_count {
    invariant every done in 0..tube { search.knows(done, strands) }

    pairs = plan.pairs_in(tube)
    search.record(pairs, Tube(strands, pairs).shares())
  }

  search
}

// Which swaps a sweep tries. Whichever it is, one is only made if solving it shows a gain.
type Sweep =
  | trade    // every move of a group and swap of two, unless the forecast expects nothing of it
  | part     // just those of them that would leave fewer dimers
  | recheck  // every move, and every swap of the weakest primer's group, whatever the forecast says

// Sweeps through every two tubes, again and again, until none are improved. Returns whether any
// were.
fn Search.settle(edit self, sweep: Sweep, strands: Strands) -> Bool {
  proved require @is_current(strands)
  claim @plan.stretches == old @plan.stretches and @plan.tube_count == old @plan.tube_count
  claim @is_current(strands) and @is_no_worse(old self)

  var has_ever_improved = false
  loop {
    var has_improved = false
    for one in 0..@plan.tube_count {
      for other in 0..one {
        has_helped = match sweep {
          :trade | :part => @trade_between(one, other, sweep, strands)
          :recheck => @recheck_between(one, other, strands)
        }

        if has_helped { has_improved = true }
      }
    }

    if not has_improved { return has_ever_improved }
    has_ever_improved = true
  }
}

// Tries moving each group of these two tubes, and then each two groups at once. Returns whether any
// of that helped. The groups stay the same however they're moved.
fn Search.trade_between(edit self, one: Size, other: Size, sweep: Sweep, strands: Strands) -> Bool {
  proved require one < @plan.tube_count and other < @plan.tube_count
  proved require one != other and @is_current(strands)
  claim @plan.stretches == old @plan.stretches and @plan.tube_count == old @plan.tube_count
  claim @is_current(strands) and @is_no_worse(old self)

  groups = @plan.groups(one, other)
  var has_improved = false
  for movers in groups {
    swap = Swap { one, other, movers }
    if @try_if_promising(swap, sweep, strands) { has_improved = true }
  }

  for at, first in groups {
    for second in groups[..at] {
      // The two tubes keep the same pairs between them, so the groups stay whole.
      invariant @plan.trades_only(old @plan, one, other)
      invariant @is_current(strands) and @is_no_worse(old self)

      swap = Swap { one, other, movers: copy first + second }
      if @try_if_promising(swap, sweep, strands) { has_improved = true }
    }
  }

  has_improved
}

// Tries the swap if it looks promising, and tells the forecast if it only looked so.
fn Search.try_if_promising(edit self, swap: Swap, sweep: Sweep, strands: Strands) -> Bool {
  proved require swap.one < @plan.tube_count and swap.other < @plan.tube_count
  proved require @plan.is_whole(swap.one, swap.other, swap.movers)
  proved require swap.one != swap.other and @is_current(strands)
  claim @plan.trades_only(old @plan, swap.one, swap.other)
  claim @is_current(strands) and @is_no_worse(old self)

  if not @is_promising(swap, sweep, strands) { return false }
  if @swap_if_better(swap, strands) { return true }
  if sweep is :trade and edit @forecast is some(forecast) { forecast.count_miss(swap) }
  false
}

// Whether a swap is worth solving. The forecast may be wrong, so it only has a say among ties.
fn Search.is_promising(self, swap: Swap, sweep: Sweep, strands: Strands) -> Bool {
  if @parting is some(parting) {
    added = parting.tally.added_by(@plan, swap, strands.kinds)
    if added > 0 or (added == 0 and sweep is :part) { return false }
    if parting.screen.rules_out(@plan, swap) { return false }
    if added < 0 { return true }
  }

  if sweep is :recheck { return true }
  forecast = @forecast else return true
  forecast.expects_gain(@plan, swap, @shares)
}

// `after` are the shares that the swap would give these pairs, which are all those of its two
// tubes.
fn Search.is_gain(self, swap: Swap, pairs: [Size], after: [Shares]) -> Bool {
  claim if result {
    if @parting is some(parting) {
      parting.terms.covers_these(pairs, after)
        and parting.terms.dimers.count(@plan.tubes_after(swap))
          <= parting.terms.dimers.count(@plan.tube_of)
    } else {
      is_no_weaker(after, @shares)
    }
  }

  if @parting is some(parting) {
    if not parting.terms.allows(pairs, after) { return false }
    count = parting.terms.dimers.under(@plan.tube_of).size
    count_after = parting.terms.dimers.under(@plan.tubes_after(swap)).size
    if count_after != count { return count_after < count }
  }

  score.is_gain(@recall(pairs), after)
}

// The forecast misses gains where three pairs or more interfere. So this does without it, and tries
// moving each group of these two tubes, alone and with the weakest primer's group.
fn Search.recheck_between(edit self, one: Size, other: Size, strands: Strands) -> Bool {
  proved require one < @plan.tube_count and other < @plan.tube_count
  proved require one != other and @is_current(strands)
  claim @plan.stretches == old @plan.stretches and @plan.tube_count == old @plan.tube_count
  claim @is_current(strands) and @is_no_worse(old self)

  groups = @plan.groups(one, other)
  weakest = @shares.find_min_by(each => each.bound) else panic("a tube is only made for a pair")
  var choices = copy groups
  if groups.first_where(group => group.has(Size(pair_of(weakest)))) is some(own) {
    for group in groups {
      invariant every movers in choices { @plan.is_whole(one, other, movers) }

      if group != own { choices.push(group + own) }
    }
  }

  // Few of them help, so all are solved at once, and those few are solved again in their turn.
  helps = parallel.map(choices, movers => {
    swap = Swap { one, other, movers }
    @is_promising(swap, :recheck, strands) and @gain_from(swap, strands) is not none
  })

  var has_improved = false
  for at, movers in choices {
    invariant @plan.trades_only(old @plan, one, other)

    if helps[at] and @swap_if_better(Swap { one, other, movers }, strands) { has_improved = true }
  }

  has_improved
}

// The pairs of a swap's two tubes, and the shares that it would give their primers.
data Outcome { pairs: List<Size>, shares: List<Shares> }

// Solves both tubes as they would be after the swap. Returns none unless they'd be better.
fn Search.gain_from(self, swap: Swap, strands: Strands) -> Outcome? {
  (one, other) = (@plan.pairs_after(swap, swap.one), @plan.pairs_after(swap, swap.other))
  outcome = Outcome {
    pairs: one + other,
    shares: Tube(strands, one).shares() + Tube(strands, other).shares(),
  }

  if @is_gain(swap, outcome.pairs, outcome.shares) { outcome } else { none }
}

// Makes the swap if solving it shows a gain, and returns whether it did.
fn Search.swap_if_better(edit self, swap: Swap, strands: Strands) -> Bool {
  proved require swap.one < @plan.tube_count and swap.other < @plan.tube_count
  proved require @plan.is_whole(swap.one, swap.other, swap.movers)
  proved require swap.one != swap.other and @is_current(strands)
  claim @plan.trades_only(old @plan, swap.one, swap.other)
  claim @is_current(strands)
  claim @is_no_worse(old self)

  Outcome { pairs, shares: after } = @gain_from(swap, strands) else return false
  spec (one, other) = (@plan.pairs_after(swap, swap.one), @plan.pairs_after(swap, swap.other))
  spec (in_one, in_other) = (after[..2 * one.size], after[2 * one.size..])
  prove solved(strands, one) is some(shares) and identical(shares, in_one)
  prove solved(strands, other) is some(shares) and identical(shares, in_other)

  @plan.apply(swap)
  prove members(@plan.tube_of, swap.one) == one
  prove members(@plan.tube_of, swap.other) == other
  prove every tube in 0..@plan.tube_count {
    if tube != swap.one and tube != swap.other {
      members(@plan.tube_of, tube) == members(old @plan.tube_of, tube)
    }
  } by {
    if tube != swap.one and tube != swap.other {
      same_members(@plan.tube_of, tube, old @plan.tube_of, tube)
    }
  }

  if edit @parting is some(parting) { parting.follow(@plan, swap, strands) }
  @record(pairs, after)
  prove if @parting is some(parting) and parting.terms.covers(old @shares) {
    parting.terms.covers(@shares)
  }

  prove remembers(@shares, one, in_one)
  prove remembers(@shares, other, in_other)
  prove @knows(swap.one, strands)
  prove @knows(swap.other, strands)
  prove every tube in 0..@plan.tube_count {
    if tube != swap.one and tube != swap.other { @knows(tube, strands) }
  }

  true
}

fn Search.recall(self, pairs: [Size]) -> List<Shares> {
  claim remembers(@shares, pairs, result)
  claim is_no_weaker(result, @shares)

  List.filled_by(2 * pairs.size, at => @shares[primer_in_panel(pairs, at)])
}

fn Search.record(edit self, pairs: [Size], shares: [Shares]) {
  proved require pairs.all_distinct(pair => pair) and shares.size == 2 * pairs.size
  claim identical(@parting, old @parting)
  claim identical(@plan, old @plan) and @shares.size == old @shares.size
  claim remembers(@shares, pairs, shares)
  claim every primer, each in @shares {
    pairs.has(primer / 2) or identical(each, (old @shares)[primer])
  }

  claim if @parting is some(parting)
      and parting.terms.covers(old @shares)
      and parting.terms.covers_these(pairs, shares) {
    parting.terms.covers(@shares)
  }

  claim every least: Int {
    if all_reach(old @shares, least) and all_reach(shares, least) { all_reach(@shares, least) }
  }

  for at, pair in pairs {
    @shares[primer_of(pair, 0)] = shares[primer_of(at, 0)]
    @shares[primer_of(pair, 1)] = shares[primer_of(at, 1)]
  }
}
