import random
import ./samples { energies_at }

test "it agrees with counting all the dimers before and after each swap" (seed: u32) {
  var rng = random.new(seed)
  count = rng.between(3, 12)
  pairs = samples.extending_pairs(edit rng, count)
  dimers = Dimers(pairs, energies_at(50.0), -6.0 * rng.float() - 0.01)
  var plan = Plan(pairs.map(pair => pair.stretch), 3)
  var tally = Tally(dimers, plan)
  for turn in 0..12 {
    (one, other) = (Size(turn % 3), Size((turn + 1) % 3))
    groups = plan.groups(one, other).filter(_ => rng.chance(0.4))
    swap = Swap { one, other, movers: groups.flat_map(group => group) }
    expected = dimers.under(plan.tube_of).size + tally.added_by(plan, swap, dimers.kinds)
    plan.apply(swap)
    for tube in [one, other] { tally.follow(plan, tube, dimers.kinds) }
    expect dimers.under(plan.tube_of).size == expected
  }
}
