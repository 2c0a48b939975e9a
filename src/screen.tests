import random
import ./dimers { Dimers }
import ./energies { Celsius }
import ./panel { Pair }
import ./parting { Slack }
import ./samples { energies_at }
import ./solving { all_shares }
import ./tube { Tube }

fn terms_from(plan: Plan, pairs: [Pair], celsius: Celsius, slack: Slack) -> (Terms, Strands) {
  energies = energies_at(celsius)
  strands = Strands(pairs, energies)
  usual = all_shares(strands, plan.tube_of)
  (Terms { dimers: Dimers(pairs, energies, -4.0), usual, slack }, strands)
}

fn is_allowed(swap: Swap, plan: Plan, terms: Terms, strands: Strands) -> Bool {
  [swap.one, swap.other].all(tube => {
    pairs = plan.pairs_after(swap, tube)
    terms.allows(pairs, Tube(strands, pairs).shares())
  })
}

// Spreads over many orders of magnitude, up to the least and the most that a file may give.
fn draw_concentration(edit rng: random.Rng, usual: F64) -> F64 {
  match rng.below(8) {
    0 => 1e-21 * 1e21.pow(rng.float())
    1 | 2 => 1e-9 * 1e4.pow(rng.float())
    else => usual
  }
}

fn expect_no_allowed_swap_ruled_out(seed: u32) {
  var rng = random.new(seed)
  count = rng.between(2, 7)
  var pairs = match rng.below(3) {
    0 => samples.clingy_pairs(edit rng, count)
    1 => samples.tangled_pairs(edit rng, count)
    else => samples.extending_pairs(edit rng, count)
  }

  if rng.chance(0.5) {
    for edit pair in pairs {
      pair.target_concentration = draw_concentration(edit rng, pair.target_concentration)
      for edit primer in pair.primers {
        primer.concentration = draw_concentration(edit rng, primer.concentration)
      }
    }
  }

  var plan = Plan(pairs.map(pair => pair.stretch), 2)
  celsius = F64(rng.between(20, 70))
  (terms, strands) = terms_from(plan, pairs, celsius, [0, 1, 10, 100, 1000][rng.below(5)])
  var screen = Screen(terms, plan, strands)
  for _ in 0..12 {
    groups = plan.groups(0, 1).filter(_ => rng.chance(0.3))
    swap = Swap { one: 0, other: 1, movers: groups.flat_map(group => group) }
    if not is_allowed(swap, plan, terms, strands) { continue }
    expect not screen.rules_out(plan, swap)
    plan.apply(swap)
    for tube in 0..2 { screen.follow(plan, tube) }
  }
}

test "no swap that's within the slack is ruled out" (seed: u32) {
  expect_no_allowed_swap_ruled_out(seed)
}

test "nor is one that takes a plentiful copy of a primer away from a trace of it" {
  expect_no_allowed_swap_ruled_out(each(3717930271, 3859))
}

test "a swap that's a little past the slack is ruled out, for being stuck or for losing a site" {
  (plain, other_plain) = ("CACCAACACCCAACAC", "AACCCCACAAACCACC")
  rival = each("AAAAAAGTGTTGGGTGAAAAAA", "{plain}A")
  pairs = samples.pairs([(plain, other_plain), (rival, "CCCAACCAAACCCACAC")])
  plan = Plan(pairs.map(pair => pair.stretch), 2)
  swap = Swap { one: 0, other: 1, movers: [1] }
  var (terms, strands) = terms_from(plan, pairs, 58.0, 0)
  expect Screen(terms, plan, strands).rules_out(plan, swap)

  // The pulls are taken to be less by as much as the slack, so it misses more as that grows.
  while not is_allowed(swap, plan, terms, strands) { terms.slack += 1 }
  expect not Screen(terms, plan, strands).rules_out(plan, swap)
  terms.slack = terms.slack * 3 / 5
  expect Screen(terms, plan, strands).rules_out(plan, swap)
}
