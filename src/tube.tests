import ./panel { Pair }
import ./samples { energies_at }

fn tube_of(pairs: [Pair], chosen: [Size]) -> Tube {
  Tube(Strands(pairs, energies_at(66.0)), chosen)
}

// These have only A and C, so they can't bind each other.
const plain = "CACCAACACCCAACAC"
const other_plain = "AACCCCACAAACCACC"

test "a lone primer follows the binding curve, whichever strand is in excess" (is_swapped: Bool) {
  var pairs = samples.pairs([(plain, "A")])
  if is_swapped {
    swap(edit pairs[0].primers[0].concentration, edit pairs[0].target_concentration)
  }

  pull = 2e-7 * Strands(pairs, energies_at(66.0)).constant(0, 2)
  expect 0.1 < pull < 10.0
  expect tube_of(pairs, [0]).bound_share(0).is_near(pull / (1.0 + pull), 1e-4)
}

test "a primer that clings to another is stuck, and binds less of its target" {
  pairs =
    samples.pairs([(plain, other_plain), (other_plain.replace("CC", "AC"), "GTGTTGGGTGTTGGTG")])
  (alone, together) = (tube_of(pairs, [0]), tube_of(pairs, [0, 1]))

  // Two strands at the same total: the free share f solves pull × f² + f = 1.
  pull = 2e-7 * Strands(pairs, energies_at(66.0)).constant(0, 5)
  free = ((1.0 + 4.0 * pull).sqrt() - 1.0) / (2.0 * pull)
  expect alone.stuck_share(0) < 1e-6
  expect together.stuck_share(0).is_near(1.0 - free, 1e-3)
  expect together.bound_share(0).is_near(pull * free / (1.0 + pull * free), 1e-3)
  expect together.main_competitor(0) is some(Competitor { strand: 5, taken: 0, .. })
}

test "a primer that fits another's site competes for it" {
  tube = tube_of(samples.pairs([(plain, other_plain), ("AAAA", plain + "A")]), [0, 1])
  competitor = tube.main_competitor(0) else panic("there is one")
  expect (competitor.strand, competitor.taken) == (5, 2)
  expect competitor.share.is_near(tube.bound_share(0), 1e-4)
}

test "a primer may be its own competitor, or have none" {
  expect tube_of(samples.pairs([("ACGCGATATCGCGT", plain)]), [0]).main_competitor(0)
    is some(Competitor { strand: 0, .. })
  expect tube_of(samples.pairs([("AAAA", "CCCC")]), [0]).main_competitor(0) is none
}

test "a tube holds both primers of just its own pairs" {
  tube = tube_of(samples.pairs([("A", "C"), ("A", "C"), ("A", "C")]), [0, 2])
  expect tube.primers().map(primer => tube.members[primer]) == [0, 1, 8, 9]
}

test "a primer that two pairs list doesn't compete with itself" {
  pairs = samples.pairs([(plain, "AAAA"), (plain, "CCCC")])
  tube = tube_of(pairs, [0, 1])
  pull = 4e-7 * Strands(pairs, energies_at(66.0)).constant(0, 2)
  expect tube.bound_share(0).is_near(pull / (1.0 + pull), 1e-4)
  expect tube.stuck_share(0) < 1e-6
  expect tube.main_competitor(0) is some(competitor) and competitor.share < 1e-4
}

test "a competitor that two pairs list is one competitor" {
  // p1/F and p2/F are the same, and together they take more of p0/F than p3/F does.
  clinging = "GTGTTGGGTGTTGGTG"
  var pairs = samples.pairs([(plain, "A"), (clinging, "A"), (clinging, "A"), ("{clinging}A", "A")])
  pairs[3].primers[0].concentration = 3e-7
  tube = tube_of(pairs, [0, 1, 2, 3])
  competitor = tube.main_competitor(0) else panic("there is one")
  expect (competitor.strand, competitor.taken) == (4, 0)
  expect competitor.share.is_near(tube.stuck_share(0) * 4.0 / 7.0, 0.01)
}

test "a primer that clings to itself does so under either listing" {
  clinging = "ACGCGATATCGCGT"
  tube = tube_of(samples.pairs([(clinging, "A"), (clinging, "A")]), [0, 1])
  primer = each(0, 4)
  competitor = tube.main_competitor(primer) else panic("there is one")
  expect competitor.strand == primer
  expect competitor.share.is_near(tube.stuck_share(primer), 1e-6)
}

test per_mille {
  0.0     => 0
  -1e-12  => 0
  0.00049 => 0
  0.00051 => 1
  0.9094  => 909
  0.99951 => 1000
}
