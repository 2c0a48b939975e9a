import random
import ./dna
import ./match_model
import ./panel { Pair }
import ./samples { energies_at }

fn tube_of(pairs: [Pair], chosen: [Size]) -> Tube {
  Tube(Strands(pairs, energies_at(66.0)), chosen)
}

// These have only A and C, so they can't bind each other.
const plain = "CACCAACACCCAACAC"
const other_plain = "AACCCCACAAACCACC"

test "a lone primer follows the binding curve, whichever strand is in excess" (is_swapped: Bool) {
  var pairs = samples.pairs([(plain, "A")])
  if is_swapped {
    swap(edit pairs[0].primers[0].concentration, edit pairs[0].target_concentration)
  }

  pull = 2e-7 * Strands(pairs, energies_at(66.0)).constant(0, 2)
  expect 0.1 < pull < 10.0
  expect tube_of(pairs, [0]).bound_share(0).is_near(pull / (1.0 + pull), 1e-4)
}

test "a primer that clings to another is stuck, and binds less of its target" {
  pairs =
    samples.pairs([(plain, other_plain), (other_plain.replace("CC", "AC"), "GTGTTGGGTGTTGGTG")])
  (alone, together) = (tube_of(pairs, [0]), tube_of(pairs, [0, 1]))

  // Two strands at the same total: the free share f solves pull × f² + f = 1.
  pull = 2e-7 * Strands(pairs, energies_at(66.0)).constant(0, 5)
  free = ((1.0 + 4.0 * pull).sqrt() - 1.0) / (2.0 * pull)
  expect alone.stuck_share(0) < 1e-6
  expect together.stuck_share(0).is_near(1.0 - free, 1e-3)
  expect together.bound_share(0).is_near(pull * free / (1.0 + pull * free), 1e-3)
  expect together.main_competitor(0) is some(Competitor { strand: 5, taken: 0, .. })
}

test "a primer that fits another's site competes for it" {
  tube = tube_of(samples.pairs([(plain, other_plain), ("AAAA", plain + "A")]), [0, 1])
  competitor = tube.main_competitor(0) else panic("there is one")
  expect (competitor.strand, competitor.taken) == (5, 2)
  expect competitor.share.is_near(tube.bound_share(0), 1e-4)
}

test "a primer may be its own competitor, or have none" {
  expect tube_of(samples.pairs([("ACGCGATATCGCGT", plain)]), [0]).main_competitor(0)
    is some(Competitor { strand: 0, .. })
  expect tube_of(samples.pairs([("AAAA", "CCCC")]), [0]).main_competitor(0) is none
}

test "a tube holds both primers of just its own pairs" {
  tube = tube_of(samples.pairs([("A", "C"), ("A", "C"), ("A", "C")]), [0, 2])
  expect List.filled_by(tube.primer_count(), primer => tube.members[strand_of(primer)])
    == [0, 1, 8, 9]
}

test "a primer that two pairs list doesn't compete with itself" {
  pairs = samples.pairs([(plain, "AAAA"), (plain, "CCCC")])
  tube = tube_of(pairs, [0, 1])
  pull = 4e-7 * Strands(pairs, energies_at(66.0)).constant(0, 2)
  expect tube.bound_share(0).is_near(pull / (1.0 + pull), 1e-4)
  expect tube.stuck_share(0) < 1e-6
  expect tube.main_competitor(0) is some(competitor) and competitor.share < 1e-4
}

test "a competitor that two pairs list is one competitor" {
  // p1/F and p2/F are the same, and together they take more of p0/F than p3/F does.
  clinging = "GTGTTGGGTGTTGGTG"
  var pairs = samples.pairs([(plain, "A"), (clinging, "A"), (clinging, "A"), ("{clinging}A", "A")])
  pairs[3].primers[0].concentration = 3e-7
  tube = tube_of(pairs, [0, 1, 2, 3])
  competitor = tube.main_competitor(0) else panic("there is one")
  expect (competitor.strand, competitor.taken) == (4, 0)
  expect competitor.share.is_near(tube.stuck_share(0) * 4.0 / 7.0, 0.01)
}

test "a primer that clings to itself does so under either listing" {
  clinging = "ACGCGATATCGCGT"
  tube = tube_of(samples.pairs([(clinging, "A"), (clinging, "A")]), [0, 1])
  (primer, strand) = each((0, 0), (2, 4))
  competitor = tube.main_competitor(primer) else panic("there is one")
  expect competitor.strand == strand
  expect competitor.share.is_near(tube.stuck_share(primer), 1e-6)
}

// The duplex of two strands that are alone together, by the quadratic formula.
fn lone_duplex(one: F64, other: F64, constant: F64) -> F64 {
  sum = one + other + 1.0 / constant
  2.0 * one * other / (sum + (sum * sum - 4.0 * one * other).sqrt())
}

type PairCount = Size where 1 <= it <= 4

// If no strand takes more than the main competitor does, a primer and its site each keep some share
// for the other. So they can't fall far below the duplex that they'd form alone.
test "a primer never loses more than its main competitor can explain" (
  seed: u32,
  count: PairCount,
) {
  var rng = random.new(seed)
  var sequences = List<Text>()
  for _ in 0..2 * count {
    fresh = dna.text(samples.random_strand(edit rng, 18))
    earlier = rng.choice(sequences) else fresh
    sequences.push(
      [fresh, earlier, match_model.other_strand(earlier), earlier[1..] + "A"][rng.below(4)]
    )
  }

  var pairs =
    samples.pairs(List.filled_by(count, at => (sequences[2 * at][..], sequences[2 * at + 1][..])))
  for edit pair in pairs {
    pair.target_concentration = 1e-11 * F64(1e6).pow(rng.float())
  }

  strands = Strands(pairs, energies_at(60.0))
  tube = Tube(strands, List.filled_by(count, pair => Size(pair)))
  for primer in 0..tube.primer_count() {
    strand = strand_of(primer)
    amount =
      F64(sequences.count(each => each == sequences[primer])) * strands.concentrations[strand]
    site = pairs[primer / 2].target_concentration
    alone = lone_duplex(amount, site, strands.constant(strand, site_of(primer))) / min(amount, site)
    takes = tube.main_competitor(primer)?.share else 0.0
    kept = max(1.0 - F64(tube.members.size) * takes, 0.0)
    expect tube.bound_share(primer) >= kept * kept * alone - 1e-6
  }
}

test per_mille {
  0.0     => 0
  -1e-12  => 0
  0.00049 => 0
  0.00051 => 1
  0.9094  => 909
  0.99951 => 1000
}
