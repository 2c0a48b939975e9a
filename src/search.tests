import random
import ./samples { clingy_pairs, energies_at }
import ./tube { per_mille }

// Every primer's bound share from the weakest up, and then minus the total that's stuck. So the
// greater list is the better division.
fn merit(strands: Strands, tube_of: [Size], tube_count: Int) -> List<Int> {
  var bound = List<Int>(), stuck = 0
  for number in 0..tube_count {
    pairs = List.filled_by(tube_of.size, pair => Size(pair)).filter(pair => tube_of[pair] == number)
    tube = Tube(strands, pairs)
    for primer in tube.primers() {
      bound.push(per_mille(tube.bound_share(primer)))
      stuck += per_mille(tube.stuck_share(primer))
    }
  }

  bound.sorted() + [-stuck]
}

// In these panels, a pair can only overlap the next one.
fn has_overlap(plan: Plan, tube_of: [Size]) -> Bool {
  for pair in 1..tube_of.size {
    if tube_of[pair] == tube_of[pair - 1]
        and plan.stretches[pair].start <= plan.stretches[pair - 1].end {
      return true
    }
  }

  false
}

// The divisions with this pair in each of the tubes.
fn moves_of(pair: Int, plan: Plan) -> List<List<Size>> {
  List.filled_by(plan.tube_count, tube => {
    var moved = copy plan.tube_of
    moved[pair] = Size(tube)
    moved
  })
}

// The divisions in which this pair has changed places with another.
fn swaps_of(pair: Int, plan: Plan) -> List<List<Size>> {
  List.filled_by(plan.tube_of.size, other => {
    var swapped = copy plan.tube_of
    swapped.swap(pair, other)
    swapped
  })
}

fn any_helps(divisions: [List<Size>], plan: Plan, strands: Strands) -> Bool {
  reached = merit(strands, plan.tube_of, plan.tube_count)
  divisions.any(
    tube_of => not has_overlap(plan, tube_of) and merit(strands, tube_of, plan.tube_count) > reached
  )
}

type PairCount = Size where 1 <= it <= 7
type TubeCount = Size where 2 <= it <= 3

test "the weakest is no worse off, and no move or swap that's left would help" (
  seed: u32,
  count: PairCount,
  tubes: TubeCount,
) {
  var rng = random.new(seed)
  pairs = clingy_pairs(edit rng, count)
  strands = Strands(pairs, energies_at(60.0))
  start = Plan(pairs.map(pair => pair.stretch), tubes)
  plan = improve(start, strands)
  reached = merit(strands, plan.tube_of, tubes)
  expect not has_overlap(plan, plan.tube_of)
  expect reached[0] >= merit(strands, start.tube_of, tubes)[0]

  for pair in 0..count {
    expect not any_helps(moves_of(pair, plan) + swaps_of(pair, plan), plan, strands)
  }
}

test "primers that cling together are parted, even if both still bind all of their target" {
  pairs = samples.pairs([
    ("CACCAACACCCAACACCAACCA", "AACCCCACAAACCACCCAAACC"),
    ("CCCACACAACCACAAACCCACA", "ACAACCCACCCCAAACACACCC"),
    ("GGTGTTGGGTGTTGGTGAAAAA", "CAAACACCCCACCAACCCACAC"),
  ])
  start = Plan(pairs.map(pair => pair.stretch), 2)
  plan = improve(start, Strands(pairs, energies_at(each(45.0, 70.0))))
  expect start.tube_of[0] == start.tube_of[2]
  expect plan.tube_of[0] != plan.tube_of[2]
}

test "with a forecast too, the weakest is no worse off" (
  seed: u32,
  count: PairCount,
  tubes: TubeCount,
) {
  var rng = random.new(seed)
  pairs = clingy_pairs(edit rng, count)
  strands = Strands(pairs, energies_at(60.0))
  start = Plan(pairs.map(pair => pair.stretch), tubes)
  plan = improve(start, strands, forecast_above: 0)
  expect not has_overlap(plan, plan.tube_of)
  expect merit(strands, plan.tube_of, tubes) >= merit(strands, start.tube_of, tubes)
}

// The pairs that have a primer with the lowest share that would be shown.
fn weakest_pairs(plan: Plan, strands: Strands) -> List<Size> {
  least = merit(strands, plan.tube_of, plan.tube_count)[0]
  var found = List<Size>()
  for tube in 0..plan.tube_count {
    pairs = plan.pairs_in(tube)
    for at, shares in Tube(strands, pairs).shares() {
      if per_mille(shares.bound) == least { found.push(pairs[at / 2]) }
    }
  }

  found
}

test "whatever the forecast says, no move is left that would help, nor a swap of the weakest" (
  seed: u32,
  count: PairCount,
  tubes: TubeCount,
) {
  var rng = random.new(seed)
  pairs = samples.tangled_pairs(edit rng, count)
  strands = Strands(pairs, energies_at(60.0))
  plan = improve(Plan(pairs.map(pair => pair.stretch), tubes), strands, forecast_above: 0)
  for pair in 0..count { expect not any_helps(moves_of(pair, plan), plan, strands) }
  expect weakest_pairs(plan, strands)
    .any(pair => not any_helps(swaps_of(pair, plan), plan, strands))
}

test "a large panel's weakest primer is helped where three pairs interfere" {
  // Most of these cling to one another, so their effects don't add up. The forecast sees no gain
  // in moving the last pair, which raises the weakest from 68.0%.
  clinging = [
    ("GGGAGCGTGCCACGTTCA", "ATAGTGAACGTGGCACGC"),
    ("AGGAGTGAACGTGGCACG", "TAGTGAACGTGGCACGCC"),
    ("ATGAACGTGGCACGCTCC", "AAGTGAACGTGGCACGCC"),
    ("TAGGCTGTGCTATGAAAG", "CGGCGTGCCACGTTCACT"),
  ]
  harmless = List.filled(small_panel, ("CACCAACACCCAACACCAACCA", "AACCCCACAAACCACCCAAACC"))
  pairs = samples.pairs(clinging + harmless)
  strands = Strands(pairs, energies_at(60.0))
  plan = improve(Plan(pairs.map(pair => pair.stretch), 2), strands)
  expect merit(strands, plan.tube_of, 2)[0] == 854
}
