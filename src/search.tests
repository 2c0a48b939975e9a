import random
import ./samples { clingy_pairs, energies_at }
import ./solving { all_shares }
import ./tube { per_mille }

// Each primer's bound and stuck shares as they'd be shown, in the order of the pairs.
fn shown_shares(strands: Strands, tube_of: [Size]) -> List<(Int, Int)> {
  all_shares(strands, tube_of).map(each => (per_mille(each.bound), per_mille(each.stuck)))
}

// Every primer's bound share from the weakest up, and then minus the total that's stuck. So the
// greater list is the better division.
fn merit(strands: Strands, tube_of: [Size]) -> List<Int> {
  shown = shown_shares(strands, tube_of)
  shown.map(each => each.0).sorted() + [-shown.sum(each => each.1)]
}

// In these panels, a pair can only overlap the next one.
fn has_overlap(plan: Plan, tube_of: [Size]) -> Bool {
  for pair in 1..tube_of.size {
    if tube_of[pair] == tube_of[pair - 1]
        and plan.stretches[pair].start <= plan.stretches[pair - 1].end {
      return true
    }
  }

  false
}

// The divisions with this pair in each of the tubes.
fn moves_of(pair: Int, plan: Plan) -> List<List<Size>> {
  List.filled_by(plan.tube_count, tube => {
    var moved = copy plan.tube_of
    moved[pair] = Size(tube)
    moved
  })
}

// The divisions in which this pair has changed places with another.
fn swaps_of(pair: Int, plan: Plan) -> List<List<Size>> {
  List.filled_by(plan.tube_of.size, other => {
    var swapped = copy plan.tube_of
    swapped.swap(pair, other)
    swapped
  })
}

fn any_helps(divisions: [List<Size>], plan: Plan, strands: Strands) -> Bool {
  reached = merit(strands, plan.tube_of)
  divisions.any(tube_of => not has_overlap(plan, tube_of) and merit(strands, tube_of) > reached)
}

type PairCount = Size where 1 <= it <= 7
type TubeCount = Size where 2 <= it <= 3

test "the weakest is no worse off, and no move or swap that's left would help" (
  seed: u32,
  count: PairCount,
  tubes: TubeCount,
) {
  var rng = random.new(seed)
  pairs = clingy_pairs(edit rng, count)
  strands = Strands(pairs, energies_at(60.0))
  start = Plan(pairs.map(pair => pair.stretch), tubes)
  plan = improve(start, strands)
  reached = merit(strands, plan.tube_of)
  expect not has_overlap(plan, plan.tube_of)
  expect reached[0] >= merit(strands, start.tube_of)[0]

  for pair in 0..count {
    expect not any_helps(moves_of(pair, plan) + swaps_of(pair, plan), plan, strands)
  }
}

test "primers that cling together are parted, even if both still bind all of their target" {
  pairs = samples.three_pairs()
  start = Plan(pairs.map(pair => pair.stretch), 2)
  plan = improve(start, Strands(pairs, energies_at(each(45.0, 70.0))))
  expect start.tube_of[0] == start.tube_of[2]
  expect plan.tube_of[0] != plan.tube_of[2]
}

test "with a forecast too, the weakest is no worse off" (
  seed: u32,
  count: PairCount,
  tubes: TubeCount,
) {
  var rng = random.new(seed)
  pairs = clingy_pairs(edit rng, count)
  strands = Strands(pairs, energies_at(60.0))
  start = Plan(pairs.map(pair => pair.stretch), tubes)
  plan = improve(start, strands, forecast_above: 0)
  expect not has_overlap(plan, plan.tube_of)
  expect merit(strands, plan.tube_of) >= merit(strands, start.tube_of)
}

// The pairs that have a primer with the lowest share that would be shown.
fn weakest_pairs(plan: Plan, strands: Strands) -> List<Size> {
  bound = shown_shares(strands, plan.tube_of).map(each => each.0)
  List
    .filled_by(plan.tube_of.size, pair => Size(pair))
    .filter(pair => bound[2 * pair..2 * pair + 2].min() == bound.min())
}

test "whatever the forecast says, no move is left that would help, nor a swap of the weakest" (
  seed: u32,
  count: PairCount,
  tubes: TubeCount,
) {
  var rng = random.new(seed)
  pairs = samples.tangled_pairs(edit rng, count)
  strands = Strands(pairs, energies_at(60.0))
  plan = improve(Plan(pairs.map(pair => pair.stretch), tubes), strands, forecast_above: 0)
  for pair in 0..count { expect not any_helps(moves_of(pair, plan), plan, strands) }
  expect weakest_pairs(plan, strands)
    .any(pair => not any_helps(swaps_of(pair, plan), plan, strands))
}

test "a large panel's weakest primer is helped where three pairs interfere" {
  // Most of these cling to one another, so their effects don't add up. The forecast sees no gain
  // in moving the last pair, which raises the weakest from 68.0%.
  clinging = [
    ("GGGAGCGTGCCACGTTCA", "ATAGTGAACGTGGCACGC"),
    ("AGGAGTGAACGTGGCACG", "TAGTGAACGTGGCACGCC"),
    ("ATGAACGTGGCACGCTCC", "AAGTGAACGTGGCACGCC"),
    ("TAGGCTGTGCTATGAAAG", "CGGCGTGCCACGTTCACT"),
  ]
  harmless = List.filled(small_panel, ("CACCAACACCCAACACCAACCA", "AACCCCACAAACCACCCAAACC"))
  pairs = samples.pairs(clinging + harmless)
  strands = Strands(pairs, energies_at(60.0))
  plan = improve(Plan(pairs.map(pair => pair.stretch), 2), strands)
  expect merit(strands, plan.tube_of)[0] == 854
}

// The most that any primer loses, from one division to another.
fn worst_loss(strands: Strands, before: [Size], after: [Size]) -> Int {
  (was, now) = (shown_shares(strands, before), shown_shares(strands, after))
  List.filled_by(was.size, at => max(was[at].0 - now[at].0, now[at].1 - was[at].1)).max()
    else panic("there are primers")
}

// Sends these pairs across between two tubes, and then any pair that one of them lands on.
fn forced_across(first: [Size], one: Size, other: Size, plan: Plan) -> List<Size> {
  var tube_of = copy plan.tube_of, moved = Set<Size>(), waiting = copy first
  while waiting.pop() is some(pair) {
    if moved.has(pair) { continue }
    moved.add(pair)
    tube_of[pair] = if tube_of[pair] == one { other } else { one }
    for each, stretch in plan.stretches {
      if tube_of[each] == tube_of[pair] and stretch.overlaps(plan.stretches[pair]) {
        waiting.push(each)
      }
    }
  }

  tube_of
}

fn forced_moves(plan: Plan) -> List<List<Size>> {
  var divisions = List<List<Size>>()
  for pair, own in plan.tube_of {
    for tube in 0..plan.tube_count { divisions.push(forced_across([pair], own, tube, plan)) }
  }

  divisions
}

fn forced_swaps(plan: Plan) -> List<List<Size>> {
  var divisions = List<List<Size>>()
  for pair, own in plan.tube_of {
    for other, tube in plan.tube_of[..pair] {
      divisions.push(forced_across([pair, other], own, tube, plan))
    }
  }

  divisions
}

fn expect_parted(seed: u32, count: Size, tubes: Size, is_large: Bool) {
  var rng = random.new(seed)
  pairs = samples.extending_pairs(edit rng, count)
  energies = energies_at(F64(rng.between(50, 62)))
  slack = [0, 1, 10, 50, 1000][rng.below(5)]
  (strands, dimers) = (Strands(pairs, energies), Dimers(pairs, energies, -2.0))
  forecast_above = if is_large { 0 } else { small_panel }
  usual = improve(Plan(pairs.map(pair => pair.stretch), tubes), strands, forecast_above)
  plan = part_dimers(usual, strands, dimers, slack, forecast_above)
  (left, reached) = (dimers.under(plan.tube_of).size, merit(strands, plan.tube_of))
  expect not has_overlap(plan, plan.tube_of)
  expect worst_loss(strands, usual.tube_of, plan.tube_of) <= slack
  expect left <= dimers.under(usual.tube_of).size
  expect left < dimers.under(usual.tube_of).size or reached >= merit(strands, usual.tube_of)

  // Among ties, a large panel is only sure to have tried the moves.
  moves = forced_moves(plan)
  for tube_of in moves + forced_swaps(plan) {
    if worst_loss(strands, usual.tube_of, tube_of) > slack { continue }
    expect dimers.under(tube_of).size >= left
    if dimers.under(tube_of).size == left and (not is_large or moves.has(tube_of)) {
      expect merit(strands, tube_of) <= reached
    }
  }
}

test "dimers are parted within the slack, until no move or swap would part more" (
  seed: u32,
  count: PairCount,
  tubes: TubeCount,
  is_large: Bool,
) {
  expect_parted(seed, count, tubes, is_large)
}

test "nor is one left that a recheck opened the way to" {
  expect_parted(1275614564, 16, 3, is_large: true)
}
