import random

type Position = Size where it <= 9
data Drawn { is_second_target: Bool, from: Position, to: Position }
type Few = List<Drawn> where it.size <= 6
type TubeCount = Size where 1 <= it <= 3

fn Drawn.stretch(self) -> Stretch {
  Stretch { target: Int(@is_second_target), start: min(@from, @to), end: max(@from, @to) }
}

fn on_one_target(ends: [(Size, Size)]) -> List<Stretch> {
  ends.map(((start, end)) => Stretch { target: 0, start, end })
}

// Whether no base is copied twice in one tube.
fn keeps_apart(stretches: [Stretch], tube_of: [Int]) -> Bool {
  var copied = Set<(Int, Int, Int)>()
  for pair, stretch in stretches {
    for position in stretch.start..=stretch.end {
      if copied.has((tube_of[pair], stretch.target, position)) { return false }
      copied.add((tube_of[pair], stretch.target, position))
    }
  }

  true
}

fn can_be_divided(stretches: [Stretch], tubes: Int) -> Bool {
  for code in 0..tubes.pow(stretches.size) {
    tube_of = List.filled_by(stretches.size, pair => code / tubes.pow(pair) % tubes)
    if keeps_apart(stretches, tube_of) { return true }
  }

  false
}

test "there's a plan exactly when some division works" (drawn: Few, tubes: TubeCount) {
  stretches = drawn.map(each => each.stretch())
  plan = Plan(stretches, tubes) catch crowd {
    expect not can_be_divided(stretches, tubes)
    expect Plan(stretches, crowd.pairs.size) succeeds
    return
  }

  expect keeps_apart(stretches, plan.tube_of.map(tube => Int(tube)))
}

test "a long list needs just as many tubes as its most copied base has pairs" (seed: u32) {
  var rng = random.new(seed), stretches = List<Stretch>(), copies = Map<(Int, Int), Int>()
  for _ in 0..rng.between(20, 80) {
    (target, start) = (rng.below(3), rng.between(1, 100))
    stretch = Stretch { target, start, end: start + rng.below(20) }
    for position in stretch.start..=stretch.end { copies.increment((target, position)) }
    stretches.push(stretch)
  }

  needed = copies.values().max() else panic("there are stretches")
  expect keeps_apart(stretches, Plan(stretches, needed).tube_of.map(tube => Int(tube)))
  expect Plan(stretches, needed - 1) fails Crowd(crowd) and crowd.pairs.size == needed
}

test "a tiled target fits two tubes, in whatever order it's listed" {
  stretches = on_one_target([(1, 10), (28, 40), (9, 20), (19, 30)])
  expect Plan(stretches, 2).tube_of == [0, 1, 1, 0]
  expect Plan(stretches, 1) fails Crowd { target: 0, position: 28, pairs: [1, 3] }
}

test "pairs are spread evenly, and spare tubes aren't used" {
  stretches = on_one_target([(1, 2), (3, 4), (5, 6), (7, 8)])
  expect Plan(stretches, 2).pairs_in(1) == [1, 3]
  expect Plan(stretches, 1_000_000_000_000).tube_count == 4
}

test "a chain of overlapping pairs changes sides together" {
  var plan = Plan(on_one_target([(1, 10), (9, 20), (19, 30), (50, 60)]), 2)
  expect plan.tube_of == [0, 1, 0, 1]
  expect plan.groups(0, 1) == [[0, 2, 1], [3]]

  swap = Swap { one: 0, other: 1, movers: [0, 2, 1] }
  expect plan.pairs_after(swap, 1) == [0, 2, 3]
  plan.apply(swap)
  expect plan.tube_of == [1, 0, 1, 1]
}

test "any group can change sides, one after another" (drawn: Few) {
  stretches = drawn.map(each => each.stretch())
  var plan = Plan(stretches, 3) catch _ { return }
  for one in 0..plan.tube_count {
    for other in 0..one {
      for movers in plan.groups(one, other) {
        plan.apply(Swap { one, other, movers })
        expect keeps_apart(stretches, plan.tube_of.map(tube => Int(tube)))
      }
    }
  }
}

// The pairs that are reached from one by stepping along overlaps, in order.
fn chain_from(first: Size, among: [Size], stretches: [Stretch]) -> List<Size> {
  var reached: List<Size> = [first]
  while among.first_where(
    q => not reached.has(q) and reached.any(p => stretches[p].overlaps(stretches[q]))
  ) is some(next) {
    reached.push(next)
  }

  reached.sorted()
}

test "a group is just one chain of overlaps, and each pair is in one group" (drawn: List<Drawn>) {
  stretches = drawn.map(each => each.stretch())
  plan = Plan(stretches, 3) catch crowd { Plan(stretches, crowd.pairs.size) }
  for one in 0..plan.tube_count {
    for other in 0..one {
      both = plan.pairs_in(one) + plan.pairs_in(other)
      groups = plan.groups(one, other)
      expect groups.flat_map(group => group).sorted() == both.sorted()
      for group in groups {
        expect group.sorted() == chain_from(group[0], both, stretches)
      }
    }
  }
}

test "tubes are renumbered in the order of their earliest pairs" {
  stretches = on_one_target([(1, 2), (3, 4), (5, 6), (7, 8), (9, 10)])
  plan = Plan { stretches, tube_count: 4, tube_of: [3, 1, 3, 2, 1] }
  expect plan.renumbered().tube_of == [0, 1, 0, 2, 1]
}

test "given tubes are kept, in order, unless a base is copied twice in one" (
  drawn: Few,
  tubes: TubeCount,
  seed: u32,
) {
  var rng = random.new(seed), given = List<Int>()
  for _ in drawn { given.push(rng.between(1, tubes)) }
  stretches = drawn.map(each => each.stretch())

  if not can_be_divided(stretches, tubes) {
    expect Plan.keeping(stretches, tubes, given) fails Crowd(_)
  } else if not keeps_apart(stretches, given) {
    expect Plan.keeping(stretches, tubes, given) fails Clash(_)
  } else {
    tube_of = Plan.keeping(stretches, tubes, given).tube_of
    for p in 0..given.size {
      for q in 0..given.size { expect (tube_of[p] < tube_of[q]) == (given[p] < given[q]) }
    }
  }
}

test "a clash names the first pair that overlaps an earlier one in its tube, and the earliest" {
  stretches = on_one_target([(1, 10), (20, 30), (21, 45), (40, 50), (30, 40), (5, 15)])
  expect Plan.keeping(stretches, 7, [7, 7, 2, 7, 7, 7]) fails Clash(clash)
    and clash == Clash { earlier: 1, later: 4, tube: 7 }
}
