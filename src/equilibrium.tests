import random

fn two_strands(first: F64, second: F64, constant: F64) -> Mixture {
  Mixture {
    totals: [first, second],
    constants: Matrix.of(2, (i, j) => if i == j { 0.0 } else { constant }),
  }
}

test "two strands agree with the quadratic formula" {
  // With 2 µM and 1.5 µM, a duplex of 1 µM leaves 1 µM and 0.5 µM.
  free = two_strands(2e-6, 1.5e-6, 2e6).solve()
  expect free[0].is_near(1e-6, 1e-15) and free[1].is_near(0.5e-6, 1e-15)
}

test "a strand that binds itself" {
  free = Mixture { totals: [3e-6], constants: Matrix.of(1, (_, _) => 2e6) }.solve()
  expect free[0].is_near(1e-6, 1e-15)
}

test "equal amounts of two strands that bind tightly" {
  free = two_strands(2e-7, 2e-7, 5e18).solve()
  expect free.all(amount => amount.is_near(2e-13, 1e-16))
  expect two_strands(2e-7, 2e-7, max_constant).solve().all(amount => 0.0 < amount < 1e-16)
}

// Draws concentrations from all that the program accepts, or from a few so that many are equal.
fn random_mixture(edit rng: random.Rng, strongest: F64, has_ties: Bool) -> Mixture {
  size = rng.between(1, 14)
  density = rng.float()
  var totals = List<F64>(), drawn = List<F64>()
  for _ in 0..size {
    totals.push(
      if has_ties { [2e-7, 2e-7, 4e-7, 1e-15][rng.below(4)] } else { F64(1e-21).pow(rng.float()) }
    )
  }

  for _ in 0..size * size {
    drawn.push(if rng.chance(density) { strongest.pow(rng.float()) } else { 0.0 })
  }

  Mixture { totals, constants: Matrix.of(size, (i, j) => drawn[min(i, j) * size + max(i, j)]) }
}

fn expect_settled(mixture: Mixture) {
  free = mixture.solve()

  // Add up each duplex once. One of a strand with itself has half the constant, and two copies.
  var found = copy free
  for i in 0..free.size {
    for j in 0..=i {
      duplex = mixture.constants.at(i, j) * free[i] * free[j] / if i == j { 2.0 } else { 1.0 }
      found[i] += duplex
      found[j] += duplex
    }
  }

  for i, total in mixture.totals {
    expect free[i] > 0.0 and found[i].is_near(total, 2e-10 * total)
  }
}

test "any mixture settles, and no strand is lost or made up" (seed: u32, has_ties: Bool) {
  var rng = random.new(seed)
  for strongest in [1e6, 1e12, 1e30, max_constant] {
    expect_settled(random_mixture(edit rng, strongest, has_ties))
  }
}

// The first `clingers` strands bind all the others. The first `twos` neighbors bind more tightly.
fn linked_mixture(clingers: Int, clinging: F64, twos: Int, tighter: F64) -> Mixture {
  size = large_cluster + 2
  constants = Matrix.of(size, (i, j) => {
    if i != j and i / 2 == j / 2 and i / 2 < twos { return tighter }
    if (i < clingers) != (j < clingers) { clinging } else { 0.0 }
  })

  Mixture { totals: List.filled(size, 2e-7), constants }
}

test "so does one that's all one large cluster, whether or not the quick rounds are enough" {
  mixture = linked_mixture(each(1, 33), each(1e5, 1e9, 1e30), each(0, 3, 33), each(1e8, 1e40))
  expect mixture.clusters(mixture.totals, tight_coupling).map(each => each.size) == [66]
  expect_settled(mixture)
}

test "many strands settle when all bind a little too loosely to be solved together" {
  mixture = Mixture { totals: List.filled(100, 1e-6), constants: Matrix.of(100, (_, _) => 7500.0) }
  expect mixture.clusters(mixture.totals, tight_coupling).is_empty()

  // The free share f solves 0.75 f² + f = 1.
  expect mixture.solve().all(amount => amount.is_near(2e-6 / 3.0, 1e-15))
}
