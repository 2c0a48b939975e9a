// The equilibrium of a mixture of strands, in which any two may bind.
//
// If x[i] of strand i is free, then constants[i][j] × x[i] × x[j] of it is held by strand j. The
// equilibrium is the x at which each strand's free and held amounts add up to its total. That's
// also the one minimum of a convex function of ln x, and every step here lowers that function.
import graph
import math
import ./matrix { Matrix }

// Each strand's amounts add up to its total to within this share of it.
const tolerance = 1e-10

// With a larger binding constant, a free concentration could be too small for a float.
pub const max_constant = 1e217

// Real mixtures take a few rounds, and the worst that the tests draw take a few hundred.
const max_rounds = 100_000

// Two strands are solved together if their duplex could reach this share of the geometric mean of
// their free amounts. This only affects the speed.
const tight_coupling = 0.01

pub data NotSettled {}

// `totals` are in mol/L, and `constants`, which is symmetric, in L/mol.
pub data Mixture { totals: List<F64>, constants: Matrix } where constants.size == totals.size

// Returns each strand's free concentration.
pub fn Mixture.solve(self) -> List<F64> {
  claim if succeeds { @is_balanced(result) }

  clusters = @clusters(@totals, tight_coupling)
  var free = @totals
  if @has_large_cluster(clusters) and @settles_by_cores(edit free) { return free }
  if not @settles(edit free, clusters, max_rounds) { fail NotSettled {} }
  free
}

// Returns whether this many rounds were enough.
fn Mixture.settles(self, edit free: [F64], clusters: [List<Int>], rounds: Int) -> Bool {
  claim if result { @is_balanced(free) }

  for _ in 0..rounds {
    @balance_each(edit free)
    if @is_balanced(free) { return true }
    for cluster in clusters { @newton_step(cluster, edit free) }
  }

  false
}

// The sets of strands that are linked by tight binding. Most are just a primer and its site. With
// these amounts free, a link's duplex is above `coupling` times the geometric mean of its totals.
fn Mixture.clusters(self, free: [F64], coupling: F64) -> List<List<Int>> {
  weights = List.filled_by(free.size, strand => free[strand] / @totals[strand].sqrt())
  var linked = graph.UnionFind()
  for a in 0..@totals.size {
    for b, constant in @constants.row(a)[..a] {
      if constant * weights[a] * weights[b] > coupling { _ = linked.union(a, b) }
    }
  }

  var clusters = Map<Size, List<Int>>()
  for strand in 0..@totals.size { clusters.get_or_insert(linked.find(strand), []).push(strand) }
  clusters.values().filter(cluster => cluster.size > 1)
}

// How much of a strand is free or held by any other.
fn Mixture.accounted(self, strand: Int, free: [F64]) -> F64 {
  free[strand] * (1.0 + math.dot(@constants.row(strand), free))
}

fn Mixture.is_balanced(self, free: [F64]) -> Bool {
  for strand, total in @totals {
    if not @accounted(strand, free).is_near(total, tolerance * total) { return false }
  }

  true
}

// Balances one strand after another, each as if the rest stood still. That brings each to the right
// order of magnitude, but alone it takes forever for two strands that bind tightly to each other.
fn Mixture.balance_each(self, edit free: [F64]) {
  for strand, total in @totals {
    free[strand] = 0.0
    others = 1.0 + math.dot(@constants.row(strand), free)

    // The root of own × x² + others × x = total, in a form that can't cancel or overflow.
    own = @constants.at(strand, strand)
    free[strand] = 2.0 * total / others / (1.0 + (1.0 + 4.0 * own * total / others / others).sqrt())
  }
}

// Moves all the strands of a cluster at once, by Newton's method on ln x.
fn Mixture.newton_step(self, cluster: [Int], edit free: [F64]) {
  accounted = cluster.map(strand => @accounted(strand, free))

  // Tight binding makes this singular to within rounding, so the diagonal gets a little extra.
  slopes = Matrix.of(cluster.size, (i, j) => {
    held = @constants.at(cluster[i], cluster[j]) * free[cluster[i]] * free[cluster[j]]
    if i == j { held + accounted[i] * (1.0 + 1e-12) } else { held }
  })

  step = slopes.solve(List.filled_by(cluster.size, i => @totals[cluster[i]] - accounted[i]))

  // If no exponent would change by more than `reach`, this much of the step is sure to lower a sum
  // of exponentials. So there's no need for a line search, which the scarce strands wouldn't sway.
  var reach = F64.epsilon()
  for change in step { reach = max(reach, 2.0 * change.abs()) }
  damping = reach.log1p() / reach
  for i, change in step { free[cluster[i]] *= (damping * change).exp() }
}

// A primer that clings to an adapter tail links most of a tube into one cluster, and then each
// round is very slow. A cluster is large if it's over both this many strands and this share of them
// all.
const large_cluster = 64
const large_cluster_share = 0.25

fn Mixture.has_large_cluster(self, clusters: [List<Int>]) -> Bool {
  clusters.any(
    cluster => cluster.size > large_cluster and @share_of(cluster.size) > large_cluster_share
  )
}

fn Mixture.share_of(self, strand_count: Int) -> F64 { F64(strand_count) / F64(@totals.size) }

// Such a primer holds little of any one strand. A core joins only the strands that really hold this
// much of each other, going by the free amounts after a few rough rounds.
const strong_coupling = 0.3
const rough_rounds = 2

// If the cores have more of the strands than this, most are nearly used up, as by plentiful
// targets, and many competitors all but tie. Which is named would then depend on the way to the
// answer.
const max_core_share = 0.5

const quick_rounds = 30

// Tries a few quick rounds that solve only the cores together, and returns whether they were
// enough. If they weren't, the usual rounds can go on from `free`.
fn Mixture.settles_by_cores(self, edit free: List<F64>) -> Bool {
  claim if result { @is_balanced(free) }

  var rough = copy free
  for _ in 0..rough_rounds { @balance_each(edit rough) }
  cores = @clusters(rough, strong_coupling)
  if @share_of(cores.sum(core => core.size)) > max_core_share { return false }

  free = rough
  @settles(edit free, cores, quick_rounds)
}
