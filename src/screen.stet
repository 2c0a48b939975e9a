// A quick test that a swap would cost some primer more than the slack, which saves solving it.
//
// It supposes that every primer stays within the slack. Then each has at least a known amount free,
// whichever tube it's in, and that amount pulls on the tube's other strands. If those pulls alone
// would take a primer past the slack, the swap can't be within it. So unlike the forecast, this
// never turns down a swap that solving would allow.
import parallel
import ./numbering { primers_of, site_of, strand_of }
import ./parting { Terms }
import ./plan { Plan, Swap }
import ./strands { Strands }
import ./tube { per_mille }

// A share is shown to the nearest 0.1%. The little extra covers the solver's error, and rounding
// here.
const leeway = 0.0005 + 1e-6

// A greater pull counts as this, so that taking it from a sum leaves the rest accurate. That can
// only let more swaps through to be solved.
const max_pull = 1e3

// What holds of a primer while it's within the slack. The first three are shares.
type Limits {
  least_bound: F64,
  most_stuck: F64,
  least_free: F64,
  site_constant: F64,
  site_total: F64,
  // the most that a supply can be off by, once a far larger copy is taken from it
  supply_error: F64,
}

// What some primers do to one. A pull is the amount of a strand that's held for each that's free.
type Pulls {
  on_primer: F64 = 0.0,
  on_site: F64 = 0.0,  // by the primers with other sequences
  supply: F64 = 0.0,   // the total of those with the same sequence, in mol/L
}

fn Pulls.plus(self, other: Pulls, times: F64) -> Pulls {
  Pulls {
    on_primer: @on_primer + times * other.on_primer,
    on_site: @on_site + times * other.on_site,
    supply: @supply + times * other.supply,
  }
}

pub type Screen {
  limits: List<Limits>,        // for each primer
  by_pair: List<List<Pulls>>,  // each pair's least pulls on each primer
  by_tube: List<List<Pulls>>,  // and their sums
}

pub fn Screen.new(terms: Terms, plan: Plan, strands: Strands) -> Screen {
  limits = List.filled_by(terms.usual.size, primer => limits_of(primer, terms, strands))
  by_pair = parallel.filled_by(plan.tube_of.size, pair => List.filled_by(limits.size, primer => {
    [forward, backward] = primers_of(pair)
    pulls_of(forward, primer, limits, strands)
      .plus(pulls_of(backward, primer, limits, strands), times: 1.0)
  }))

  var screen = Screen { limits, by_pair, by_tube: List.filled(plan.tube_count, []) }
  for tube in 0..plan.tube_count { screen.follow(plan, tube) }
  screen
}

fn limits_of(primer: Int, terms: Terms, strands: Strands) -> Limits {
  (usual, strand) = (terms.usual[primer], strand_of(primer))
  most_stuck = F64(per_mille(usual.stuck) + terms.slack) / 1000.0 + leeway

  // What isn't stuck is free, or else on the site of a pair that lists the same sequence.
  var most_on_sites = 0.0, all_copies = 0.0
  for each in strands.kinds.copies(primer) {
    total = strands.concentrations[strand_of(each)]
    all_copies += total
    most_on_sites = max(most_on_sites, strands.concentrations[site_of(each)] / total)
  }

  Limits {
    least_bound: max(F64(per_mille(usual.bound) - terms.slack) / 1000.0 - leeway, 0.0),
    most_stuck,
    least_free: max(1.0 - most_stuck - most_on_sites, 0.0),
    site_constant: strands.constant(strand, site_of(primer)),
    site_total: strands.concentrations[site_of(primer)],
    supply_error: 1e-10 * all_copies,
  }
}

fn pulls_of(puller: Int, primer: Int, limits: [Limits], strands: Strands) -> Pulls {
  (holder, strand) = (strand_of(puller), strand_of(primer))
  free = limits[puller].least_free * strands.concentrations[holder]
  on_primer = min(strands.constant(holder, strand) * free, max_pull)
  if strands.kinds.of_primer[puller] == strands.kinds.of_primer[primer] {
    Pulls { on_primer, supply: strands.concentrations[holder] }
  } else {
    Pulls { on_primer, on_site: min(strands.constant(holder, site_of(primer)) * free, max_pull) }
  }
}

// Catches up with a change to a tube's pairs.
pub fn Screen.follow(edit self, plan: Plan, tube: Size) {
  var sums = List.filled(@limits.size, Pulls {})
  for pair in plan.pairs_in(tube) {
    for primer, pulls in @by_pair[pair] { sums[primer] = sums[primer].plus(pulls, times: 1.0) }
  }

  @by_tube[tube] = sums
}

pub fn Screen.rules_out(self, plan: Plan, swap: Swap) -> Bool {
  // A mover is the likeliest to suffer.
  for pair in swap.movers {
    if @harms(pair, swap.opposite(plan.tube_of[pair]), plan, swap) { return true }
  }

  for pair, tube in plan.tube_of {
    is_staying = (tube == swap.one or tube == swap.other) and not swap.movers.has(pair)
    if is_staying and @harms(pair, tube, plan, swap) { return true }
  }

  false
}

// `tube` is where the pair is after the swap.
fn Screen.harms(self, pair: Size, tube: Size, plan: Plan, swap: Swap) -> Bool {
  for primer in primers_of(pair) {
    var pulls = @by_tube[tube][primer]
    for mover in swap.movers {
      is_leaving = plan.tube_of[mover] == tube
      pulls = pulls.plus(@by_pair[mover][primer], times: if is_leaving { -1.0 } else { 1.0 })
    }

    if @limits[primer].are_broken_by(pulls) { return true }
  }

  false
}

fn Limits.are_broken_by(self, pulls: Pulls) -> Bool {
  if @least_free * pulls.on_primer > @most_stuck { return true }

  // What's left beside the least duplex is all that could be free, and it has to sustain that
  // duplex.
  duplex = @least_bound * min(pulls.supply - @supply_error, @site_total)
  free_primer = (pulls.supply + @supply_error - duplex) / (1.0 + pulls.on_primer)
  free_site = (@site_total - duplex) / (1.0 + pulls.on_site)
  @site_constant * free_primer * free_site < duplex
}
