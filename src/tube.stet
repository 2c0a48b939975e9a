// One tube at equilibrium, and how each of its primers fares there.
import math
import ./equilibrium { Mixture }
import ./matrix { Matrix }
import ./strands { Strands, is_primer, per_pair, site_of }

// Within a tube, a strand is known by its place in `members`, which has its number in the panel.
pub type Tube { pub readonly members: List<Int>, mixture: Mixture, free: List<F64> }

pub fn Tube.new(strands: Strands, pairs: [Size]) -> Tube {
  members =
    List.filled_by(per_pair * pairs.size, at => per_pair * pairs[at / per_pair] + at % per_pair)
  mixture = Mixture {
    totals: members.map(strand => strands.concentrations[strand]),
    constants: Matrix.of(members.size, (a, b) => strands.constant(members[a], members[b])),
  }

  Tube { members, mixture, free: mixture.solve() }
}

pub fn Tube.primers(self) -> List<Int> {
  List.filled_by(@members.size, strand => strand).filter(is_primer)
}

// How much of one strand is held by another, in mol/L.
fn Tube.held(self, strand: Int, holder: Int) -> F64 {
  @mixture.constants.at(strand, holder) * @free[strand] * @free[holder]
}

// The primer's duplex with its own site, as a share of the scarcer of the two.
pub fn Tube.bound_share(self, primer: Int) -> F64 {
  site = site_of(primer)
  @held(primer, site) / min(@mixture.totals[primer], @mixture.totals[site])
}

// The share of the primer that's held by anything but its own site.
pub fn Tube.stuck_share(self, primer: Int) -> F64 {
  site = site_of(primer)
  row = @mixture.constants.row(primer)
  pull = math.dot(row[..site], @free[..site]) + math.dot(row[site + 1..], @free[site + 1..])
  pull * @free[primer] / @mixture.totals[primer]
}

pub data Shares { bound: F64, stuck: F64 }

pub fn Shares.plus(self, other: Shares, times: F64) -> Shares {
  Shares { bound: @bound + times * other.bound, stuck: @stuck + times * other.stuck }
}

// The shares of each primer, in order.
pub fn Tube.shares(self) -> List<Shares> {
  @primers().map(primer => Shares { bound: @bound_share(primer), stuck: @stuck_share(primer) })
}

// A strand that keeps a primer from its site, by holding `share` of the one that's `taken`.
pub data Competitor { strand: Int, taken: Int, share: F64 }

// The strand that holds the largest share of the primer or of its site, if any can bind them.
pub fn Tube.main_competitor(self, primer: Int) -> Competitor? {
  site = site_of(primer)
  var competitors = List<Competitor>()
  for (taken, intended) in [(primer, site), (site, primer)] {
    for strand in 0..@members.size {
      share = @held(taken, strand) / @mixture.totals[taken]
      if strand != intended and share > 0.0 {
        competitors.push(Competitor { strand, taken, share })
      }
    }
  }

  competitors.max_by(competitor => competitor.share)
}

// A share in tenths of a percent, which is how it's reported.
pub fn per_mille(share: F64) -> Int {
  (1000.0 * share).round().to_int(0, 1000) else panic("a share is from 0 to 1")
}
