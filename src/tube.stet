// One tube at equilibrium, and how each of its primers fares there.
import math
import ./equilibrium { Mixture }
import ./matrix { Matrix }
import ./numbering {
  primer_at, primer_in_panel, site_beside, site_of, strand_in_panel, strand_of, strands_per_pair,
}
import ./strands { Strands }

// Its primers and strands are numbered among its own pairs. `members` has each strand's number in
// the panel.
pub type Tube {
  pub readonly members: List<Int>,
  kinds: List<Size>,  // of each primer
  strands_by_kind: Map<Int, List<Int>>,
  mixture: Mixture,
  free: List<F64>,
}

pub fn Tube.new(strands: Strands, pairs: [Size]) -> Tube {
  // It holds all the strands of these pairs, and no others.
  claim if succeeds {
    result.members.size == strands_per_pair * pairs.size and every at, strand in result.members {
      strand == strands_per_pair * pairs[at / strands_per_pair] + at % strands_per_pair
    }
  }

  members = List.filled_by(strands_per_pair * pairs.size, strand => strand_in_panel(pairs, strand))
  mixture = Mixture {
    totals: members.map(strand => strands.concentrations[strand]),
    constants: Matrix.of(members.size, (a, b) => strands.constant(members[a], members[b])),
  }

  kinds = List.filled_by(
    2 * pairs.size,
    primer => strands.kinds.of_primer[primer_in_panel(pairs, primer)],
  )
  var strands_by_kind = Map<Int, List<Int>>()
  for primer, kind in kinds {
    strands_by_kind.get_or_insert(kind, []).push(strand_of(primer))
  }

  Tube { members, kinds, strands_by_kind, mixture, free: mixture.solve() }
}

pub fn Tube.primer_count(self) -> Int { @members.size / 2 }

// How much of one strand is held by another, in mol/L.
fn Tube.held(self, strand: Int, holder: Int) -> F64 {
  @mixture.constants.at(strand, holder) * @free[strand] * @free[holder]
}

// The strands of the primers of its kind in this tube, including its own. Two pairs may list the
// same primer, and then its molecules do the job of either.
fn Tube.copies(self, primer: Int) -> [Int] {
  @strands_by_kind.get(@kinds[primer]) else panic("every primer is listed under its kind")
}

// The primer's duplex with its own site, as a share of the scarcer of the two.
pub fn Tube.bound_share(self, primer: Int) -> F64 {
  (copies, site) = (@copies(primer), site_of(primer))
  duplex = copies.sum(each => @held(site, each))
  duplex / min(copies.sum(each => @mixture.totals[each]), @mixture.totals[site])
}

// The share of the primer that's held by anything but the sites that it's listed for.
pub fn Tube.stuck_share(self, primer: Int) -> F64 {
  strand = strand_of(primer)
  held = @free[strand] * math.dot(@mixture.constants.row(strand), @free)
  on_target = @copies(primer).sum(each => @held(strand, site_beside(each)))
  (held - on_target) / @mixture.totals[strand]
}

pub data Shares { bound: F64, stuck: F64 }

pub fn Shares.plus(self, other: Shares, times: F64) -> Shares {
  Shares { bound: @bound + times * other.bound, stuck: @stuck + times * other.stuck }
}

// The shares of each primer, in order.
pub fn Tube.shares(self) -> List<Shares> {
  claim result.size == @members.size / 2

  List.filled_by(@primer_count(), primer => Shares {
    bound: @bound_share(primer),
    stuck: @stuck_share(primer),
  })
}

// For claims: the shares in a tube of just these pairs, or none if it can't be solved.
pub fn solved(strands: Strands, pairs: [Size]) -> List<Shares>? {
  Tube(strands, pairs).shares() catch _ { none }
}

// A strand that keeps a primer from its site, by holding `share` of the one that's `taken`.
pub data Competitor { strand: Int, taken: Int, share: F64 }

// The strand that holds the largest share of the primer or of its site, if any can bind them.
pub fn Tube.main_competitor(self, primer: Int) -> Competitor? {
  (own, site) = (strand_of(primer), site_of(primer))
  var competitors = List<Competitor>()
  for (taken, intended) in [(own, [site][..]), (site, @copies(primer))] {
    for strand in 0..@members.size {
      // All the listings of one primer are one competitor. A tie goes to the first of them.
      holders: List<Int> = if primer_at(strand) is some(rival) {
        copy @copies(rival)
      } else {
        [strand]
      }

      share = holders.sum(holder => @held(taken, holder)) / @mixture.totals[taken]
      if not intended.has(strand) and share > 0.0 {
        competitors.push(Competitor {
          strand: if holders.has(own) { own } else { strand },
          taken,
          share,
        })
      }
    }
  }

  competitors.max_by(competitor => competitor.share)
}

// A share in tenths of a percent, which is how it's reported.
pub fn per_mille(share: F64) -> Int {
  checked_per_mille(share) else panic("a share is from 0 to 1")
}

fn checked_per_mille(share: F64) -> Int? { (1000.0 * share).round().to_int(0, 1000) }

// Each of these primers would be reported with at least this many tenths of a percent bound.
pub spec fn all_reach(primers: [Shares], least: Int) -> Bool {
  every each in primers {
    checked_per_mille(each.bound) is some(bound) and bound >= least
  }
}

// As they'd be reported, the bound share falls and the stuck share rises by at most this many
// tenths of a percent.
pub spec fn costs_at_most(before: Shares, after: Shares, slack: Int) -> Bool {
  (if checked_per_mille(before.bound) is some(was) {
    checked_per_mille(after.bound) is some(now) and now >= was - slack
  })
    and if checked_per_mille(before.stuck) is some(was) {
      checked_per_mille(after.stuck) is some(now) and now <= was + slack
    }
}
