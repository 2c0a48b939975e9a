// How a swap would change the number of dimers, worked out from just the primers that move.
import ./dimers { Dimers }
import ./kinds { Kinds }
import ./numbering { pair_of, primers_of }
import ./plan { Plan, Swap }

pub type Tally {
  partners: List<List<Size>>,  // for each kind, those that it makes a dimer with
  listings: List<List<Int>>,   // for each tube, how many primers it has of each kind
}

pub fn Tally.new(dimers: Dimers, plan: Plan) -> Tally {
  var partners = List.filled(dimers.kinds.of_primer.size, List<Size>())

  // With all the pairs in one tube, any two kinds' dimer is there once.
  for dimer in dimers.under(List.filled(plan.tube_of.size, 0)) {
    partners[dimer.extending].push(dimer.template)
    partners[dimer.template].push_unique(dimer.extending)
  }

  var tally = Tally { partners, listings: List.filled(plan.tube_count, []) }
  for tube in 0..plan.tube_count { tally.follow(plan, tube, dimers.kinds) }
  tally
}

// Catches up with a change to a tube's pairs.
pub fn Tally.follow(edit self, plan: Plan, tube: Size, kinds: Kinds) {
  var listings = List.filled(kinds.of_primer.size, 0)
  for primer, kind in kinds.of_primer {
    if plan.tube_of[pair_of(primer)] == tube { listings[kind] += 1 }
  }

  @listings[tube] = listings
}

// It's negative if the swap would leave fewer dimers.
pub fn Tally.added_by(self, plan: Plan, swap: Swap, kinds: Kinds) -> Int {
  @added_to(swap.one, plan, swap, kinds) + @added_to(swap.other, plan, swap, kinds)
}

// A kind's dimers come with the first of its primers to arrive, and go with the last to leave.
fn Tally.added_to(self, tube: Size, plan: Plan, swap: Swap, kinds: Kinds) -> Int {
  var listings = copy @listings[tube], added = 0
  for pair in swap.movers {
    for primer in primers_of(pair) {
      kind = kinds.of_primer[primer]
      if plan.tube_of[pair] == tube {
        if listings[kind] == 1 { added -= @partners[kind].count(each => listings[each] > 0) }
        listings[kind] -= 1
      } else {
        listings[kind] += 1
        if listings[kind] == 1 { added += @partners[kind].count(each => listings[each] > 0) }
      }
    }
  }

  added
}
