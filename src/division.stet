// The whole job, from the user's pairs to the entries of the report. Its claims are the spec's
// rules.
import ./dimers { Dimers }
import ./energies { Energies }
import ./listing { DimerEntry, Entry, lists_each_once }
import ./panel { Pair }
import ./parting { Slack }
import ./plan { Crowd, Plan, is_division }
import ./search { reaches }
import ./strands { Strands }
import ./tube { all_reach }

pub fn of(pairs: [Pair], energies: Energies, tubes: Int) -> List<Entry> {
  require tubes >= 0

  // Every primer is listed once, under its own name and stretch, in a tube that was allowed.
  claim if succeeds {
    lists_each_once(result, pairs.size) and every entry in result {
      entry.name == pairs[entry.pair].primers[entry.side].name
        and entry.stretch == pairs[entry.pair].stretch
        and 1 <= entry.tube <= tubes
    }
  }

  // Partners are together, and no base of a target is copied by two pairs in one tube.
  claim if succeeds {
    every a in result {
      every b in result {
        if a.pair == b.pair {
          a.tube == b.tube
        } else if a.stretch.overlaps(b.stretch) {
          a.tube != b.tube
        }
      }
    }
  }

  // A request is refused for lack of tubes only if no division exists.
  claim if fails Crowd(_) {
    every tube_of: List<Size> {
      not is_division(pairs.map(pair => pair.stretch), tubes, tube_of)
    }
  }

  // No primer is shown weaker than the weakest was before any swap.
  claim if succeeds
      and Plan(pairs.map(pair => pair.stretch), tubes) returns first
      and Strands(pairs, energies) returns strands {
    every least: Int {
      if reaches(first, strands, least) {
        every entry in result { all_reach([entry.shares], least) }
      }
    }
  }

  plan = Plan(pairs.map(pair => pair.stretch), tubes)
  strands = Strands(pairs, energies)
  listing.of(search.improve(plan, strands), strands)
}

// `usual_count` is how many dimers there are in the division that `of` gives.
pub data Parted { entries: List<Entry>, dimers: List<DimerEntry>, usual_count: Size }

// Parts the dimers at or below `limit`, which is in kcal/mol, and lists those that remain.
pub fn parting_dimers(
  pairs: [Pair],
  energies: Energies,
  tubes: Int,
  limit: F64,
  slack: Slack,
) -> Parted {
  require tubes >= 0

  first = Plan(pairs.map(pair => pair.stretch), tubes)
  strands = Strands(pairs, energies)
  usual = search.improve(first, strands)
  dimers = Dimers(pairs, energies, limit)
  plan = search.part_dimers(usual, strands, dimers, slack).renumbered()
  entries = listing.of(plan, strands)
  Parted {
    entries,
    dimers: listing.of_dimers(dimers.under(plan.tube_of), entries, pairs, energies),
    usual_count: dimers.under(usual.tube_of).size,
  }
}
