// The whole job, from the user's pairs to the entries of the report. Its claims are the spec's
// rules.
part proofs/division

import ./dimers { Dimer, Dimers, counts_alike, lists_all }
import ./energies { Energies }
import ./listing { Entry, Parted, are_dimers_among, lists_each_once }
import ./panel { Pair }
import ./parting { Slack, shares_alike }
import ./plan { Clash, Crowd, Plan, cannot_be_divided, members, same_members }
import ./search { reaches }
import ./strands { Strands }
import ./tube { all_reach, costs_at_most }

// Every primer is listed once, under its own name and stretch, in a tube that was allowed.
spec fn lists_every_primer(entries: [Entry], pairs: [Pair], tubes: Int) -> Bool {
  lists_each_once(entries, pairs.size) and every entry in entries {
    entry.name == pairs[entry.pair].primers[entry.side].name
      and entry.stretch == pairs[entry.pair].stretch
      and 1 <= entry.tube <= tubes
  }
}

// Partners are together, and no base of a target is copied by two pairs in one tube.
spec fn respects_overlaps(entries: [Entry]) -> Bool {
  every a in entries {
    every b in entries {
      if a.pair == b.pair {
        a.tube == b.tube
      } else if a.stretch.overlaps(b.stretch) {
        a.tube != b.tube
      }
    }
  }
}

pub fn of(pairs: [Pair], energies: Energies, tubes: Int) -> List<Entry> {
  require tubes >= 0

  claim if succeeds {
    lists_every_primer(result, pairs, tubes) and respects_overlaps(result)
  }

  // A request is refused for lack of tubes only if no division exists.
  claim if fails Crowd(_) { cannot_be_divided(pairs.map(pair => pair.stretch), tubes) }

  // No primer is shown weaker than the weakest was before any swap.
  claim if succeeds
      and Plan(pairs.map(pair => pair.stretch), tubes) returns first
      and Strands(pairs, energies) returns strands {
    every least: Int {
      if reaches(first, strands, least) {
        every entry in result { all_reach([entry.shares], least) }
      }
    }
  }

  plan = Plan(pairs.map(pair => pair.stretch), tubes)
  strands = Strands(pairs, energies)
  listing.of(search.improve(plan, strands), strands)
}

// Parts the dimers at or below `limit`, which is in kcal/mol, and lists those that remain.
pub fn parting_dimers(
  pairs: [Pair],
  energies: Energies,
  tubes: Int,
  limit: F64,
  slack: Slack,
) -> Parted {
  require tubes >= 0

  claim if succeeds {
    lists_every_primer(result.entries, pairs, tubes) and respects_overlaps(result.entries)
  }

  claim if fails Crowd(_) { cannot_be_divided(pairs.map(pair => pair.stretch), tubes) }

  // Every dimer in a reported tube is listed once, under that tube, and nothing else is.
  claim if succeeds {
    are_dimers_among(result.dimers.map(each => each.dimer), result.entries, pairs, energies, limit)
      and every each in result.dimers { each.is_in_its_tube(result.entries) }
  }

  // There are no more than in the usual report's tubes, and that's the count that's given for them.
  claim if succeeds { result.dimers.size <= result.usual_count }
  claim if succeeds and of(pairs, energies, tubes) returns usual {
    any listed: List<Dimer> {
      are_dimers_among(listed, usual, pairs, energies, limit) and listed.size == result.usual_count
    }
  }

  // No primer is worse off than in the usual report by more than the slack.
  claim if succeeds and of(pairs, energies, tubes) returns usual {
    every was in usual {
      every now in result.entries {
        if now.pair == was.pair and now.side == was.side {
          costs_at_most(was.shares, now.shares, slack)
        }
      }
    }
  }

  first = Plan(pairs.map(pair => pair.stretch), tubes)
  strands = Strands(pairs, energies)
  usual_plan = search.improve(first, strands)
  dimers = Dimers(pairs, energies, limit)
  parted_plan = search.part_dimers(usual_plan, strands, dimers, slack)
  plan = parted_plan.renumbered()
  entries = listing.of(plan, strands)
  (before, left) = (dimers.under(usual_plan.tube_of), dimers.under(plan.tube_of))
  listed = listing.of_dimers(left, entries, pairs, energies)

  // Renumbering the tubes changes no count and no share, and both lists of dimers are complete.
  proof counts_alike(dimers, plan.tube_of, parted_plan.tube_of)
  proof shares_alike(plan.tube_of, parted_plan.tube_of, strands)
  proof lists_all(dimers, before, usual_plan.tube_of, energies, limit)
  proof lists_all(dimers, listed.map(each => each.dimer), plan.tube_of, energies, limit)
  Parted { entries, dimers: listed, usual_count: before.size }
}

// The pair has the same tube mates in both.
spec fn has_same_tube(tube_of: [Size], given: [Int], pair: Int) -> Bool {
  0 <= pair < given.size and tube_of.size == given.size and every other in 0..given.size {
    (tube_of[other] == tube_of[pair]) == (given[other] == given[pair])
  }
}

// The user's own division, where `given` has their number for each pair's tube.
pub fn keeping(pairs: [Pair], energies: Energies, tubes: Int, given: [Int]) -> List<Entry> {
  require tubes >= 0, given.size == pairs.size, given.all(tube => 1 <= tube <= tubes)

  claim if succeeds {
    lists_every_primer(result, pairs, tubes) and respects_overlaps(result)
  }

  // Each pair is shown in the tube that it was given.
  claim if succeeds {
    every entry in result { entry.tube == given[entry.pair] }
  }

  // Overlaps are a reason to refuse only if no division exists, or two pairs really clash.
  claim if fails Crowd(_) { cannot_be_divided(pairs.map(pair => pair.stretch), tubes) }

  claim if fails Clash(clash) { clash.is_real(pairs.map(pair => pair.stretch), given) }

  // A primer fares as it does in any division that the command could choose with the same tube.
  claim if succeeds and Strands(pairs, energies) returns strands {
    every chosen: Plan {
      every other: Entry {
        every entry in result {
          if other.is_true_to(chosen, strands)
              and (other.pair, other.side) == (entry.pair, entry.side)
              and has_same_tube(chosen.tube_of, given, entry.pair) {
            entry.fares_as(other)
          }
        }
      }
    }
  }

  plan = Plan.keeping(pairs.map(pair => pair.stretch), tubes, given)
  strands = Strands(pairs, energies)
  proof has_same_members(plan, given)
  listing.of_kept(plan, strands, given)
}

// The same, with its dimers at or below `limit`, which is in kcal/mol. None of them are parted.
pub fn keeping_dimers(
  pairs: [Pair],
  energies: Energies,
  tubes: Int,
  given: [Int],
  limit: F64,
) -> Parted {
  require tubes >= 0, given.size == pairs.size, given.all(tube => 1 <= tube <= tubes)

  claim if succeeds {
    keeping(pairs, energies, tubes, given) returns kept and identical(result.entries, kept)
  }

  claim if succeeds {
    are_dimers_among(result.dimers.map(each => each.dimer), result.entries, pairs, energies, limit)
      and every each in result.dimers { each.is_in_its_tube(result.entries) }
  }

  claim if succeeds { result.usual_count == result.dimers.size }

  plan = Plan.keeping(pairs.map(pair => pair.stretch), tubes, given)
  entries = listing.of_kept(plan, Strands(pairs, energies), given)
  dimers = Dimers(pairs, energies, limit)
  listed = listing.of_dimers(dimers.under(plan.tube_of), entries, pairs, energies)
  proof lists_all(dimers, listed.map(each => each.dimer), plan.tube_of, energies, limit)
  Parted { entries, dimers: listed, usual_count: listed.size }
}
