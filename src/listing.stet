// What the user is told about each primer and each dimer, before it's laid out.
import ./alignment { BasePair }
import ./dimers { Dimer, are_dimers_of }
import ./dna { Base }
import ./energies { Energies }
import ./kinds { are_sequences_of }
import ./numbering { Side, pair_of, primer_of, side_of, site_of, strand_of }
import ./panel { Pair, numbered_primer }
import ./parting { shares_under }
import ./plan { Plan, members }
import ./strands { Strands }
import ./stretch { Stretch }
import ./tube { Shares, Tube, solved }

pub data Entry {
  tube: Int,  // the user's own number, or else counting from 1 and leaving out the empty ones
  pair: Size,
  side: Side,
  name: Text,
  stretch: Stretch,
  energy: F64,  // with its own site
  shares: Shares,
  competitor: Rival?,
}

// A primer's main competitor, and the share that it takes.
pub data Rival { name: Text, energy: F64, share: F64 }

// Each primer of this many pairs has just one entry, and there are no others.
pub spec fn lists_each_once(entries: [Entry], pair_count: Int) -> Bool {
  entries.all_distinct(entry => (entry.pair, entry.side))
    and (every entry in entries { entry.pair < pair_count })
    and every pair in 0..pair_count { is_listed(entries, pair) }
}

spec fn is_listed(entries: [Entry], pair: Int) -> Bool {
  (any entry in entries { entry.pair == pair and entry.side == 0 })
    and any entry in entries { entry.pair == pair and entry.side == 1 }
}

// The entry has its primer's name, stretch and energy, and the shares and the main competitor that
// solving its whole tube gives it.
pub spec fn Entry.is_true_to(self, plan: Plan, strands: Strands) -> Bool {
  if @pair >= plan.tube_of.size { return false }
  pairs = members(plan.tube_of, plan.tube_of[@pair])
  primer = primer_of(@pair, @side)
  strands.names.get(strand_of(primer)) == @name
    and @stretch == plan.stretches[@pair]
    and identical(@energy, strands.energy(strand_of(primer), site_of(primer)))
    and solved(strands, pairs) is some(shares)
    and any at in 0..pairs.size {
      pairs[at] == @pair
        and shares.get(2 * at + @side) is some(own)
        and identical(@shares, own)
        and identical(@competitor, rival_among(pairs, 2 * at + @side, strands))
    }
}

// The same shares, energy and main competitor.
pub spec fn Entry.fares_as(self, other: Entry) -> Bool {
  identical(@shares, other.shares)
    and identical(@energy, other.energy)
    and identical(@competitor, other.competitor)
}

// Two entries have the same tube exactly when the division puts their pairs together.
pub spec fn has_tubes_of(entries: [Entry], tube_of: [Size]) -> Bool {
  every a in entries {
    every b in entries {
      (a.tube == b.tube) == (tube_of.get(a.pair) == tube_of.get(b.pair))
    }
  }
}

pub fn of(plan: Plan, strands: Strands) -> List<Entry> {
  claim if succeeds { lists_each_once(result, plan.tube_of.size) }
  claim if succeeds { has_tubes_of(result, plan.tube_of) }
  claim if succeeds {
    every entry in result {
      1 <= entry.tube <= plan.tube_count and entry.is_true_to(plan, strands)
    }
  }

  // Each primer has the shares that solving its whole tube gives it.
  claim if succeeds {
    every entry in result {
      identical(
        shares_under(plan.tube_of, strands, 2 * entry.pair + entry.side),
        some(entry.shares),
      )
    }
  }

  var entries = List<Entry>(), number = 0
  for tube in 0..plan.tube_count {
    invariant every entry in entries {
      1 <= entry.tube <= number
        and entry.is_true_to(plan, strands)
        and plan.tube_of[entry.pair] < tube
    }

    invariant every pair, its_tube in plan.tube_of {
      if its_tube < tube { is_listed(entries, pair) }
    }

    if plan.pairs_in(tube).is_empty() { continue }
    number += 1
    entries.append(of_tube(plan, strands, tube, number))
  }

  entries
}

// The same, but under the user's own numbers, which `given` has for each pair's tube.
pub fn of_kept(plan: Plan, strands: Strands, given: [Int]) -> List<Entry> {
  of(plan, strands).map(entry => Entry { ..entry, tube: given[entry.pair] })
}

fn of_tube(plan: Plan, strands: Strands, which: Int, number: Int) -> List<Entry> {
  claim if succeeds {
    every entry in result {
      entry.tube == number and entry.is_true_to(plan, strands) and plan.tube_of[entry.pair] == which
    }
  }

  claim if succeeds { result.all_distinct(entry => (entry.pair, entry.side)) }
  claim if succeeds {
    every pair, its_tube in plan.tube_of {
      if its_tube == which { is_listed(result, pair) }
    }
  }

  pairs = plan.pairs_in(which)
  tube = Tube(strands, pairs)
  shares = tube.shares()
  entries = List.filled_by(shares.size, primer => {
    pair = pairs[pair_of(primer)]
    (strand, site) = (tube.members[strand_of(primer)], tube.members[site_of(primer)])
    Entry {
      tube: number,
      pair,
      side: side_of(primer),
      name: strands.names[strand],
      stretch: plan.stretches[pair],
      energy: strands.energy(strand, site),
      shares: shares[primer],
      competitor: rival(tube, primer, strands),
    }
  })

  prove every at, pair in pairs {
    entries[2 * at].pair == pair
      and entries[2 * at].side == 0
      and entries[2 * at + 1].pair == pair
      and entries[2 * at + 1].side == 1
  }

  entries
}

fn rival(tube: Tube, primer: Int, strands: Strands) -> Rival? {
  competitor = try tube.main_competitor(primer)
  strand = tube.members[competitor.strand]
  name = if competitor.strand == strand_of(primer) {
    "itself"
  } else if competitor.taken == strand_of(primer) {
    strands.names[strand]
  } else {
    "{strands.names[strand]}, on its site"
  }

  energy = strands.energy(strand, tube.members[competitor.taken])
  Rival { name, energy, share: competitor.share }
}

// For claims: a primer's main competitor in a tube of just these pairs.
fn rival_among(pairs: [Size], primer: Int, strands: Strands) -> Rival? {
  tube = Tube(strands, pairs) catch _ { return none }
  rival(tube, primer, strands)
}

// A dimer is within a pair if one pair in its tube lists both sequences.
pub data DimerEntry { tube: Int, dimer: Dimer, is_within_pair: Bool, base_pairs: List<BasePair> }

// `usual_count` is how many dimers there are before any are parted.
pub data Parted { entries: List<Entry>, dimers: List<DimerEntry>, usual_count: Size }

// `entries` are the primers', for the same division.
pub fn of_dimers(
  found: [Dimer],
  entries: [Entry],
  pairs: [Pair],
  energies: Energies,
) -> List<DimerEntry> {
  claim is_permutation(result.map(each => each.dimer), found)
  claim every each in result { each.is_in_its_tube(entries) }

  found
    .map(dimer => dimer_entry(dimer, entries, pairs, energies))
    .sorted_by(each => (each.tube, each.dimer.energy, each.dimer.extending, each.dimer.template))
}

fn dimer_entry(dimer: Dimer, entries: [Entry], pairs: [Pair], energies: Energies) -> DimerEntry {
  claim result.dimer == dimer and result.is_in_its_tube(entries)

  own = entries.first_where(entry => entry.pair == pair_of(dimer.extending))
    else panic("every pair is listed")
  top = numbered_primer(pairs, dimer.extending).bases
  bottom = numbered_primer(pairs, dimer.template).bases
  extension = alignment.extension(top, bottom, energies) else panic("a dimer's primer extends")
  DimerEntry {
    tube: own.tube,
    dimer,
    is_within_pair: entries.any(entry => {
      primers = pairs[entry.pair].primers
      entry.tube == own.tube
        and primers.any(primer => primer.bases == top)
        and primers.any(primer => primer.bases == bottom)
    }),
    base_pairs: extension.base_pairs(energies),
  }
}

pub spec fn DimerEntry.is_in_its_tube(self, entries: [Entry]) -> Bool {
  any entry in entries { entry.pair == @dimer.extending / 2 and entry.tube == @tube }
}

// The list has each dimer in the entries' tubes once, and nothing else.
pub spec fn are_dimers_among(
  listed: [Dimer],
  entries: [Entry],
  pairs: [Pair],
  energies: Energies,
  limit: F64,
) -> Bool {
  any tube_of: List<Size> {
    tube_of.size == pairs.size
      and has_tubes_of(entries, tube_of)
      and any sequences: List<List<Base>> {
        are_sequences_of(sequences, pairs)
          and are_dimers_of(listed, tube_of, sequences, energies, limit)
      }
  }
}
