// The dimers that a polymerase can extend.
part proofs/dimers

import parallel
import ./alignment
import ./dna { Base }
import ./energies { Energies }
import ./kinds { Kinds, are_sequences_of }
import ./numbering { pair_of }
import ./panel { Pair }
import ./plan { are_alike }

// The two primers may be the same one. `energy` is in tenths of a kcal/mol, as it's reported.
pub data Dimer { extending: Size, template: Size, energy: Int }

pub type Dimers {
  pub readonly possible: List<Dimer>,  // that any two primers would make, if they shared a tube
  pub readonly kinds: Kinds,
}

// Finds the dimers at or below `limit`, which is in kcal/mol.
pub fn Dimers.new(pairs: [Pair], energies: Energies, limit: F64) -> Dimers {
  claim are_sequences_of(result.kinds.sequences, pairs)
  claim are_all(result.possible, result.kinds.sequences, energies, limit)

  kinds = Kinds(pairs)
  sequences = kinds.sequences
  table = parallel.filled_by(sequences.size, primer => {
    sequences.map(template => extension_energy(sequences[primer], template, energies, limit))
  })

  Dimers { possible: dimers_in(table), kinds }
}

// `table` has a row for each primer, with its energy on each template that it extends on.
fn dimers_in(table: [List<Int?>]) -> List<Dimer> {
  proved require every row in table { row.size == table.size }
  claim result.all_distinct(dimer => (dimer.extending, dimer.template))
  claim every dimer in result { is_shown(dimer, table) }
  claim every extending, row in table {
    every template in 0..row.size { is_listed_if_shown(extending, template, table, result) }
  }

  var found = List<Dimer>()
  for extending, row in table {
    for template, cell in row {
      invariant every dimer in found {
        (dimer.extending < extending
            or (dimer.extending == extending and dimer.template < template))
          and is_shown(dimer, table)
      }

      energy = cell else continue
      dimer = Dimer { extending, template, energy }
      if dimer.outranks(table[template][extending]) { found.push(dimer) }
    }
  }

  found
}

// If each extends on the other, it's the stronger that counts, and on a tie the earlier primer.
fn Dimer.outranks(self, other_way: Int?) -> Bool {
  other = other_way else return true
  @energy < other or (@energy == other and @extending <= @template)
}

// Returns none unless the primer extends, with an energy that's shown at or below the limit.
fn extension_energy(primer: [Base], template: [Base], energies: Energies, limit: F64) -> Int? {
  energy = tenths((try alignment.extension(primer, template, energies)).energy)
  if F64(energy) / 10.0 <= limit { energy } else { none }
}

// This goes by the printed digits, since multiplying by ten could round a near tie the other way.
fn tenths(energy: F64) -> Int {
  energy.to_fixed(1).replace(".", "").to_int() else panic("an alignment's energy is finite")
}

// The dimers that are in the tubes of a division.
pub fn Dimers.under(self, tube_of: [Size]) -> List<Dimer> {
  claim result
    == @possible.filter(dimer => meet(dimer.extending, dimer.template, @kinds.sequences, tube_of))
  claim result.size == @count(tube_of)

  @possible.filter(dimer => {
    tube_of[pair_of(dimer.extending)] == tube_of[pair_of(dimer.template)]
      and @is_first(dimer.extending, tube_of)
      and @is_first(dimer.template, tube_of)
  })
}

// Primers with the same sequence in a tube count as one, which is the first of them.
fn Dimers.is_first(self, primer: Size, tube_of: [Size]) -> Bool {
  require pair_of(primer) < tube_of.size
  claim result == stands_for_its_kind(primer, @kinds.sequences, tube_of)

  @kinds.copies(primer)
    .all(each => each >= primer or tube_of[pair_of(each)] != tube_of[pair_of(primer)])
}
