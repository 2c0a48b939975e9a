// The dimers that a polymerase can extend. A pair's primers are numbered 2 × pair and 2 × pair + 1.
import parallel
import ./alignment
import ./dna { Base }
import ./energies { Energies }
import ./panel { Pair, numbered_primer }

// The two primers may be the same one. `energy` is in tenths of a kcal/mol, as it's reported.
pub data Dimer { extending: Size, template: Size, energy: Int }

pub type Dimers {
  pub readonly possible: List<Dimer>,  // that any two primers would make, if they shared a tube
  earlier_copies: List<List<Size>>,    // for each primer, those before it with the same sequence
}

// Finds the dimers at or below `limit`, which is in kcal/mol.
pub fn Dimers.new(pairs: [Pair], energies: Energies, limit: F64) -> Dimers {
  sequences = List.filled_by(2 * pairs.size, primer => numbered_primer(pairs, primer).bases)
  found = parallel.filled_by(sequences.size, later => {
    List
      .filled_by(later + 1, earlier => between(earlier, later, sequences, energies, limit))
      .filter_map(dimer => dimer)
  })

  Dimers {
    possible: found.flat_map(row => row),
    earlier_copies: List.filled_by(sequences.size, primer => {
      List
        .filled_by(primer, each => Size(each))
        .filter(each => sequences[each] == sequences[primer])
    }),
  }
}

// If each extends on the other, it's the stronger that counts, and on a tie the earlier primer.
fn between(
  earlier: Size,
  later: Size,
  sequences: [List<Base>],
  energies: Energies,
  limit: F64,
) -> Dimer? {
  one_way = extension_energy(sequences[earlier], sequences[later], energies, limit)
  if extension_energy(sequences[later], sequences[earlier], energies, limit) is some(energy)
      and energy < (one_way else Int.max_value()) {
    return Dimer { extending: later, template: earlier, energy }
  }

  Dimer { extending: earlier, template: later, energy: try one_way }
}

// Returns none unless the primer extends, with an energy that's shown at or below the limit.
fn extension_energy(primer: [Base], template: [Base], energies: Energies, limit: F64) -> Int? {
  energy = tenths((try alignment.extension(primer, template, energies)).energy)
  if F64(energy) / 10.0 <= limit { energy } else { none }
}

// This goes by the printed digits, since multiplying by ten could round a near tie the other way.
fn tenths(energy: F64) -> Int {
  energy.to_fixed(1).replace(".", "").to_int() else panic("an alignment's energy is finite")
}

// The dimers that are in the tubes of a division.
pub fn Dimers.under(self, tube_of: [Size]) -> List<Dimer> {
  @possible.filter(dimer => {
    tube_of[dimer.extending / 2] == tube_of[dimer.template / 2]
      and @is_first(dimer.extending, tube_of)
      and @is_first(dimer.template, tube_of)
  })
}

// Primers with the same sequence in a tube count as one, which is the first of them.
fn Dimers.is_first(self, primer: Size, tube_of: [Size]) -> Bool {
  @earlier_copies[primer].all(each => tube_of[each / 2] != tube_of[primer / 2])
}

// The first primer in the panel that has the same sequence as this one.
pub fn Dimers.first_copy(self, primer: Size) -> Size { @earlier_copies[primer].first() else primer }
