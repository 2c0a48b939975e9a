// What it means to list the dimers, and why `Dimers` does.
part of dimers

// No earlier primer in its tube has the same sequence.
spec fn stands_for_its_kind(primer: Int, sequences: [List<Base>], tube_of: [Size]) -> Bool {
  0 <= primer < sequences.size and primer / 2 < tube_of.size and every each in 0..primer {
    tube_of[each / 2] != tube_of[primer / 2] or sequences[each] != sequences[primer]
  }
}

// The two primers are in the same tube, and each is the first there with its sequence.
pub spec fn meet(one: Int, other: Int, sequences: [List<Base>], tube_of: [Size]) -> Bool {
  stands_for_its_kind(one, sequences, tube_of)
    and stands_for_its_kind(other, sequences, tube_of)
    and tube_of[one / 2] == tube_of[other / 2]
}

pub spec fn Dimers.count(self, tube_of: [Size]) -> Int {
  @possible.count(dimer => meet(dimer.extending, dimer.template, @kinds.sequences, tube_of))
}

spec fn Dimer.joins(self, one: Int, other: Int) -> Bool {
  (@extending == one and @template == other) or (@extending == other and @template == one)
}

spec fn extends(
  primer: Int,
  template: Int,
  sequences: [List<Base>],
  energies: Energies,
  limit: F64,
) -> Bool {
  sequences.get(primer) is some(top)
    and sequences.get(template) is some(bottom)
    and extension_energy(top, bottom, energies, limit) is not none
}

// Its primer extends with this energy. The other way round is weaker, or ties and is the later's.
spec fn Dimer.is_real(self, sequences: [List<Base>], energies: Energies, limit: F64) -> Bool {
  sequences.get(@extending) is some(top)
    and sequences.get(@template) is some(bottom)
    and extension_energy(top, bottom, energies, limit) == @energy
    and if extension_energy(bottom, top, energies, limit) is some(back) {
      @energy < back or (@energy == back and @extending <= @template)
    }
}

spec fn are_real_and_distinct(
  listed: [Dimer],
  sequences: [List<Base>],
  energies: Energies,
  limit: F64,
) -> Bool {
  listed.all_distinct(
    dimer => (min(dimer.extending, dimer.template), max(dimer.extending, dimer.template))
  ) and every dimer in listed { dimer.is_real(sequences, energies, limit) }
}

// The list has each dimer that any two primers would make, once.
pub spec fn are_all(
  listed: [Dimer],
  sequences: [List<Base>],
  energies: Energies,
  limit: F64,
) -> Bool {
  are_real_and_distinct(listed, sequences, energies, limit) and every primer in 0..sequences.size {
    every template in 0..sequences.size {
      if extends(primer, template, sequences, energies, limit) {
        any dimer in listed { dimer.joins(primer, template) }
      }
    }
  }
}

// The list has each dimer in the division's tubes once, and nothing else.
pub spec fn are_dimers_of(
  listed: [Dimer],
  tube_of: [Size],
  sequences: [List<Base>],
  energies: Energies,
  limit: F64,
) -> Bool {
  are_real_and_distinct(listed, sequences, energies, limit)
    and (every dimer in listed { meet(dimer.extending, dimer.template, sequences, tube_of) })
    and every primer in 0..sequences.size {
      every template in 0..sequences.size {
        if meet(primer, template, sequences, tube_of)
            and extends(primer, template, sequences, energies, limit) {
          any dimer in listed { dimer.joins(primer, template) }
        }
      }
    }
}

// These three describe the table of energies that `dimers_in` reads.
spec fn energy_in(table: [List<Int?>], primer: Int, template: Int) -> Int? {
  try (try table.get(primer)).get(template)
}

spec fn is_shown(dimer: Dimer, table: [List<Int?>]) -> Bool {
  energy_in(table, dimer.extending, dimer.template) == dimer.energy
    and dimer.outranks(energy_in(table, dimer.template, dimer.extending))
}

spec fn is_listed_if_shown(a: Int, b: Int, table: [List<Int?>], listed: [Dimer]) -> Bool {
  energy = energy_in(table, a, b) else return true
  if energy_in(table, b, a) is some(back) and (back < energy or (back == energy and b < a)) {
    return true
  }

  any dimer in listed { dimer.extending == a and dimer.template == b }
}

pub proof fn lists_all(
  dimers: Dimers,
  listed: [Dimer],
  tube_of: [Size],
  energies: Energies,
  limit: F64,
) {
  require are_all(dimers.possible, dimers.kinds.sequences, energies, limit)
  require is_permutation(
    listed,
    dimers.possible.filter(
      dimer => meet(dimer.extending, dimer.template, dimers.kinds.sequences, tube_of)
    ),
  )
  claim are_dimers_of(listed, tube_of, dimers.kinds.sequences, energies, limit)
}

pub proof fn counts_alike(dimers: Dimers, a: [Size], b: [Size]) {
  require are_alike(a, b)
  claim dimers.count(a) == dimers.count(b)
}
