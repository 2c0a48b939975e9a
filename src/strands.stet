// All the strands of a panel, and how strongly any two of them bind.
import parallel
import ./alignment
import ./dna { Base }
import ./energies { Energies }
import ./equilibrium
import ./kinds { Kinds }
import ./numbering { is_site, strands_per_pair }
import ./panel { Pair }

pub type Strands {
  pub readonly names: List<Text>,
  pub readonly concentrations: List<F64>,  // in mol/L
  pub readonly kinds: Kinds,
  constants: List<List<F64>>,  // for each strand, with those up to and including itself
  thermal: F64,
}

pub data TooTight { first: Text, second: Text }

TooTight is Shown {
  fn text(self) -> Text {
    "{@first} and {@second} bind too tightly to calculate. Are they short strands?"
  }
}

// Each primer's name is at its strand's number.
pub spec fn are_named(names: [Text], pairs: [Pair]) -> Bool {
  names.size == strands_per_pair * pairs.size and every at, pair in pairs {
    names[strands_per_pair * at] == pair.primers[0].name
      and names[strands_per_pair * at + 1] == pair.primers[1].name
  }
}

// Aligns every primer with every primer and every site.
pub fn Strands.new(pairs: [Pair], energies: Energies) -> Strands {
  claim if succeeds { are_named(result.names, pairs) }

  var names = List<Text>(), concentrations = List<F64>(), sequences = List<List<Base>>()
  for done, pair in pairs {
    invariant are_named(names, pairs[..done])

    for primer in pair.primers {
      names.push(primer.name)
      concentrations.push(primer.concentration)
      sequences.push(primer.bases)
    }

    for primer in pair.primers {
      names.push("the site of {primer.name}")
      concentrations.push(pair.target_concentration)
      sequences.push(primer.site)
    }
  }

  constants = parallel.filled_by(sequences.size, a => List.filled_by(a + 1, b => {
    // Sites are parts of long targets, which are taken to stay apart.
    if is_site(a) and is_site(b) { return 0.0 }
    (-alignment.strongest(sequences[a], sequences[b], energies) / energies.thermal).exp()
  }))

  for a, row in constants {
    if row.find_where(constant => constant > equilibrium.max_constant) is some(b) {
      fail TooTight { first: names[b], second: names[a] }
    }
  }

  Strands { names, concentrations, kinds: Kinds(pairs), constants, thermal: energies.thermal }
}

// The binding constant of two strands' strongest alignment, in L/mol.
//
// By symmetry, a strand's duplex with itself has half of this constant. But it holds two copies of
// the strand, so the amount that's held follows the same formula as for any other duplex.
pub fn Strands.constant(self, a: Int, b: Int) -> F64 { @constants[max(a, b)][min(a, b)] }

// The free energy of that alignment, in kcal/mol.
pub fn Strands.energy(self, a: Int, b: Int) -> F64 { -@thermal * @constant(a, b).ln() }
