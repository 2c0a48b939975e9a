// Inputs that several modules' tests share.
import random
import ./dna { Base }
import ./energies { Celsius, Energies }

const energies_file: [u8] = embed "../example/energies.csv"

pub fn energies_text() -> Text { energies_file.utf8_lossy() }

pub fn energies_at(temperature: Celsius) -> Energies {
  energies.read(energies_text(), temperature) catch e { panic("the example is wrong: {e}") }
}

pub fn strand(written: Str) -> List<Base> {
  dna.read(written) catch _ { panic("a test's sequence has an unknown letter") }
}

pub fn random_strand(edit rng: random.Rng, length: Size) -> List<Base> {
  var bases = List<Base>()
  for _ in 0..length { bases.push(dna.bases[rng.below(4)]) }
  bases
}
