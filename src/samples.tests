// Inputs that several modules' tests share.
import random
import ./dna { Base }
import ./energies { Celsius, Energies }
import ./panel { Pair, Primer }
import ./stretch { Stretch }

pub const pairs_header = "pair,target,forward,reverse,forward_nM,reverse_nM,target_nM"
pub const pairs_header_with_ends = "{pairs_header},start,end"

const energies_file: [u8] = embed "../example/energies.csv"

pub fn energies_text() -> Text { energies_file.utf8_lossy() }

// The example's table in other units, with every dH and every dS multiplied by these.
pub fn energies_scaled(dh_factor: F64, ds_factor: F64) -> Text {
  var text = "step,dH,dS\n"
  for line in energies_text().lines()[1..] {
    [step, enthalpy, entropy, _] = line.split(',').list() else panic("a row has four cells")
    (some(dh), some(ds)) = (enthalpy.to_float(), entropy.to_float()) else panic("they're numbers")
    text.add("{step},{dh_factor * dh},{ds_factor * ds}\n")
  }

  text
}

pub fn energies_at(temperature: Celsius) -> Energies {
  energies.read(energies_text(), temperature) catch e { panic("the example is wrong: {e}") }
}

pub fn strand(written: Str) -> List<Base> {
  dna.read(written) catch _ { panic("a test's sequence has an unknown letter") }
}

pub fn random_strand(edit rng: random.Rng, length: Size) -> List<Base> {
  var bases = List<Base>()
  for _ in 0..length { bases.push(dna.bases[rng.below(4)]) }
  bases
}

// A pair at 200 nM whose primers match their sites, which are at 1 pM.
pub fn pair(name: Str, stretch: Stretch, forward: [Base], backward: [Base]) -> Pair {
  Pair {
    name,
    stretch,
    target_concentration: 1e-12,
    primers: [primer("{name}/F", forward), primer("{name}/R", backward)],
  }
}

fn primer(name: Str, bases: [Base]) -> Primer {
  Primer { name, bases, concentration: 2e-7, site: dna.reverse_complement(bases) }
}

// Pairs called p0, p1 and so on, each on a target of its own.
pub fn pairs(sequences: [(Str, Str)]) -> List<Pair> {
  List.filled_by(sequences.size, at => {
    stretch = Stretch { target: at, start: 1, end: 100 }
    pair("p{at}", stretch, strand(sequences[at].0), strand(sequences[at].1))
  })
}

// Only p0/F and p2/F can bind each other.
pub fn three_pairs() -> List<Pair> {
  pairs([
    ("CACCAACACCCAACACCAACCA", "AACCCCACAAACCACCCAAACC"),
    ("CCCACACAACCACAAACCCACA", "ACAACCCACCCCAAACACACCC"),
    ("GGTGTTGGGTGTTGGTGAAAAA", "CAAACACCCCACCAACCCACAC"),
  ])
}

// Pairs along one target, of which some overlap. Many primers end with part of an earlier one's
// complement, so that they cling to it.
pub fn clingy_pairs(edit rng: random.Rng, count: Size) -> List<Pair> {
  var sequences = List<List<Base>>()
  for _ in 0..2 * count {
    var bases = random_strand(edit rng, 18)
    if rng.choice(sequences) is some(earlier) and rng.chance(0.6) {
      shared = rng.between(10, 17)
      bases = bases[shared..] + dna.reverse_complement(earlier)[..shared]
    }

    sequences.push(bases)
  }

  rng.shuffle(edit sequences)
  along_one_target(edit rng, sequences)
}

// The same, but every primer is cut from either strand of one short sequence. So most of them cling
// to several others, and compete for their sites.
pub fn tangled_pairs(edit rng: random.Rng, count: Size) -> List<Pair> {
  source = random_strand(edit rng, 32)
  var sequences = List<List<Base>>()
  for _ in 0..2 * count {
    bases = source[rng.below(15)..].first_items(18)
    sequences.push(if rng.chance(0.5) { copy bases } else { dna.reverse_complement(bases) })
  }

  along_one_target(edit rng, sequences)
}

// The same, but many primers have a 3' end that fits inside an earlier one, and some are repeated.
pub fn extending_pairs(edit rng: random.Rng, count: Size) -> List<Pair> {
  var sequences = List<List<Base>>()
  for _ in 0..2 * count {
    var bases = random_strand(edit rng, 18)
    if rng.choice(sequences) is some(earlier) and rng.chance(0.8) {
      (from, shared) = (rng.below(6), rng.between(5, 12))
      tip = dna.reverse_complement(earlier[from..from + shared])
      bases = if rng.chance(0.2) { earlier } else { bases[shared..] + tip }
    }

    sequences.push(bases)
  }

  rng.shuffle(edit sequences)
  along_one_target(edit rng, sequences)
}

// Makes a pair of each two primers. A pair can only overlap the next one.
fn along_one_target(edit rng: random.Rng, sequences: [List<Base>]) -> List<Pair> {
  var made = List<Pair>()
  for at in 0..sequences.size / 2 {
    end = 100 * at + if rng.chance(0.3) { 150 } else { 90 }
    stretch = Stretch { target: 0, start: 100 * at + 1, end }
    made.push(pair("p{at}", stretch, sequences[2 * at], sequences[2 * at + 1]))
  }

  made
}
