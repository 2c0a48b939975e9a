// Inputs that several modules' tests share.
import random
import ./dna { Base }
import ./energies { Celsius, Energies }
import ./panel { Pair, Primer }
import ./stretch { Stretch }

pub const pairs_header = "pair,target,forward,reverse,forward_nM,reverse_nM,target_nM"
pub const pairs_header_with_ends = "{pairs_header},start,end"

const energies_file: [u8] = embed "../example/energies.csv"

pub fn energies_text() -> Text { energies_file.utf8_lossy() }

// The example's table in other units, with every dH and every dS multiplied by these.
pub fn energies_scaled(dh_factor: F64, ds_factor: F64) -> Text {
  var text = "step,dH,dS\n"
  for line in energies_text().lines()[1..] {
    [step, enthalpy, entropy, _] = line.split(',').list() else panic("a row has four cells")
    (some(dh), some(ds)) = (enthalpy.to_float(), entropy.to_float()) else panic("they're numbers")
    text.add("{step},{dh_factor * dh},{ds_factor * ds}\n")
  }

  text
}

pub fn energies_at(temperature: Celsius) -> Energies {
  energies.read(energies_text(), temperature) catch e { panic("the example is wrong: {e}") }
}

pub fn strand(written: Str) -> List<Base> {
  dna.read(written) catch _ { panic("a test's sequence has an unknown letter") }
}

// The reverse complement, worked out on the letters.
pub fn other_strand(written: Str) -> Text {
  var other = ""
  for letter in written.bytes.reversed() {
    other.add(match letter {
      'A' => "T"
      'C' => "G"
      'G' => "C"
      else => "A"
    })
  }

  other
}

// The places where a primer matches either strand of a target.
pub fn match_count(primer: Str, target: Str) -> Int {
  List
    .filled_by(target.size, at => {
      Int(target[at..].starts_with(primer)) + Int(target[at..].starts_with(other_strand(primer)))
    })
    .sum()
}

// Why a primer rules out these ends, if it does. It tries every position on both strands.
pub fn contradiction(name: Str, primer: Str, target: Str, start: Int, end: Int) -> Text? {
  turned = other_strand(primer)
  var matches = List<(Int, Text)>()  // how far an end would have to move, and the message
  for first in 1..=target.size {
    last = first + primer.size - 1
    opening = "{name} matches its target at {first}-{last}, pointing"
    if target[first - 1..].starts_with(primer) {
      matches.push(((first - start).abs(), "{opening} right, but the stretch starts at {start}"))
    }

    if target[first - 1..].starts_with(turned) {
      matches.push(((last - end).abs(), "{opening} left, but the stretch ends at {end}"))
    }
  }

  (change, message) = try matches.min_by(each => each.0)
  if change == 0 { none } else { message }
}

pub const not_facing =
  "the primers don't face each other. They have to be on opposite strands, pointing inward"

// Both primers match, but no piece of either strand begins with one and ends with the other's
// complement.
pub fn never_face(one: Str, other: Str, target: Str) -> Bool {
  if match_count(one, target) == 0 or match_count(other, target) == 0 { return false }
  for letters in [copy target, other_strand(target)] {
    for from in 0..letters.size {
      if not letters[from..].starts_with(one) { continue }
      for to in from + max(one.size, other.size)..=letters.size {
        if letters[..to].ends_with(other_strand(other)) { return false }
      }
    }
  }

  true
}

// The whole message for a pair whose ends have this contradiction.
pub fn refusal(detail: Str, one: Str, other: Str, target: Str) -> Text {
  if never_face(one, other, target) { "{not_facing}. {detail}" } else { detail }
}

pub fn random_strand(edit rng: random.Rng, length: Size) -> List<Base> {
  var bases = List<Base>()
  for _ in 0..length { bases.push(dna.bases[rng.below(4)]) }
  bases
}

// A pair at 200 nM whose primers match their sites, which are at 1 pM.
pub fn pair(name: Str, stretch: Stretch, forward: [Base], backward: [Base]) -> Pair {
  Pair {
    name,
    stretch,
    target_concentration: 1e-12,
    primers: [primer("{name}/F", forward), primer("{name}/R", backward)],
  }
}

fn primer(name: Str, bases: [Base]) -> Primer {
  Primer { name, bases, concentration: 2e-7, site: dna.reverse_complement(bases) }
}

// Pairs called p0, p1 and so on, each on a target of its own.
pub fn pairs(sequences: [(Str, Str)]) -> List<Pair> {
  List.filled_by(sequences.size, at => {
    stretch = Stretch { target: at, start: 1, end: 100 }
    pair("p{at}", stretch, strand(sequences[at].0), strand(sequences[at].1))
  })
}

// Only p0/F and p2/F can bind each other.
pub fn three_pairs() -> List<Pair> {
  pairs([
    ("CACCAACACCCAACACCAACCA", "AACCCCACAAACCACCCAAACC"),
    ("CCCACACAACCACAAACCCACA", "ACAACCCACCCCAAACACACCC"),
    ("GGTGTTGGGTGTTGGTGAAAAA", "CAAACACCCCACCAACCCACAC"),
  ])
}

// Pairs along one target, of which some overlap. Many primers end with part of an earlier one's
// complement, so that they cling to it.
pub fn clingy_pairs(edit rng: random.Rng, count: Size) -> List<Pair> {
  var sequences = List<List<Base>>()
  for _ in 0..2 * count {
    var bases = random_strand(edit rng, 18)
    if rng.choice(sequences) is some(earlier) and rng.chance(0.6) {
      shared = rng.between(10, 17)
      bases = bases[shared..] + dna.reverse_complement(earlier)[..shared]
    }

    sequences.push(bases)
  }

  rng.shuffle(edit sequences)
  along_one_target(edit rng, sequences)
}

// The same, but every primer is cut from either strand of one short sequence. So most of them cling
// to several others, and compete for their sites.
pub fn tangled_pairs(edit rng: random.Rng, count: Size) -> List<Pair> {
  source = random_strand(edit rng, 32)
  var sequences = List<List<Base>>()
  for _ in 0..2 * count {
    bases = source[rng.below(15)..].first_items(18)
    sequences.push(if rng.chance(0.5) { copy bases } else { dna.reverse_complement(bases) })
  }

  along_one_target(edit rng, sequences)
}

// The same, but many primers have a 3' end that fits inside an earlier one, and some are repeated.
pub fn extending_pairs(edit rng: random.Rng, count: Size) -> List<Pair> {
  var sequences = List<List<Base>>()
  for _ in 0..2 * count {
    var bases = random_strand(edit rng, 18)
    if rng.choice(sequences) is some(earlier) and rng.chance(0.8) {
      (from, shared) = (rng.below(6), rng.between(5, 12))
      tip = dna.reverse_complement(earlier[from..from + shared])
      bases = if rng.chance(0.2) { earlier } else { bases[shared..] + tip }
    }

    sequences.push(bases)
  }

  rng.shuffle(edit sequences)
  along_one_target(edit rng, sequences)
}

// Makes a pair of each two primers. A pair can only overlap the next one.
fn along_one_target(edit rng: random.Rng, sequences: [List<Base>]) -> List<Pair> {
  var made = List<Pair>()
  for at in 0..sequences.size / 2 {
    end = 100 * at + if rng.chance(0.3) { 150 } else { 90 }
    stretch = Stretch { target: 0, start: 100 * at + 1, end }
    made.push(pair("p{at}", stretch, sequences[2 * at], sequences[2 * at + 1]))
  }

  made
}
