import random
import ./dna
import ./model
import ./samples { energies_at }

// The first extends on the second at -6.7, and not the other way round.
const clinging = "ATCTAAGAGTGGCTAAACGCA"
const clung_to = "GCTTTGTGCGTTTAGCGTAGA"
const plain = "CACCAACACCCAACAC"

fn found(sequences: [(Str, Str)], tube_of: [Size], limit: F64) -> List<(Size, Size, Int)> {
  Dimers(samples.pairs(sequences), energies_at(60.0), limit)
    .under(tube_of)
    .map(dimer => (dimer.extending, dimer.template, dimer.energy))
}

test "two primers make a dimer only in the same tube, at or below the limit as it's shown" {
  sequences = [(clung_to, plain), (plain, clinging)]
  expect found(sequences, [0, 0], each(-4.0, -6.65, -6.7)) == [(3, 0, -67)]
  expect found(sequences, [0, 0], -6.701) == []
  expect found(sequences, [0, 1], -4.0) == []
}

test "a repeated primer counts once in each tube, as the first there" {
  sequences = [(clinging, plain), (plain, clinging), (clung_to, clung_to), (clinging, clung_to)]
  expect found(sequences, [0, 0, 0, 0], -4.0) == [(0, 4, -67)]
  expect found(sequences, [1, 0, 0, 1], -4.0) == [(0, 7, -67), (3, 4, -67)]
}

test "if each extends on the other as strongly, it's the earlier that's shown extending" {
  (one, other) = ("AAAAAAGCGGACCG", "AAAAAACGGTCCGC")
  expect found([each((one, other), (other, one))], [0], -4.0) is [(0, 1, _)]
}

test "an energy is rounded as it's printed" {
  expect [-0.04, -0.25, -5.55, -12.0, 0.15].map(energy => tenths(energy)) == [0, -3, -55, -120, 1]
}

test "each tube has just the dimers that a plain model finds" (seed: u32) {
  var rng = random.new(seed), tube_of = List<Size>()
  (count, celsius, limit) = (rng.between(1, 4), F64(rng.between(40, 65)), -6.0 * rng.float() - 0.01)
  pairs = samples.extending_pairs(edit rng, count)
  for _ in 0..count { tube_of.push(rng.below(2)) }

  var expected = List<(Int, Int, F64)>()
  table = model.Table(samples.energies_text(), celsius)
  for tube in 0..2 {
    here = List.filled_by(2 * count, primer => primer).filter(primer => tube_of[primer / 2] == tube)
    letters = here.map(primer => dna.text(pairs[primer / 2].primers[primer % 2].bases))
    for dimer in table.dimers(letters, limit) {
      expected.push((here[dimer.extending], here[dimer.template], dimer.energy))
    }
  }

  listed = Dimers(pairs, energies_at(celsius), limit)
    .under(tube_of)
    .map(dimer => (Int(dimer.extending), Int(dimer.template), F64(dimer.energy) / 10.0))
  expect listed.sorted_by(dimer => dimer) == expected.sorted_by(dimer => dimer)
}
