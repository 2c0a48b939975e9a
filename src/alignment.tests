import random
import ./model
import ./samples { energies_at, random_strand, strand }

fn energy(first: Str, second: Str) -> F64 {
  strongest(strand(first), strand(second), energies_at(37.0))
}

// These were added up by hand from example/energies.csv.
test "a perfect duplex, with and without overhangs" {
  // CG, GT, TT, TG and GA, with initiation and one A·T end: ΔH is -41.2 and ΔS is -115.4.
  expected = -41.2 - 310.15 * -115.4 / 1000.0
  expect energy("CGTTGA", "TCAACG").is_near(expected, 1e-9)
  expect energy("AAACGTTGA", "TCAACGAAA").is_near(expected, 1e-9)
}

test "a mismatch or a bulge joins two stretches of pairs" {
  perfect = energy("GCGCCAGGCGC", "GCGCCTGGCGC")

  // CA/GT and AG/TC become CG/GT and GG/TC.
  with_mismatch = perfect + 1.459595 + 1.28685 - 0.471245 - 0.3188
  expect energy("GCGCCGGGCGC", "GCGCCTGGCGC").is_near(with_mismatch, 1e-9)

  // CA/GT becomes a loop of two bases.
  with_bulge = perfect + 1.459595 + 0.31015 * (8.4 + 2.0 * 0.8)
  expect energy("GCGCCTTAGGCGC", "GCGCCTGGCGC").is_near(with_bulge, 1e-9)
}

expect energy("AAAA", "CCAA") == F64.infinity()

// Tries every way to go on from a pair at top[i] and bottom[j]. Both are letters, and the bottom
// strand is written from its 3' end.
fn best_from(top: [u8], bottom: [u8], i: Int, j: Int, energies: Energies) -> F64 {
  var best = end_cost(top[i], energies)
  for next_i in i + 1..top.size {
    for next_j in j + 1..bottom.size {
      if not is_pair(top[next_i], bottom[next_j]) { continue }
      skipped = (next_i - i - 1, next_j - j - 1)
      var link = if skipped == (0, 0) {
        step_from(top, bottom, i, j, energies)
      } else {
        energies.loop_start + F64(skipped.0 + skipped.1) * energies.unpaired
      }

      if skipped == (1, 1) {
        mismatch =
          step_from(top, bottom, i, j, energies) + step_from(top, bottom, i + 1, j + 1, energies)
        link = min(link, mismatch)
      }

      best = min(best, link + best_from(top, bottom, next_i, next_j, energies))
    }
  }

  best
}

fn is_pair(a: u8, b: u8) -> Bool { (a, b) is ('A', 'T') | ('T', 'A') | ('C', 'G') | ('G', 'C') }

fn end_cost(letter: u8, energies: Energies) -> F64 {
  if letter is 'A' | 'T' { energies.terminal_at } else { 0.0 }
}

fn step_from(top: [u8], bottom: [u8], i: Int, j: Int, energies: Energies) -> F64 {
  bases = dna.read([top[i], top[i + 1], bottom[j], bottom[j + 1]]) catch _ { panic("it's DNA") }
  energies.step(bases[0], bases[1], bases[2], bases[3])
}

fn best_of_all(first: [Base], second: [Base], energies: Energies) -> F64 {
  top = dna.text(first).into_bytes()
  bottom = dna.text(second).into_bytes().reversed()
  var best = F64.infinity()
  for i in 0..top.size {
    for j in 0..bottom.size {
      if not is_pair(top[i], bottom[j]) { continue }
      start = energies.initiation + end_cost(top[i], energies)
      best = min(best, start + best_from(top, bottom, i, j, energies))
    }
  }

  best
}

// A table with any signs, so that loops and mismatches often win even in short strands.
fn odd_table(edit rng: random.Rng) -> Text {
  var text = "step,dh,ds\n"
  for line in samples.energies_text().lines()[1..] {
    text.add("{line.cut(',').0},{F64(rng.between(-30, 15)) / 8.0},0\n")
  }

  text
}

fn odd_energies(edit rng: random.Rng) -> Energies {
  energies.read(odd_table(edit rng), 37.0) catch e { panic("{e}") }
}

test "it's the best of all alignments, whichever strand comes first" (seed: u32, is_odd: Bool) {
  var rng = random.new(seed)
  energies = if is_odd { odd_energies(edit rng) } else { energies_at(F64(rng.below(70))) }
  for _ in 0..5 {
    (first_length, second_length) = (rng.below(12), rng.below(12))
    first = random_strand(edit rng, first_length)
    second = random_strand(edit rng, second_length)
    expected = best_of_all(first, second, energies)
    for found in [strongest(first, second, energies), strongest(second, first, energies)] {
      expect found == expected or found.is_near(expected, 1e-9)
    }
  }
}

fn extension_energy(primer: Str, template: Str) -> F64? {
  extension(strand(primer), strand(template), energies_at(37.0))?.energy
}

test "a primer extends if its last three bases pair side by side, and leave a base to copy" {
  expect extension_energy("AAGCC", "AGGC") == energy("GCC", "GGC")
  expect extension_energy("GCC", "AGGC") == energy("GCC", "GGC")
  expect extension_energy("AAGCC", "GGCA") is none
  expect extension_energy("AAGCC", "AGGAC") is none
  expect extension_energy("AGCCA", "AGGCT") is none
  expect extension_energy("CC", "AGGG") is none
  expect extension_energy("GCC", "G") is none
}

test "an extension is found even where another kind of alignment is stronger" {
  (primer, template) = ("GCGGCCGCAAAACAC", "AGTGAAAAGCGGCCGCC")
  found = extension_energy(primer, template) else panic("its tip pairs")
  expect found > energy(primer, template)
}

test "an extension is the strongest of its kind, and its pairs add up to its energy" (
  seed: u32,
  is_odd: Bool,
) {
  var rng = random.new(seed)
  text = if is_odd { odd_table(edit rng) } else { samples.energies_text() }
  celsius = F64(rng.below(70))
  (plain, energies) = (model.Table(text, celsius), energies.read(text, celsius))
  for _ in 0..5 {
    sizes = [rng.below(14), rng.below(4), rng.below(8), rng.below(8)]
    top = random_strand(edit rng, sizes[0])

    // Most templates have the complement of the primer's tip somewhere.
    bottom = random_strand(edit rng, sizes[1])
      + dna.reverse_complement(top.last_items(sizes[2]))
      + random_strand(edit rng, sizes[3])
    (primer, template) = (dna.text(top), dna.text(bottom))
    expected = plain.extension(primer, template)
    if extension(top, bottom, energies) is some(found) {
      pairs = found.base_pairs(energies).map(pair => (pair.top, pair.bottom))
      expect found.energy.is_near(expected, 1e-9)
      expect plain.extension_with(primer, template, pairs) is some(sum)
        and sum.is_near(expected, 1e-9)
    } else {
      expect expected == F64.infinity()
    }
  }
}
