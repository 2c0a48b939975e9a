// A slow, plain model of one tube, written from README.md and NOTES.md. It works on letters, and
// must share no code with the program, or one slip could change both.

// A primer as the user lists it, with its site. Concentrations are in nM.
pub data Listed { name: Text, letters: Text, nanomolar: F64, site: Text, site_nanomolar: F64 }

// Free energies by the names in the table's file, in lower case.
pub data Table { energies: Map<Text, F64>, kelvin: F64 }

pub fn Table.new(csv: Str, celsius: F64) -> Table {
  var energies = Map<Text, F64>()
  kelvin = celsius + 273.15
  for line in csv.lower_ascii().lines()[1..] {
    [name, enthalpy, entropy, ..] = line.split(',').list() else panic("a row has three cells")
    energies[name] = number(enthalpy) - kelvin * number(entropy) / 1000.0
  }

  Table { energies, kelvin }
}

pub fn number(written: Str) -> F64 { written.to_float() else panic("{written} isn't a number") }

// The step from top[i] and bottom[j] to the next two, which may be written from either strand.
fn Table.step(self, top: [u8], bottom: [u8], i: Int, j: Int) -> F64 {
  name = [top[i], top[i + 1], '/', bottom[j], bottom[j + 1]]
  @energies.get(name.utf8_lossy())
    else @energies.get(name.reversed().utf8_lossy())
    else F64.infinity()
}

fn is_pair(a: u8, b: u8) -> Bool { (a, b) is ('a', 't') | ('t', 'a') | ('c', 'g') | ('g', 'c') }

fn Table.end(self, letter: u8) -> F64 {
  if letter is 'a' | 't' { @energies["terminal_at"] } else { 0.0 }
}

// What it costs to go from one base pair to the next. Two steps around a pair would be two links.
fn Table.link(self, top: [u8], bottom: [u8], from: (Int, Int), to: (Int, Int)) -> F64 {
  (i, j) = from
  as_loop = @energies["loop_start"] + F64(to.0 - i - 1 + to.1 - j - 1) * @energies["unpaired"]
  match (to.0 - i, to.1 - j) {
    (1, 1) => @step(top, bottom, i, j)
    (2, 2) if not is_pair(top[i + 1], bottom[j + 1]) =>
      min(as_loop, @step(top, bottom, i, j) + @step(top, bottom, i + 1, j + 1))
    else => as_loop
  }
}

fn facing(first: Str, second: Str) -> (List<u8>, List<u8>) {
  (first.lower_ascii().into_bytes(), second.lower_ascii().into_bytes().reversed())
}

// For each base pair, from the last back, tries every base pair that could come next. If it has to
// extend, only the first strand's last base may end it, and its last three have to be side by side.
fn Table.best(self, first: Str, second: Str, must_extend: Bool) -> F64 {
  (top, bottom) = facing(first, second)
  var best = F64.infinity(), later = List<(Int, Int, F64)>()
  for i in reverse 0..top.size {
    for j in 0..bottom.size {
      if not is_pair(top[i], bottom[j]) { continue }
      may_end = not must_extend or (i == top.size - 1 and j < bottom.size - 1)
      var onward = if may_end { @end(top[i]) } else { F64.infinity() }
      for (next_i, next_j, rest) in later {
        if next_i <= i or next_j <= j { continue }
        if must_extend and next_i > top.size - 3 and (next_i, next_j) != (i + 1, j + 1) { continue }
        onward = min(onward, @link(top, bottom, (i, j), (next_i, next_j)) + rest)
      }

      if onward.is_finite() { later.push((i, j, onward)) }
      if not must_extend or i <= top.size - 3 {
        best = min(best, @energies["initiation"] + @end(top[i]) + onward)
      }
    }
  }

  best
}

pub fn Table.strongest(self, first: Str, second: Str) -> F64 { @best(first, second, false) }

// It's infinite if the primer can't extend on the template.
pub fn Table.extension(self, primer: Str, template: Str) -> F64 { @best(primer, template, true) }

// The energy of the alignment with just these base pairs, or none if the primer doesn't extend in
// it. The template's bases are counted from its 3' end.
pub fn Table.extension_with(self, primer: Str, template: Str, pairs: [(Int, Int)]) -> F64? {
  (top, bottom) = facing(primer, template)
  (i, j) = try pairs.last()
  if i != top.size - 1 or j >= bottom.size - 1 { return none }
  if pairs.last_items(3) != [(i - 2, j - 2), (i - 1, j - 1), (i, j)] { return none }

  var energy = @energies["initiation"] + @end(top[pairs[0].0]) + @end(top[i])
  for at, pair in pairs {
    if not is_pair(top[pair.0], bottom[pair.1]) { return none }
    if at == 0 { continue }
    if pair.0 <= pairs[at - 1].0 or pair.1 <= pairs[at - 1].1 { return none }
    energy += @link(top, bottom, pairs[at - 1], pair)
  }

  energy
}

// `extending` and `template` are places in the tube's list of primers. `energy` is as it's shown.
pub data Dimer { extending: Int, template: Int, energy: F64 }

// A tube's dimers, in the order that they're listed. Its primers are in the order of the pairs
// file.
pub fn Table.dimers(self, primers: [Text], limit: F64) -> List<Dimer> {
  var found = List<Dimer>()
  for a, first in primers {
    for b, second in primers {
      if primers[..a].has(first) or primers[..b].has(second) { continue }
      (energy, back) = (shown(@extension(first, second)), shown(@extension(second, first)))
      if energy <= limit and (energy < back or (energy == back and a <= b)) {
        found.push(Dimer { extending: a, template: b, energy })
      }
    }
  }

  found.sorted_by(dimer => dimer.energy)
}

fn shown(energy: F64) -> F64 {
  if energy.is_finite() { number(energy.to_fixed(1)) } else { energy }
}

// A kind of molecule. All the primers with one sequence are one kind, and each site is its own.
type Kind { name: Text, letters: Text, is_site: Bool, total: F64, free: F64 = 0.0 }

// `constant` is in L/nmol.
type Duplex { one: Int, other: Int, energy: F64, constant: F64 }

pub type Tube { primers: List<Listed>, kinds: List<Kind>, duplexes: List<Duplex> }

pub fn Tube.new(primers: [Listed], table: Table) -> Tube {
  var kinds = List<Kind>(), duplexes = List<Duplex>()
  for Listed { name, letters, nanomolar, site, site_nanomolar } in primers {
    kinds.push(Kind {
      name: "the site of {name}",
      letters: site,
      is_site: true,
      total: site_nanomolar,
    })

    if kinds.find_where(kind => not kind.is_site and kind.letters == letters) is some(at) {
      kinds[at].total += nanomolar
    } else {
      kinds.push(Kind { name, letters, is_site: false, total: nanomolar })
    }
  }

  for one in 0..kinds.size {
    for other in 0..=one {
      if kinds[one].is_site and kinds[other].is_site { continue }
      energy = table.strongest(kinds[one].letters, kinds[other].letters)
      symmetry = if one == other { 2.0 } else { 1.0 }
      constant = (-energy / (0.001987204 * table.kelvin)).exp() / symmetry / 1e9
      duplexes.push(Duplex { one, other, energy, constant })
    }
  }

  var tube = Tube { primers, kinds, duplexes }
  tube.settle()
  tube
}

fn Tube.amount(self, duplex: Duplex) -> F64 {
  duplex.constant * @kinds[duplex.one].free * @kinds[duplex.other].free
}

// Nudges every free amount toward the one that would account for its total, until all do.
fn Tube.settle(edit self) {
  for edit kind in @kinds { kind.free = kind.total }
  loop {
    var found = @kinds.map(kind => kind.free), is_settled = true
    for duplex in @duplexes {
      found[duplex.one] += @amount(duplex)
      found[duplex.other] += @amount(duplex)
    }

    for at, edit kind in @kinds {
      if (found[at] / kind.total - 1.0).abs() > 1e-9 { is_settled = false }
      kind.free *= (kind.total / found[at]).sqrt()
    }

    if is_settled { return }
  }
}

// A share of a primer or of its site that's held, under the name that the report would give it.
pub data Hold { name: Text, energy: F64, share: F64 }

pub data Outcome { energy: F64, bound: F64, stuck: F64, competitors: List<Hold> }

pub fn Tube.outcome(self, primer: Listed) -> Outcome {
  own = @kinds.find_where(kind => not kind.is_site and kind.letters == primer.letters)
    else panic("it's in the tube")
  site =
    @kinds.find_where(kind => kind.name == "the site of {primer.name}") else panic("so is its site")
  its_sites =
    @primers.filter(each => each.letters == primer.letters).map(each => "the site of {each.name}")

  var outcome = Outcome { energy: 0.0, bound: 0.0, stuck: 0.0, competitors: [] }
  for duplex in @duplexes {
    (amount, energy) = (@amount(duplex), duplex.energy)
    for (held, holder) in [(duplex.one, duplex.other), (duplex.other, duplex.one)] {
      (name, share) = (@kinds[holder].name, amount / @kinds[held].total)
      if held == site and holder == own {
        outcome.energy = energy
        outcome.bound = amount / min(@kinds[own].total, @kinds[site].total)
      } else if held == site {
        outcome.competitors.push(Hold { name: "{name}, on its site", energy, share })
      } else if held == own and holder != site {
        // A duplex with itself holds two copies, and so comes by here twice.
        if not its_sites.has(name) { outcome.stuck += share }
        outcome.competitors.push(
          if holder == own {
            Hold { name: "itself", energy, share: 2.0 * share }
          } else {
            Hold { name, energy, share }
          }
        )
      }
    }
  }

  outcome
}
