// The user's table of nearest-neighbor pairing energies, worked out for one temperature.
import ./csv_file { Row }
import ./dna { Base, complement }
import ./input { Mistake }

// The temperatures at which water is liquid.
pub type Celsius = F64 where 0.0 <= it <= 100.0, "has to be from 0 to 100 °C"

const gas_constant = 0.001987204  // in kcal/(mol·K)
const zero_celsius = 273.15       // in K

// Real entries are below 50, so one beyond this is in the wrong unit, such as cal for kcal.
const max_entry = 1000.0

// At 37 °C, a real step of two matched pairs has a ΔG above about -2.3 kcal/mol. So one below this
// is in the wrong units, such as kJ.
const min_matched_step = -5.0

// Free energies, in kcal/mol. What the table doesn't allow has an infinite energy.
pub type Energies {
  pub readonly initiation: F64,   // once for each duplex
  pub readonly terminal_at: F64,  // for each end of a duplex that's an A·T pair
  pub readonly loop_start: F64,   // for each bulge or internal loop
  pub readonly unpaired: F64,     // for each base in one
  pub readonly thermal: F64,      // RT
  steps: [F64; 256],
}

// The energy of 5'-ab-3' lying against 3'-cd-5', which the table calls "ab/cd".
pub fn Energies.step(self, a: Base, b: Base, c: Base, d: Base) -> F64 {
  @steps[step_index(a, b, c, d)]
}

// What it costs for a duplex to end with the pair that this base is in.
pub fn Energies.end(self, base: Base) -> F64 {
  if dna.is_a_or_t(base) { @terminal_at } else { 0.0 }
}

fn step_index(a: Base, b: Base, c: Base, d: Base) -> u8 { 64 * a + 16 * b + 4 * c + d }

// The rows of the table that aren't steps.
type Term = initiation | terminal_at | loop_start | unpaired

pub fn read(text: Str, temperature: Celsius) -> Energies {
  var steps = [F64.infinity(); 256]
  var terms: [F64; 4] = [F64.infinity(); 4]
  for row in csv_file.rows(text, ["step", "dh", "ds"], optional: [], looks_like_an_entry) {
    enthalpy = row.number("dh", -max_entry, max_entry)
    entropy = row.number("ds", -max_entry, max_entry)
    energy = free_energy(enthalpy, entropy, temperature)
    if Term.from_name(row.cell("step").lower_ascii()) is some(term) {
      record(edit terms[Int(term)], energy, row)
    } else {
      // The same step can be read from either strand.
      (a, b, c, d) = step_of(row)
      record(edit steps[step_index(a, b, c, d)], energy, row)
      record(edit steps[step_index(d, c, b, a)], energy, row)
      if c == complement(a) and d == complement(b) { check_units(enthalpy, entropy, row) }
    }
  }

  [initiation, terminal_at, loop_start, unpaired] = terms
  energies = Energies {
    initiation,
    terminal_at: if terminal_at.is_finite() { terminal_at } else { 0.0 },
    loop_start,
    unpaired,
    thermal: gas_constant * (temperature + zero_celsius),
    steps,
  }

  if energies.missing_row() is some(name) {
    fail Mistake { line: none, message: "there's no row for {name}" }
  }

  energies
}

fn free_energy(enthalpy: F64, entropy: F64, temperature: Celsius) -> F64 {
  enthalpy - (temperature + zero_celsius) * entropy / 1000.0
}

// The little extra lets through a step that's just at the limit, however it's rounded.
fn check_units(enthalpy: F64, entropy: F64, row: Row) {
  if free_energy(enthalpy, entropy, 37.0) < min_matched_step - 1e-9 {
    fail row.mistake(
      "{row.cell("step")} has a ΔG below {min_matched_step} kcal/mol at 37 °C, which is too strong "
        + "to be real. dH has to be in kcal/mol, and dS in cal/(mol·K)"
    )
  }
}

fn looks_like_an_entry(row: Row) -> Bool {
  name = row.cell("step")
  row.cell("dh").to_float() is not none
    and (name.bytes is [_, _, '/', _, _] or Term.from_name(name.lower_ascii()) is not none)
}

fn record(edit entry: F64, energy: F64, row: Row) {
  if entry.is_finite() and entry != energy {
    fail row.mistake("an earlier row gives {row.cell("step")} another energy")
  }

  entry = energy
}

fn step_of(row: Row) -> (Base, Base, Base, Base) {
  name = row.cell("step")
  [first, second, '/', third, fourth] = name.bytes else {
    terms = Term.all.map(term => term.name).join(", ")
    fail row.mistake("\"{name}\" isn't a step such as AG/TC, or one of {terms}")
  }

  bases = dna.read([first, second, third, fourth]) catch _ {
    fail row.mistake("the step {name} has a letter other than A, C, G and T")
  }

  if bases[2] != complement(bases[0]) and bases[3] != complement(bases[1]) {
    fail row.mistake("the step {name} has no A·T or G·C pair")
  }

  (bases[0], bases[1], bases[2], bases[3])
}

fn Energies.missing_row(self) -> Text? {
  for a in dna.bases {
    for b in dna.bases {
      (c, d) = (complement(a), complement(b))
      if not @step(a, b, c, d).is_finite() { return "{dna.text([a, b])}/{dna.text([c, d])}" }
    }
  }

  if not @initiation.is_finite() { return "initiation" }
  if @loop_start.is_finite() and not @unpaired.is_finite() { return "unpaired" }
  if @unpaired.is_finite() and not @loop_start.is_finite() { return "loop_start" }
  none
}
