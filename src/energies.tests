import ./samples

fn Energies.named(self, name: Str) -> F64 {
  bases = samples.strand(name.replace("/", ""))
  @step(bases[0], bases[1], bases[2], bases[3])
}

// Returns what's wrong with the example's table after an edit.
fn mistake_after(old_text: Str, new_text: Str) -> Text {
  _ = read(samples.energies_text().replace(old_text, new_text), 37.0) catch e { return "{e}" }
  "nothing"
}

test "a step's energy is ΔH − TΔS, from either strand" {
  expect samples.energies_at(37.0).named(each("CA/GT", "TG/AC")).is_near(-1.459595, 1e-9)
  expect samples.energies_at(60.0).named("CA/GT").is_near(-0.937495, 1e-9)
  expect samples.energies_at(37.0).named(each("CG/GT", "TG/GC")).is_near(-0.471245, 1e-9)
  expect samples.energies_at(25.0).thermal.is_near(0.59248, 1e-5)
}

test "mismatches and loops that the table leaves out can't form" {
  stacks_only = read(samples.energies_text().lines()[..12].join("\n"), 37.0)
  expect not stacks_only.named("CG/GT").is_finite()
  expect not stacks_only.loop_start.is_finite()
  expect stacks_only.terminal_at == 0.0
}

test mistake_after {
  "AT/TA,-7.2,-20.4,", ""             => "there's no row for AT/TA"
  "initiation,0.2,-5.6,", ""          => "there's no row for initiation"
  "unpaired,0,-0.8,", ""              => "there's no row for unpaired"
  "loop_start", "AA/TC"               => "there's no row for loop_start"
  "AT/TA", "TT/AA"                    => "line 3: an earlier row gives TT/AA another energy"
  "AG/TT,1.0,0.9", "TT/AA,-7.9,-22.2" => "nothing"
  "AG/TT", "GG/TT"                    => "line 14: the step GG/TT has no A·T or G·C pair"
  "AG/TT", "AI/TT"                    => "line 14: the step AI/TT has a letter other than A, C, G and T"
  "-7.9", "-7900"                     => "line 2: dh has to be a number from -1000 to 1000, not \"-7900\""
  "AT/TA,-7.2", "TT/AA,-72"           => "line 3: an earlier row gives TT/AA another energy"
  "AG/TT", "AG"                       => "line 14: \"AG\" isn't a step such as AG/TC, or one of initiation, terminal_at, loop_start, unpaired"
}

// A row that has this ΔG at 37 °C.
fn row_giving(step: Str, energy: F64, entropy: F64) -> Text {
  "{step},{energy + 310.15 * entropy / 1000.0},{entropy},"
}

type Entropy = F64 where -1000.0 <= it <= 1000.0

test "a row is too strong exactly when it's two matched pairs, below -5 kcal/mol at 37 °C" (
  entropy: Entropy,
  temperature: Celsius,
  row: u8,
  is_turned: Bool,
) {
  var lines = samples.energies_text().lines().map(line => copy line)
  at = 1 + Int(row) % (lines.size - 1)
  name = copy lines[at].cut(',').0
  step = if is_turned and name.has('/') { name.bytes.reversed().utf8_lossy() } else { name }
  for energy in [-4.999999, -5.0, -5.000001, -50.0] {
    lines[at] = row_giving(step, energy, entropy)

    // The example begins with the ten matched steps.
    if at <= 10 and energy < -5.0 {
      expect read(lines.join("\n"), temperature) fails Mistake(mistake)
        and mistake.line == at + 1
        and mistake.message.ends_with("dH has to be in kcal/mol, and dS in cal/(mol·K)")
    } else {
      expect read(lines.join("\n"), temperature) succeeds
    }
  }
}

// In joules or calories, with or without kilo.
test "no mix of units makes the example's steps stronger and gets through" (temperature: Celsius) {
  right = samples.energies_at(temperature)
  text = samples.energies_scaled(each(1.0, 4.184, 1e3, 4184.0), each(1.0, 4.184, 1e-3, 4.184e-3))
  accepted = read(text, temperature) catch Mistake(_) { return }
  for name in ["AA/TT", "CA/GT", "CG/GC"] { expect accepted.named(name) >= right.named(name) }
}
