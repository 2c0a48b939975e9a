import ./samples

fn Energies.named(self, name: Str) -> F64 {
  bases = samples.strand(name.replace("/", ""))
  @step(bases[0], bases[1], bases[2], bases[3])
}

// Returns what's wrong with the example's table after an edit.
fn mistake_after(old_text: Str, new_text: Str) -> Text {
  _ = read(samples.energies_text().replace(old_text, new_text), 37.0) catch e { return "{e}" }
  "nothing"
}

test "a step's energy is ΔH − TΔS, from either strand" {
  expect samples.energies_at(37.0).named(each("CA/GT", "TG/AC")).is_near(-1.459595, 1e-9)
  expect samples.energies_at(60.0).named("CA/GT").is_near(-0.937495, 1e-9)
  expect samples.energies_at(37.0).named(each("CG/GT", "TG/GC")).is_near(-0.471245, 1e-9)
  expect samples.energies_at(25.0).thermal.is_near(0.59248, 1e-5)
}

test "mismatches and loops that the table leaves out can't form" {
  stacks_only = read(samples.energies_text().lines()[..12].join("\n"), 37.0)
  expect not stacks_only.named("CG/GT").is_finite()
  expect not stacks_only.loop_start.is_finite()
  expect stacks_only.terminal_at == 0.0
}

test mistake_after {
  "AT/TA,-7.2,-20.4,", ""             => "there's no row for AT/TA"
  "initiation,0.2,-5.6,", ""          => "there's no row for initiation"
  "unpaired,0,-0.8,", ""              => "there's no row for unpaired"
  "loop_start", "AA/TC"               => "there's no row for loop_start"
  "AT/TA", "TT/AA"                    => "line 3: an earlier row gives TT/AA another energy"
  "AG/TT,1.0,0.9", "TT/AA,-7.9,-22.2" => "nothing"
  "AG/TT", "GG/TT"                    => "line 14: the step GG/TT has no A·T or G·C pair"
  "AG/TT", "AI/TT"                    => "line 14: the step AI/TT has a letter other than A, C, G and T"
  "-7.9", "-7900"                     => "line 2: dh has to be a number from -1000 to 1000, not \"-7900\""
  "AG/TT", "AG"                       => "line 14: \"AG\" isn't a step such as AG/TC, or one of initiation, terminal_at, loop_start, unpaired"
}
