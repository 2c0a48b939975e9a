import ./numbering { site_of }
import ./samples { energies_at }

test "a constant is exp(−ΔG/RT), and sites don't bind each other" {
  strands = Strands(samples.pairs([("CGTTGA", "TCAACG")]), energies_at(37.0))
  expect strands.names == ["p0/F", "p0/R", "the site of p0/F", "the site of p0/R"]
  expect strands.concentrations == [2e-7, 2e-7, 1e-12, 1e-12]
  expect strands.energy(0, site_of(0)).is_near(-5.40869, 1e-9)
  expect strands.constant(0, 1).is_near(6474.0, 1.0)
  expect strands.constant(2, 3) == 0.0
}

test "a duplex beyond the range of a float is refused" {
  pairs = samples.pairs([("ACGT", "G".repeat(400))])
  expect Strands(pairs, energies_at(20.0)) fails TooTight {
    first: "p0/R",
    second: "the site of p0/R",
  }
}
