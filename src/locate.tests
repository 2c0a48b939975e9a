import ./samples { strand }

fn found(one: Str, other: Str) -> Text {
  target = strand("TTACCAGTAAAACGGCTATT")
  (start, end) = between(
    place("one", strand(one), target),
    place("other", strand(other), target),
  ) catch e {
    return "{e}"
  }

  "{start} to {end}"
}

test found {
  "ACCAG", "TAGCC" => "3 to 18"
  "TAGCC", "ACCAG" => "3 to 18"
  "TTACC", "AATAG" => "1 to 20"
  "ACCAG", "CTGGT" => "3 to 7"
  "ACCAG", "GGCTA" => "the primers don't face each other"
  "CTGGT", "TAGCC" => "the primers don't face each other"
  "CTGGT", "GGCTA" => "the primers don't face each other"
  "ACCAG", "TAGGC" => "other isn't in its target letter for letter"
  "AAA", "TAGCC"   => "one is in its target at both 9 and 10"
  "TAC", "TAGCC"   => "one is in its target at both 2 and 7"
  "ACCAG", "CG"    => "other is its own reverse complement, so it matches both strands at 13"
}
