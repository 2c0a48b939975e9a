import ./match_model { not_facing }
import ./misplaced { Misplaced }
import ./samples { strand }

fn found(one: Str, other: Str) -> Text {
  target = strand("TTACCAGTAAAACGGCTATT")
  ends = between(
    place("one", strand(one), target),
    place("other", strand(other), target),
  ) catch reason {
    return misplaced.unplaced_text(reason)
  }

  (start, end) = ends else return Misplaced.not_facing.message(strand(one), strand(other), target)
  "{start} to {end}"
}

test found {
  "ACCAG", "TAGCC" => "3 to 18"
  "TAGCC", "ACCAG" => "3 to 18"
  "TTACC", "AATAG" => "1 to 20"
  "ACCAG", "CTGGT" => "3 to 7"
  "ACCAG", "GGCTA" => not_facing
  "CTGGT", "TAGCC" => not_facing
  "CTGGT", "GGCTA" => not_facing
  "ACCAG", "TAGGC" => "other isn't in its target letter for letter"
  "AAA", "TAGCC"   => "one is in its target at both 9 and 10"
  "TAC", "TAGCC"   => "one is in its target at both 2 and 7"
  "ACCAG", "CG"    => "other is its own reverse complement, so it matches both strands at 13"
}

fn named(primer: Str, start: Size, end: Size) -> Text {
  nearest = misfit(strand(primer), strand("TTACCAGTAAAACGGCTATT"), start, end) else return "none"
  "{nearest.start}-{nearest.end} {if nearest.points_right { "right" } else { "left" }}"
}

test named {
  "TAC", 2, 20   => "none"
  "TAC", 1, 9    => "none"
  "TAC", 7, 20   => "2-4 right"
  "TAC", 4, 10   => "7-9 left"
  "TAC", 3, 10   => "2-4 right"
  "AAA", 11, 20  => "10-12 right"
  "AA", 4, 7     => "1-2 left"
  "CG", 12, 15   => "13-14 right"
  "CG", 11, 15   => "13-14 left"
  "TAGGC", 1, 20 => "none"
}
