// What the user is told when a pair is refused for where its primers lie.
import ./dna { Base }
import ./locate { Place, Unplaced }

// The first two arise when no ends are given: a primer isn't in just one place, or each is but they
// don't point inward. A misfit is a primer that contradicts the ends that are given.
pub type Misplaced =
  | unplaced(Unplaced)
  | not_facing
  | misfit(primer: Text, nearest: Place, start: Int, end: Int)

const facing_rule =
  "the primers don't face each other. They have to be on opposite strands, pointing inward"

// The whole message. No ends can mend two primers that face each other nowhere, so that's said
// first whatever else is wrong, and giving ends isn't advised.
pub fn Misplaced.message(self, forward: [Base], backward: [Base], target: [Base]) -> Text {
  (detail, advice) = match self {
    :not_facing => return facing_rule
    :unplaced(reason) => (unplaced_text(reason), ". Correct the pair, or give its start and end")
    :misfit(primer, nearest, start, end) => (misfit_text(primer, nearest, start, end), "")
  }

  if locate.never_face(forward, backward, target) {
    "{facing_rule}. {detail}"
  } else {
    "{detail}{advice}"
  }
}

pub fn unplaced_text(reason: Unplaced) -> Text {
  match reason {
    :missing(primer) => "{primer} isn't in its target letter for letter"
    :repeated(primer, first, second) => "{primer} is in its target at both {first} and {second}"
    :on_both_strands(primer, start) =>
      "{primer} is its own reverse complement, so it matches both strands at {start}"
  }
}

fn misfit_text(primer: Str, place: Place, start: Int, end: Int) -> Text {
  opening = "{primer} matches its target at {place.start}-{place.end}"
  if place.points_right {
    "{opening}, pointing right, but the stretch starts at {start}"
  } else {
    "{opening}, pointing left, but the stretch ends at {end}"
  }
}
