// Finds the stretch of a target that lies between two primers.
import ./dna { Base }

pub type Unplaced =
  | missing(primer: Text)
  | repeated(primer: Text, first: Int, second: Int)
  | not_facing

Unplaced is Shown {
  fn text(self) -> Text {
    match self {
      :missing(primer) => "{primer} isn't in its target letter for letter"
      :repeated(primer, first, second) => "{primer} is in its target at both {first} and {second}"
      :not_facing => "the primers don't face each other"
    }
  }
}

// Where a primer matches the target. Positions count from 1, and both ends are included. It points
// right if it reads as the target is written, and left if it reads as the other strand.
pub data Place { start: Size, end: Size, points_right: Bool }

// Fails unless the primer is on just one of the target's strands, once.
pub fn place(name: Str, primer: [Base], target: [Base]) -> Place {
  require not primer.is_empty()

  var places = List<Place>()
  for (letters, points_right) in [(copy primer, true), (dna.reverse_complement(primer), false)] {
    var from = 0
    while places.size < 2 and find(target[from..], letters) is some(offset) {
      at = from + offset
      places.push(Place { start: at + 1, end: at + letters.size, points_right })
      from = at + 1
    }
  }

  match places {
    [] => fail Unplaced.missing(name)
    [only] => only
    [first, second, ..] => fail Unplaced.repeated(name, first.start, second.start)
  }
}

// Bases are bytes, so they can use the fast search for those.
fn find(bases: [u8], wanted: [u8]) -> Int? { bases.find_bytes(wanted) }

// Returns the first and last positions that two primers copy, which include the primers themselves.
pub fn between(one: Place, other: Place) -> (Size, Size) {
  (left, right) = if one.points_right { (one, other) } else { (other, one) }
  if not left.points_right
      or right.points_right
      or right.start < left.start
      or right.end < left.end {
    fail Unplaced.not_facing
  }

  (left.start, right.end)
}
