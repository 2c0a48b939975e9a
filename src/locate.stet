// Finds the stretch of a target that lies between two primers, or checks one that's given.
import ./dna { Base }

// Why a primer has no one place on its target.
pub type Unplaced =
  | missing(primer: Text)
  | repeated(primer: Text, first: Int, second: Int)
  | on_both_strands(primer: Text, start: Int)

// Where a primer matches the target. Positions count from 1, and both ends are included. It points
// right if it reads as the target is written, and left if it reads as the other strand.
pub data Place { start: Size, end: Size, points_right: Bool }

pub spec fn is_at(primer: [Base], target: [Base], place: Place) -> Bool {
  1 <= place.start <= place.end <= target.size
    and if place.points_right {
      primer == target[place.start - 1..place.end]
    } else {
      dna.is_duplex(primer, target[place.start - 1..place.end])
    }
}

pub spec fn is_only_at(primer: [Base], target: [Base], place: Place) -> Bool {
  is_at(primer, target, place) and every other: Place {
    if is_at(primer, target, other) { other == place }
  }
}

spec fn starts_at(primer: [Base], target: [Base], start: Int) -> Bool {
  any place: Place { is_at(primer, target, place) and place.start == start }
}

// What the user is told about the primer is so.
spec fn Unplaced.is_true_of(self, primer: [Base], target: [Base]) -> Bool {
  match self {
    :missing(_) => every place: Place { not is_at(primer, target, place) }
    :repeated(_, first, second) =>
      first != second and starts_at(primer, target, first) and starts_at(primer, target, second)
    :on_both_strands(_, start) => dna.is_duplex(primer, primer) and starts_at(primer, target, start)
  }
}

// Fails unless the primer is on just one of the target's strands, once.
pub fn place(name: Str, primer: [Base], target: [Base]) -> Place {
  require not primer.is_empty()
  claim if succeeds { is_only_at(primer, target, result) }
  claim if fails {
    every place: Place { not is_only_at(primer, target, place) }
  }

  claim if fails Unplaced(reason) { reason.is_true_of(primer, target) }

  other_strand = dna.reverse_complement(primer)
  places = first_two(primer, target, points_right: true)
    + first_two(other_strand, target, points_right: false)

  match places {
    [] => fail Unplaced.missing(name)
    [only] => only
    [first, second, ..] if first.start == second.start =>
      fail Unplaced.on_both_strands(name, first.start)
    [first, second, ..] => fail Unplaced.repeated(name, first.start, second.start)
  }
}

spec fn reads_at(letters: [Base], target: [Base], points_right: Bool, place: Place) -> Bool {
  place.points_right == points_right
    and place.end == place.start + letters.size - 1
    and appears_at(target, letters, place.start - 1)
}

// The places where the target has these letters, as far as the second.
fn first_two(letters: [Base], target: [Base], points_right: Bool) -> List<Place> {
  require not letters.is_empty()
  claim every place in result { reads_at(letters, target, points_right, place) }
  claim if result.size >= 2 {
    result[0] != result[1]
  } else {
    every place: Place {
      if reads_at(letters, target, points_right, place) { result.has(place) }
    }
  }

  var places = List<Place>(), from = 0
  while places.size < 2 and find(target[from..], letters) is some(offset) {
    invariant 0 <= from <= target.size
    invariant every place in places {
      place.start <= from and reads_at(letters, target, points_right, place)
    }

    invariant places.size < 2 or places[0] != places[1]
    invariant every place: Place {
      if place.start <= from and reads_at(letters, target, points_right, place) {
        places.has(place)
      }
    }

    at = from + offset
    places.push(Place { start: at + 1, end: at + letters.size, points_right })
    from = at + 1
  }

  places
}

// Bases are bytes, so they can use the fast search for those.
fn find(bases: [u8], wanted: [u8]) -> Int? { bases.find_bytes(wanted) }

// `left` points right and `right` points left, and neither reaches past the other's far end.
pub spec fn faces(left: Place, right: Place) -> Bool {
  left.points_right
    and not right.points_right
    and left.start <= right.start
    and left.end <= right.end
}

// Returns the first and last positions that two primers copy, which include the primers themselves.
// It's none if they don't face each other.
pub fn between(one: Place, other: Place) -> (Size, Size)? {
  claim (result is not none) == (faces(one, other) or faces(other, one))
  claim if result is some((first, last)) {
    first == min(one.start, other.start) and last == max(one.end, other.end)
  }

  if not are_facing(one, other) { return none }
  if one.points_right { (one.start, other.end) } else { (other.start, one.end) }
}

fn are_facing(one: Place, other: Place) -> Bool {
  (left, right) = if one.points_right { (one, other) } else { (other, one) }
  left.points_right
    and not right.points_right
    and left.start <= right.start
    and left.end <= right.end
}

// The primer's 5' end is at an end of the stretch, and it points inward from there.
spec fn fits(place: Place, start: Int, end: Int) -> Bool {
  if place.points_right { place.start == start } else { place.end == end }
}

// If the primer matches the target anywhere, one of its matches fits the stretch.
pub spec fn allows(primer: [Base], target: [Base], start: Int, end: Int) -> Bool {
  (every place: Place { not is_at(primer, target, place) })
    or any place: Place { is_at(primer, target, place) and fits(place, start, end) }
}

// How far the stretch's start or end would have to move for this match to fit.
fn Place.distance(self, start: Size, end: Size) -> Int {
  claim result >= 0
  claim fits(self, start + result, end + result) or fits(self, start - result, end - result)

  if @points_right { (@start - start).abs() } else { (@end - end).abs() }
}

// A tie goes to the lowest position, and then to pointing right.
spec fn is_named_before(one: Place, other: Place, start: Size, end: Size) -> Bool {
  if one.distance(start, end) != other.distance(start, end) {
    one.distance(start, end) < other.distance(start, end)
  } else {
    one.start < other.start or (one.start == other.start and one.points_right)
  }
}

// If the primer matches the target but no match fits the stretch, returns the nearest to fitting.
pub fn misfit(primer: [Base], target: [Base], start: Size, end: Size) -> Place? {
  require not primer.is_empty(), 1 <= start <= end <= target.size
  claim (result is none) == allows(primer, target, start, end)
  claim if result is some(named) {
    is_at(primer, target, named) and every other: Place {
      if is_at(primer, target, other) and other != named {
        is_named_before(named, other, start, end)
      }
    }
  }

  // Ends that fit need no search of the target, which may be a whole genome.
  other_strand = dna.reverse_complement(primer)
  if target[start - 1..].starts_with(primer) {
    prove is_at(primer, target, Place { start, end: start + primer.size - 1, points_right: true })
    return none
  }

  if target[..end].ends_with(other_strand) {
    prove is_at(primer, target, Place { start: end - primer.size + 1, end, points_right: false })
    return none
  }

  right = nearest(primer, target, start, end, points_right: true)
  left = nearest(other_strand, target, start, end, points_right: false)
  (some(one), some(other)) = (right, left) else return right else left
  [one, other].min_by(each => (each.distance(start, end), each.start))
}

spec fn is_no_worse(best: Place?, other: Place, start: Size, end: Size) -> Bool {
  best is some(chosen) and (chosen == other or is_named_before(chosen, other, start, end))
}

// Of the places where the target has these letters, the first that's nearest to fitting.
fn nearest(letters: [Base], target: [Base], start: Size, end: Size, points_right: Bool) -> Place? {
  require not letters.is_empty()
  claim if result is some(chosen) { reads_at(letters, target, points_right, chosen) }
  claim every place: Place {
    if reads_at(letters, target, points_right, place) { is_no_worse(result, place, start, end) }
  }

  var best: Place? = none, from = 0
  while find(target[from..], letters) is some(offset) {
    invariant 0 <= from <= target.size
    invariant if best is some(chosen) {
      chosen.start <= from and reads_at(letters, target, points_right, chosen)
    }

    invariant every place: Place {
      if place.start <= from and reads_at(letters, target, points_right, place) {
        is_no_worse(best, place, start, end)
      }
    }

    at = from + offset
    found = Place { start: at + 1, end: at + letters.size, points_right }
    if best is some(earlier) and earlier.distance(start, end) <= found.distance(start, end) {
      break
    }

    best = found
    from = at + 1
  }

  best
}

spec fn matches(primer: [Base], target: [Base]) -> Bool {
  any place: Place { is_at(primer, target, place) }
}

// A match of the first primer points right, toward a match of the last.
spec fn can_lead(first: [Base], last: [Base], target: [Base]) -> Bool {
  any left: Place {
    any right: Place {
      is_at(first, target, left) and is_at(last, target, right) and faces(left, right)
    }
  }
}

// Whether both primers match the target, but nowhere that they face each other.
pub fn never_face(one: [Base], other: [Base], target: [Base]) -> Bool {
  require not one.is_empty(), not other.is_empty()
  claim result
    == (matches(one, target)
      and matches(other, target)
      and not can_lead(one, other, target)
      and not can_lead(other, one, target))

  (ones, others) = (outermost(one, target), outermost(other, target))
  not ones.is_empty()
    and not others.is_empty()
    and not ones.any(a => others.any(b => are_facing(a, b)))
}

// The first match that points right and the last that points left. If any match faces another
// primer, one of these does.
fn outermost(primer: [Base], target: [Base]) -> List<Place> {
  require not primer.is_empty()

  // A match that points right fits by its start, and one that points left by its end. So the
  // nearest to fitting the whole target are the first of the one sort and the last of the other.
  right = nearest(primer, target, 1, target.size, points_right: true)
  left = nearest(dna.reverse_complement(primer), target, 1, target.size, points_right: false)
  [right, left].filter_map(each => each)
}
