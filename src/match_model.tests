// A slow, plain model of where primers match a target, and of the refusals that follow. It works on
// letters, and must share no code with the program, or one slip could change both.

// The reverse complement, worked out on the letters.
pub fn other_strand(written: Str) -> Text {
  var other = ""
  for letter in written.bytes.reversed() {
    other.add(match letter {
      'A' => "T"
      'C' => "G"
      'G' => "C"
      else => "A"
    })
  }

  other
}

// The places where a primer matches either strand of a target.
pub fn match_count(primer: Str, target: Str) -> Int {
  List
    .filled_by(target.size, at => {
      Int(target[at..].starts_with(primer)) + Int(target[at..].starts_with(other_strand(primer)))
    })
    .sum()
}

// Why a primer rules out these ends, if it does. It tries every position on both strands.
pub fn contradiction(name: Str, primer: Str, target: Str, start: Int, end: Int) -> Text? {
  turned = other_strand(primer)
  var matches = List<(Int, Text)>()  // how far an end would have to move, and the message
  for first in 1..=target.size {
    last = first + primer.size - 1
    opening = "{name} matches its target at {first}-{last}, pointing"
    if target[first - 1..].starts_with(primer) {
      matches.push(((first - start).abs(), "{opening} right, but the stretch starts at {start}"))
    }

    if target[first - 1..].starts_with(turned) {
      matches.push(((last - end).abs(), "{opening} left, but the stretch ends at {end}"))
    }
  }

  (change, message) = try matches.min_by(each => each.0)
  if change == 0 { none } else { message }
}

pub const not_facing =
  "the primers don't face each other. They have to be on opposite strands, pointing inward"

// Both primers match, but no piece of either strand begins with one and ends with the other's
// complement.
pub fn never_face(one: Str, other: Str, target: Str) -> Bool {
  if match_count(one, target) == 0 or match_count(other, target) == 0 { return false }
  for letters in [copy target, other_strand(target)] {
    for from in 0..letters.size {
      if not letters[from..].starts_with(one) { continue }
      for to in from + max(one.size, other.size)..=letters.size {
        if letters[..to].ends_with(other_strand(other)) { return false }
      }
    }
  }

  true
}

// The whole message for a pair whose ends have this contradiction.
pub fn refusal(detail: Str, one: Str, other: Str, target: Str) -> Text {
  if never_face(one, other, target) { "{not_facing}. {detail}" } else { detail }
}
