// DNA sequences. Each is a list of bases, from its 5' end to its 3' end.

// A, C, G and T are 0 to 3, so that two bases pair when they add up to 3.
pub type Base = u8 where it <= 3

pub const bases: [Base; 4] = [0, 1, 2, 3]
const letters = "ACGT"

// `position` counts from 1.
pub data UnknownLetter { position: Int }

pub table base_of(letter: u8) -> Base? {
  'A' or 'a' => 0
  'C' or 'c' => 1
  'G' or 'g' => 2
  'T' or 't' => 3
  else       => none
}

pub spec fn is_known(letter: u8) -> Bool { letter is 'A' | 'C' | 'G' | 'T' | 'a' | 'c' | 'g' | 't' }

// These are the strand's letters, in either case.
pub spec fn spells(written: [u8], strand: [Base]) -> Bool {
  strand.size == written.size
    and every at in 0..written.size { letters[strand[at]] == written[at].upper_ascii() }
}

pub fn read(written: [u8]) -> List<Base> {
  claim succeeds == every letter in written { is_known(letter) }
  claim if succeeds { spells(written, result) }
  claim if fails UnknownLetter(unknown) {
    1 <= unknown.position <= written.size
      and not is_known(written[unknown.position - 1])
      and every at in 0..unknown.position - 1 { is_known(written[at]) }
  }

  var strand = List<Base>()
  for at, letter in written {
    base = base_of(letter) else fail UnknownLetter { position: at + 1 }
    strand.push(base)
  }

  strand
}

pub fn text(strand: [Base]) -> Text {
  var written = ""
  for base in strand { written.push_char(Char(letters[base])) }
  written
}

pub fn is_a_or_t(base: Base) -> Bool { base == 0 or base == 3 }

spec fn is_pair(one: Base, other: Base) -> Bool {
  (letters[one], letters[other]) is ('A', 'T') | ('T', 'A') | ('C', 'G') | ('G', 'C')
}

pub fn complement(base: Base) -> Base {
  claim is_pair(base, result)

  3 - base
}

// The two strands pair from end to end, running in opposite directions.
pub spec fn is_duplex(one: [Base], other: [Base]) -> Bool {
  one.size == other.size and every at in 0..one.size { is_pair(one[at], other[one.size - 1 - at]) }
}

// Returns the strand that pairs with all of this one.
pub fn reverse_complement(strand: [Base]) -> List<Base> {
  claim is_duplex(strand, result)

  List.filled_by(strand.size, at => complement(strand[strand.size - 1 - at]))
}
