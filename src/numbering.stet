// How the primers and the strands of a list of pairs are numbered, whether it's the whole panel or
// one tube. Throughout the program, a number that's called a `primer` is in the first of these
// numberings, and one that's called a `strand` or a `site` is in the second.
//
//                 pair 0                            pair 1
//                 F   R   F's site   R's site       F   R   F's site   R's site
//     primer      0   1                             2   3
//     strand      0   1   2          3              4   5   6          7
//
// Most claims spell this arithmetic out for themselves, so that a slip here would fail a proof.

// 0 for a forward primer, and 1 for a reverse one.
pub type Side = Int where 0 <= it <= 1

pub const primers_per_pair = 2
pub const strands_per_pair = 4

pub fn primer_of(pair: Int, side: Side) -> Int {
  claim if pair >= 0 { pair_of(result) == pair and side_of(result) == side }

  primers_per_pair * pair + side
}

pub fn primers_of(pair: Int) -> [Int; 2] { [primer_of(pair, 0), primer_of(pair, 1)] }

pub fn pair_of(primer: Int) -> Int { primer / primers_per_pair }

pub fn side_of(primer: Int) -> Int { primer % primers_per_pair }

pub fn strand_of(primer: Int) -> Int {
  claim if primer >= 0 { primer_at(result) == primer }

  strands_per_pair * pair_of(primer) + side_of(primer)
}

// The strand that's the primer's site on its target.
pub fn site_of(primer: Int) -> Int {
  claim if primer >= 0 {
    is_site(result) and primer_at(result - primers_per_pair) == primer
  }

  site_beside(strand_of(primer))
}

// The same, from the primer's strand.
pub fn site_beside(strand: Int) -> Int { strand + primers_per_pair }

pub fn is_site(strand: Int) -> Bool { strand % strands_per_pair >= primers_per_pair }

// The primer that a strand is, or none if it's a site.
pub fn primer_at(strand: Int) -> Int? {
  if is_site(strand) { return none }
  primers_per_pair * (strand / strands_per_pair) + strand % strands_per_pair
}

// The panel's number for a primer that's numbered among just these pairs.
pub fn primer_in_panel(pairs: [Size], primer: Int) -> Int {
  primers_per_pair * pairs[pair_of(primer)] + side_of(primer)
}

// The same for a strand.
pub fn strand_in_panel(pairs: [Size], strand: Int) -> Int {
  strands_per_pair * pairs[strand / strands_per_pair] + strand % strands_per_pair
}

test "the numbers are as the table shows them" {
  expect [0, 1, 2, 3].map(primer => (pair_of(primer), side_of(primer)))
    == [(0, 0), (0, 1), (1, 0), (1, 1)]
  expect [0, 1, 2, 3].map(primer => (strand_of(primer), site_of(primer)))
    == [(0, 2), (1, 3), (4, 6), (5, 7)]
  expect List.filled_by(8, strand => strand).filter_map(strand => primer_at(strand)) == [0, 1, 2, 3]
  expect (primer_in_panel([0, 2], 3), strand_in_panel([0, 2], 7)) == (5, 11)
}
