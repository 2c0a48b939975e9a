// What solving every tube of a division gives, for the tests of the search and its shortcuts.
import ./strands { Strands }
import ./tube { Shares, Tube }

// Each primer's shares, in the order of the pairs.
pub fn all_shares(strands: Strands, tube_of: [Size]) -> List<Shares> {
  var shares = List.filled(2 * tube_of.size, Shares { bound: 0.0, stuck: 0.0 })
  for number in Set.of(tube_of) {
    pairs = List.filled_by(tube_of.size, pair => Size(pair)).filter(pair => tube_of[pair] == number)
    tube = Tube(strands, pairs)
    for primer in 0..tube.primer_count() {
      shares[2 * pairs[primer / 2] + primer % 2] = Shares {
        bound: tube.bound_share(primer),
        stuck: tube.stuck_share(primer),
      }
    }
  }

  shares
}
