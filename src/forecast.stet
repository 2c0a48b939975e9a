// A quick guess at whether a swap would help, which saves solving most of those that wouldn't.
//
// It solves each two pairs alone together, and supposes that their effects on a primer add up. A
// wrong guess can only waste time or miss a gain, since a swap is still solved before it's made.
import parallel
import ./numbering { primer_in_panel }
import ./plan { Plan, Swap }
import ./score
import ./strands { Strands }
import ./tube { Shares, Tube }

// A smaller change in a share is left out. It's a tenth of the least that the report shows.
const least_effect = 1e-4

// Where all primers interfere a little, as with adapter tails, the effects don't add up, and the
// same few pairs look promising with any partner. So the forecast turns wary once it has made more
// wrong guesses than this for each pair in the panel. An ordinary panel has fewer.
const tolerated_misses_per_pair = 8

// A wary forecast expects nothing of a pair that has been in this many wrong guesses.
const misses_to_give_up = 8

// What happens to a primer when a pair and its `neighbor` share a tube. The primer is from one of
// those two.
type Effect { neighbor: Size, primer: Int, change: Shares }

pub type Forecast {
  effects: List<List<Effect>>,  // for each pair
  misses: List<Int>,            // how many wrong guesses each pair has been in
  total_misses: Int = 0,
}

pub fn Forecast.new(strands: Strands, pair_count: Size) -> Forecast {
  alone = List.filled_by(pair_count, pair => Tube(strands, [pair]).shares()).flat_map(each => each)
  Forecast {
    effects: parallel.filled_by(pair_count, pair => effects_of(pair, strands, alone)),
    misses: List.filled(pair_count, 0),
  }
}

fn effects_of(pair: Size, strands: Strands, alone: [Shares]) -> List<Effect> {
  var effects = List<Effect>()
  for neighbor in 0..alone.size / 2 {
    if neighbor == pair { continue }
    both: [Size; 2] = [pair, neighbor]
    for at, together in Tube(strands, both).shares() {
      primer = primer_in_panel(both, at)
      change = together.plus(alone[primer], times: -1.0)
      if max(change.bound.abs(), change.stuck.abs()) >= least_effect {
        effects.push(Effect { neighbor, primer, change })
      }
    }
  }

  effects
}

// The swap was solved, and didn't help.
pub fn Forecast.count_miss(edit self, swap: Swap) {
  @total_misses += 1
  for pair in swap.movers { @misses[pair] += 1 }
}

// `shares` are every primer's, as things stand.
pub fn Forecast.expects_gain(self, plan: Plan, swap: Swap, shares: [Shares]) -> Bool {
  is_wary = @total_misses > tolerated_misses_per_pair * @misses.size
  if is_wary and swap.movers.any(pair => @misses[pair] >= misses_to_give_up) { return false }

  var guesses = Map<Int, Shares>()
  for mover in swap.movers {
    for effect in @effects[mover] {
      // Two pairs meet or part when both are in these tubes and just one of them moves.
      tube = plan.tube_of[effect.neighbor]
      if (tube != swap.one and tube != swap.other) or swap.movers.has(effect.neighbor) { continue }
      edit guess = guesses.get_or_insert(effect.primer, shares[effect.primer])
      guess = guess.plus(effect.change, times: if tube == plan.tube_of[mover] { -1.0 } else { 1.0 })
    }
  }

  // Large effects overlap, so their sum can overshoot.
  after = guesses.map((_, guess) => Shares {
    bound: guess.bound.clamp(0.0, 1.0),
    stuck: guess.stuck.clamp(0.0, 1.0),
  })

  score.is_gain(guesses.map((primer, _) => shares[primer]), after)
}
