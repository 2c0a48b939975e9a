// Which tube each pair of primers goes in. Pairs and tubes are numbered from 0.
import ./stretch { Stretch }

// Every pair is in one of the tubes, and no two in a tube overlap.
pub spec fn is_division(stretches: [Stretch], tube_count: Int, tube_of: [Size]) -> Bool {
  tube_of.size == stretches.size
    and (every tube in tube_of { tube < tube_count })
    and every p in 0..stretches.size {
      every q in 0..stretches.size {
        if p != q and stretches[p].overlaps(stretches[q]) { tube_of[p] != tube_of[q] }
      }
    }
}

// No division into this many tubes exists.
pub spec fn cannot_be_divided(stretches: [Stretch], tubes: Int) -> Bool {
  every tube_of: List<Size> { not is_division(stretches, tubes, tube_of) }
}

pub type Plan {
  pub readonly stretches: List<Stretch>,
  pub readonly tube_count: Size,
  pub readonly tube_of: List<Size>,
}
  claim is_division(@stretches, @tube_count, @tube_of)

// All the pairs that cover one base of a target. Each needs a tube of its own.
pub data Crowd { target: Size, position: Size, pairs: List<Size> }

spec fn is_crowd(stretches: [Stretch], crowd: Crowd) -> Bool {
  crowd.pairs.all_distinct(pair => pair) and every pair in crowd.pairs {
    pair < stretches.size and stretches[pair].covers(crowd.target, crowd.position)
  }
}

// The number of stretches that have this base.
spec fn depth(stretches: [Stretch], target: Int, position: Int) -> Int {
  stretches.count(each => each.covers(target, position))
}

// No stretch starts where there are more stretches than tubes.
spec fn has_room(stretches: [Stretch], tubes: Int) -> Bool {
  every stretch in stretches { depth(stretches, stretch.target, stretch.start) <= tubes }
}

// Spreads the pairs evenly over the tubes, or fails with the largest crowd if there are too few.
pub fn Plan.new(stretches: [Stretch], tubes: Int) -> Plan {
  require tubes >= 0
  claim if succeeds { result.stretches == stretches and result.tube_count <= tubes }

  // Every request is either met or refused, and it's only refused if it can't be met.
  claim never panics
  claim terminates
  claim if fails { cannot_be_divided(stretches, tubes) }

  // The crowd is real, and a tube for each of its pairs would be enough.
  claim if fails Crowd(crowd) {
    is_crowd(stretches, crowd)
      and crowd.pairs.size > tubes
      and has_room(stretches, crowd.pairs.size)
  }

  claim succeeds == has_room(stretches, tubes)

  if largest_crowd(stretches) is some(crowd) and crowd.pairs.size > tubes {
    prove every tube_of: List<Size> { not is_division(stretches, tubes, tube_of) } by {
      needs_a_tube_each(stretches, crowd, tubes, tube_of)
    }

    fail crowd
  }

  tube_count = min(tubes, stretches.size)
  Plan { stretches, tube_count, tube_of: deal(stretches, tube_count) }
}

proof fn needs_a_tube_each(stretches: [Stretch], crowd: Crowd, tubes: Int, tube_of: [Size]) {
  require is_crowd(stretches, crowd), tubes >= 0
  claim if is_division(stretches, tubes, tube_of) { crowd.pairs.size <= tubes }

  if is_division(stretches, tubes, tube_of) {
    pigeonhole_in_range(crowd.pairs, pair => tube_of[pair], 0, tubes)
  }
}

// Wherever stretches pile up, they do so at the start of one of them.
fn largest_crowd(stretches: [Stretch]) -> Crowd? {
  claim (result is none) == stretches.is_empty()
  claim if result is some(crowd) {
    is_crowd(stretches, crowd)
      and has_room(stretches, crowd.pairs.size)
      and not has_room(stretches, crowd.pairs.size - 1)
  }

  busiest = try stretches.max_by(each => crowd_at(stretches, each.target, each.start).pairs.size)
  crowd_at(stretches, busiest.target, busiest.start)
}

fn crowd_at(stretches: [Stretch], target: Size, position: Size) -> Crowd {
  claim is_crowd(stretches, result)
  claim result.pairs.size == depth(stretches, target, position)
  claim every pair, stretch in stretches {
    if stretch.covers(target, position) { result.pairs.has(pair) }
  }

  claim never panics

  var pairs = List<Size>()
  for pair, stretch in stretches {
    if stretch.covers(target, position) { pairs.push(pair) }
  }

  Crowd { target, position, pairs }
}

// Puts each pair in the emptiest tube that it may go in. The pairs are taken from left to right, so
// all that are in a pair's way cover its first base, and there are fewer of those than tubes.
fn deal(stretches: [Stretch], tube_count: Size) -> List<Size> {
  proved require has_room(stretches, tube_count)
  claim is_division(stretches, tube_count, result)
  claim never panics

  var dealt: List<Size?> = List.filled(stretches.size, none)
  var sizes = List.filled(tube_count, 0)
  order = List.filled_by(stretches.size, pair => pair).sorted_by(pair => stretches[pair].start)
  prove every pair in 0..stretches.size { order.has(pair) }
  for done, pair in order {
    invariant every p in 0..dealt.size { (dealt[p] is not none) == order[..done].has(p) }
    invariant every p in 0..dealt.size {
      if dealt[p] is some(tube) {
        tube < tube_count and every q in 0..dealt.size {
          if p != q and dealt[q] == tube { not stretches[p].overlaps(stretches[q]) }
        }
      }
    }

    // This is where the order matters: an earlier pair that overlaps this one covers its first
    // base.
    prove every p in 0..dealt.size {
      if dealt[p] is not none { stretches[p].start <= stretches[pair].start }
    }

    proof leaves_a_tube(stretches, dealt, pair, tube_count)
    tube = emptiest_open_tube(stretches, dealt, sizes, pair)
      else panic("no crowd is larger than the number of tubes")
    dealt[pair] = tube
    sizes[tube] += 1
  }

  dealt.map(tube => tube else panic("every pair was dealt"))
}

// The tube holds a pair that this one overlaps.
spec fn is_blocked(stretches: [Stretch], dealt: [Size?], pair: Int, tube: Int) -> Bool {
  any other in 0..dealt.size {
    other < stretches.size
      and 0 <= pair < stretches.size
      and dealt[other] is some(taken)
      and taken == tube
      and stretches[other].overlaps(stretches[pair])
  }
}

// If every tube were blocked, it would take a pair in each to do it, and this one would make the
// crowd at its first base larger than the number of tubes.
proof fn leaves_a_tube(stretches: [Stretch], dealt: [Size?], pair: Int, tubes: Size) {
  require dealt.size == stretches.size, 0 <= pair < stretches.size, dealt[pair] is none
  require has_room(stretches, tubes)
  require every p in 0..dealt.size {
    if dealt[p] is not none { stretches[p].start <= stretches[pair].start }
  }

  claim any tube in 0..tubes { not is_blocked(stretches, dealt, pair, tube) }

  if every tube in 0..tubes { is_blocked(stretches, dealt, pair, tube) } {
    spec (target, start) = (stretches[pair].target, stretches[pair].start)
    spec crowd = range_list(0, stretches.size).filter(p => stretches[p].covers(target, start))
    spec held = crowd.map(p => if dealt[p] is some(tube) { Int(tube) } else { -1 })
    prove crowd.has(pair)

    prove every tube in -1..tubes { held.has(tube) }
    pigeonhole(range_list(-1, tubes), tube => tube, held)
  }
}

fn emptiest_open_tube(stretches: [Stretch], dealt: [Size?], sizes: [Int], pair: Int) -> Size? {
  require dealt.size == stretches.size, 0 <= pair < stretches.size
  proved require every tube in dealt {
    if tube is some(taken) { taken < sizes.size }
  }

  claim if result is some(tube) {
    tube < sizes.size and not is_blocked(stretches, dealt, pair, tube)
  }

  claim if result is none {
    every tube in 0..sizes.size { is_blocked(stretches, dealt, pair, tube) }
  }

  claim never panics

  var blocked = List.filled(sizes.size, false)
  for other, tube in dealt {
    invariant every each in 0..blocked.size {
      blocked[each] == is_blocked(stretches, dealt[..other], pair, each)
    }

    if tube is some(taken) and stretches[other].overlaps(stretches[pair]) { blocked[taken] = true }
  }

  open = List.filled_by(sizes.size, tube => tube).filter(tube => not blocked[tube])
  Size(try open.min_by(tube => sizes[tube]))
}

// Two pairs that overlap, and the user's number for the tube that both were given.
pub data Clash { earlier: Size, later: Size, tube: Int }

pub spec fn Clash.is_real(self, stretches: [Stretch], given: [Int]) -> Bool {
  @earlier < @later < min(stretches.size, given.size)
    and stretches[@earlier].overlaps(stretches[@later])
    and given[@earlier] == @tube
    and given[@later] == @tube
}

spec fn has_no_clash(stretches: [Stretch], given: [Int]) -> Bool {
  given.size <= stretches.size and every later, tube in given {
    every earlier in 0..later {
      if given[earlier] == tube { not stretches[earlier].overlaps(stretches[later]) }
    }
  }
}

// The user's own division. `given` has their number for each pair's tube, and the plan's tubes are
// in the order of those numbers.
pub fn Plan.keeping(stretches: [Stretch], tubes: Int, given: [Int]) -> Plan {
  require tubes >= 0, given.size == stretches.size
  claim succeeds == has_no_clash(stretches, given)
  claim if fails Clash(clash) {
    clash.is_real(stretches, given) and has_room(stretches, tubes)
  }

  claim if fails Crowd(_) { cannot_be_divided(stretches, tubes) }

  // Pairs share a tube exactly when they were given the same number.
  claim if succeeds {
    result.stretches == stretches and every p in 0..given.size {
      every q in 0..given.size {
        (result.tube_of[p] == result.tube_of[q]) == (given[p] == given[q])
      }
    }
  }

  if first_clash(stretches, given) is some(clash) {
    // If no other division would do either, this fails with the crowd, which says more.
    _ = Plan(stretches, tubes)
    fail clash
  }

  order = given.sorted()
  Plan {
    stretches,
    tube_count: given.size,
    tube_of: given.map(tube => order.find(tube) else panic("every tube is in the order")),
  }
}

fn first_clash(stretches: [Stretch], given: [Int]) -> Clash? {
  require given.size == stretches.size
  claim if result is some(clash) {
    clash.is_real(stretches, given)
  } else {
    has_no_clash(stretches, given)
  }

  for later, tube in given {
    for earlier in 0..later {
      if given[earlier] == tube and stretches[earlier].overlaps(stretches[later]) {
        return Clash { earlier, later, tube }
      }
    }
  }

  none
}

// The pairs that are in a tube, in order.
pub spec fn members(tube_of: [Size], tube: Int) -> [Size] {
  claim result.size <= tube_of.size
  claim result.all_distinct(pair => pair)
  claim every pair in result { pair < tube_of.size and tube_of[pair] == tube }
  claim every pair: Size {
    if pair < tube_of.size and tube_of[pair] == tube { result.has(pair) }
  }

  its_tube = tube_of.last() else return []
  earlier = members(tube_of[..tube_of.size - 1], tube)
  if its_tube == tube and Size.of(tube_of.size - 1) is some(pair) {
    earlier + [pair]
  } else {
    earlier
  }
}

pub proof fn same_members(a: [Size], in_a: Int, b: [Size], in_b: Int) {
  require a.size == b.size, every pair in 0..a.size { (a[pair] == in_a) == (b[pair] == in_b) }
  claim members(a, in_a) == members(b, in_b)

  if a.size > 0 { same_members(a[..a.size - 1], in_a, b[..b.size - 1], in_b) }
}

pub fn Plan.pairs_in(self, tube: Int) -> List<Size> {
  claim result == members(@tube_of, tube)
  claim result.all_distinct(pair => pair)
  claim every pair: Size {
    result.has(pair) == (pair < @tube_of.size and @tube_of[pair] == tube)
  }

  list_members(@tube_of, tube)
}

fn list_members(tube_of: [Size], tube: Int) -> List<Size> {
  claim result == members(tube_of, tube)

  var pairs = List<Size>()
  for pair, its_tube in tube_of {
    if its_tube == tube { pairs.push(pair) }
  }

  pairs
}

// Some pairs that change sides between two tubes.
pub data Swap { one: Size, other: Size, movers: List<Size> }

pub fn Swap.opposite(self, tube: Size) -> Size {
  if tube == @one { @other } else { @one }
}

pub spec fn Plan.is_in_either(self, pair: Int, one: Size, other: Size) -> Bool {
  0 <= pair < @tube_of.size and (@tube_of[pair] == one or @tube_of[pair] == other)
}

// The movers are all in these two tubes, and any pair there that overlaps one is a mover too.
pub spec fn Plan.is_whole(self, one: Size, other: Size, movers: [Size]) -> Bool {
  every pair in movers {
    @is_in_either(pair, one, other) and every q in 0..@tube_of.size {
      if @is_in_either(q, one, other) and @stretches[pair].overlaps(@stretches[q]) { movers.has(q) }
    }
  }
}

// The two tubes hold the same pairs between them as they did before.
pub spec fn Plan.trades_only(self, before: Plan, one: Size, other: Size) -> Bool {
  @stretches == before.stretches
    and @tube_count == before.tube_count
    and every pair in 0..@tube_of.size {
      @is_in_either(pair, one, other) == before.is_in_either(pair, one, other)
    }
}

// Splits the pairs of two tubes into the smallest groups that can change sides. When a pair moves,
// any that it overlaps have to move the other way, and so on along the target.
pub fn Plan.groups(self, one: Size, other: Size) -> List<List<Size>> {
  claim every group in result { @is_whole(one, other, group) }

  // No pair is left out, and so kept from moving.
  claim every pair in 0..@tube_of.size {
    if @is_in_either(pair, one, other) {
      any group in result { group.has(pair) }
    }
  }

  (here, there) = (@pairs_in(one), @pairs_in(other))
  labels = label_chains(@stretches, here, there)
  (here + there).group_by(pair => labels[pair]).values()
}

// Gives each pair a label, which it shares with those that a chain of overlaps links it to.
fn label_chains(stretches: [Stretch], here: [Size], there: [Size]) -> List<Int> {
  proved require every pair in here + there { pair < stretches.size }
  claim result.size == stretches.size
  claim every p in here {
    every q in there {
      if stretches[p].overlaps(stretches[q]) { result[p] == result[q] }
    }
  }

  var labels = List.filled_by(stretches.size, pair => pair)
  for done, p in here {
    invariant every a in here[..done] {
      every b in there {
        if stretches[a].overlaps(stretches[b]) { labels[a] == labels[b] }
      }
    }

    for seen, q in there {
      invariant labels.size == stretches.size

      invariant every b in there[..seen] {
        if stretches[p].overlaps(stretches[b]) { labels[p] == labels[b] }
      }

      if stretches[p].overlaps(stretches[q]) and labels[p] != labels[q] {
        labels = labels.map(label => if label == labels[q] { labels[p] } else { label })
      }
    }
  }

  labels
}

pub fn Plan.apply(edit self, swap: Swap) {
  proved require swap.one < @tube_count and swap.other < @tube_count
  proved require @is_whole(swap.one, swap.other, swap.movers)
  claim @stretches == old @stretches and @tube_count == old @tube_count

  // The movers change sides, and no other pair moves.
  claim every pair, tube in old @tube_of {
    @tube_of[pair]
      == if not swap.movers.has(pair) {
        tube
      } else if tube == swap.one {
        swap.other
      } else {
        swap.one
      }
  }

  @tube_of = @tubes_after(swap)
}

pub fn Plan.tubes_after(self, swap: Swap) -> List<Size> {
  List.filled_by(@tube_of.size, pair => {
    if swap.movers.has(Size(pair)) { swap.opposite(@tube_of[pair]) } else { @tube_of[pair] }
  })
}

// The pairs that a tube would have after a swap.
pub fn Plan.pairs_after(self, swap: Swap, tube: Size) -> List<Size> {
  list_members(@tubes_after(swap), tube)
}

// The same pairs share tubes in both, whatever the tubes' numbers.
pub spec fn are_alike(a: [Size], b: [Size]) -> Bool {
  a.size == b.size and every p in 0..a.size {
    every q in 0..a.size { (a[p] == a[q]) == (b[p] == b[q]) }
  }
}

// The same division, with its tubes in the order of their earliest pairs, and the empty ones last.
pub fn Plan.renumbered(self) -> Plan {
  claim result.stretches == @stretches and result.tube_count == @tube_count
  claim are_alike(result.tube_of, @tube_of)

  order = List
    .filled_by(@tube_count, tube => Size(tube))
    .sorted_by(tube => @tube_of.find(tube) else @tube_of.size)
  Plan {
    ..self,
    tube_of: @tube_of.map(tube => order.find(tube) else panic("every tube is in the order")),
  }
}
