// Finds how strongly two strands can bind.
//
// An alignment is a series of A·T and G·C pairs, which runs along one strand from its 5' end and
// along the other from its 3' end. From one pair to the next there's a stack, a single mismatch or
// a loop of unpaired bases. What hangs over at either end costs nothing.
import ./dna { Base, complement }
import ./energies { Energies }

// The best energies for one base of the top strand, against each base of the bottom one.
type Row {
  paired: List<F64>,  // of an alignment whose last pair is these two bases
  open: List<F64>,    // of one that has paid for any unpaired bases up to and including these
}

// Each row begins with two cells that are off the strand, so that a cell can always look back.
const margin = 2

fn Row.new(width: Size) -> Row {
  Row {
    paired: List.filled(margin + width, F64.infinity()),
    open: List.filled(margin + width, F64.infinity()),
  }
}

// Works out the row for top[i] from the two before it. `bottom` runs from its 3' end. Returns the
// lowest energy of the alignments that end in this row.
inline fn Row.fill(
  edit self,
  last: Row,
  second_last: Row,
  top: [Base],
  i: Int,
  bottom: [Base],
  energies: Energies,
) -> F64 {
  base = top[i]
  end = energies.end(base)
  var best = F64.infinity(), open = F64.infinity()
  for j, facing in bottom {
    at = margin + j
    var paired = F64.infinity()
    if facing == complement(base) {
      before_loop = lower(second_last.open[at - 1], last.open[at - 2]) + energies.unpaired
      paired = lower(energies.initiation + end, before_loop + energies.loop_start)
      if i >= 1 and j >= 1 {
        step = energies.step(top[i - 1], base, bottom[j - 1], facing)
        paired = lower(paired, last.paired[at - 1] + step)
        if i >= 2 and j >= 2 {
          into_mismatch = energies.step(top[i - 2], top[i - 1], bottom[j - 2], bottom[j - 1])
          paired = lower(paired, second_last.paired[at - 2] + into_mismatch + step)
        }
      }

      best = lower(best, paired + end)
    }

    open = lower(paired, lower(open, last.open[at]) + energies.unpaired)
    @paired[at] = paired
    @open[at] = open
  }

  best
}

// Returns the lowest free energy of any alignment, in kcal/mol. It's infinite if no bases pair.
pub fn strongest(top: [Base], other: [Base], energies: Energies) -> F64 {
  bottom = other.reversed()
  var best = F64.infinity()
  var row = Row(bottom.size), last = Row(bottom.size), second_last = Row(bottom.size)
  for i in 0..top.size {
    best = lower(best, row.fill(last, second_last, top, i, bottom, energies))
    swap(edit second_last, edit last)
    swap(edit last, edit row)
  }

  best
}

// A polymerase needs this many bases at a primer's 3' end to be paired, with no gap among them.
const anchor_size = 3

// The strongest alignment from which a polymerase can extend the top strand along the bottom one.
pub type Extension {
  pub readonly energy: F64,
  anchor: Int,         // the base of the bottom strand that the first of the top's last three faces
  top: List<Base>,     // without its last two bases
  bottom: List<Base>,  // from its 3' end
  rows: List<Row>,     // for each base of `top`, after `margin` rows that are off the strand
}

// Returns none unless the primer's last three bases can pair with neighboring bases of the
// template, and leave a base on its 5' side to copy.
pub fn extension(primer: [Base], template: [Base], energies: Energies) -> Extension? {
  if primer.size < anchor_size { return none }
  (top, tip) = (primer[..primer.size - anchor_size + 1], primer.last_items(anchor_size))
  (bottom, facing) = (template.reversed(), tip.map(base => complement(base)))
  var anchors = List<Int>()
  for j in 0..bottom.size - anchor_size {
    if bottom[j..j + anchor_size] == facing { anchors.push(j) }
  }

  if anchors.is_empty() { return none }

  var rows = List.filled(margin, Row(bottom.size))
  for i in 0..top.size {
    var row = Row(bottom.size)
    _ = row.fill(rows[margin + i - 1], rows[margin + i - 2], top, i, bottom, energies)
    rows.push(row)
  }

  // The tip is the same three pairs wherever it sits.
  up_to_tip = rows[rows.size - 1].paired[margin..]
  anchor = try anchors.min_by(j => up_to_tip[j])
  var energy = up_to_tip[anchor]
  for k in 1..anchor_size {
    energy += energies.step(tip[k - 1], tip[k], facing[k - 1], facing[k])
  }

  Extension { energy: energy + energies.end(tip[anchor_size - 1]), anchor, top, bottom, rows }
}

// Counts from 0, along the top strand from its 5' end and along the bottom one from its 3' end.
pub data BasePair { top: Int, bottom: Int }

// The alignment's pairs, from left to right.
pub fn Extension.base_pairs(self, energies: Energies) -> List<BasePair> {
  var pairs = List<BasePair>()
  for k in reverse 0..anchor_size {
    pairs.push(BasePair { top: @top.size - 1 + k, bottom: @anchor + k })
  }

  while @pair_before(pairs[pairs.size - 1], energies) is some(earlier) { pairs.push(earlier) }
  pairs.reversed()
}

// Returns the pair that leads to this one most strongly, or none if it's best to begin here.
fn Extension.pair_before(self, next: BasePair, energies: Energies) -> BasePair? {
  var best = energies.initiation + energies.end(@top[next.top]), found: BasePair? = none
  for i in 0..next.top {
    for j in 0..next.bottom {
      pair = BasePair { top: i, bottom: j }
      energy = @rows[margin + i].paired[margin + j] + @link(pair, next, energies)
      if energy < best { (best, found) = (energy, pair) }
    }
  }

  found
}

// What it costs to go from one pair to the next, with none between them.
fn Extension.link(self, from: BasePair, to: BasePair, energies: Energies) -> F64 {
  (i, j) = (from.top, from.bottom)
  skipped = (to.top - i - 1, to.bottom - j - 1)
  step = energies.step(@top[i], @top[i + 1], @bottom[j], @bottom[j + 1])
  if skipped == (0, 0) { return step }

  as_loop = energies.loop_start + F64(skipped.0 + skipped.1) * energies.unpaired
  if skipped != (1, 1) or @bottom[j + 1] == complement(@top[i + 1]) { return as_loop }
  lower(as_loop, step + energies.step(@top[i + 1], @top[i + 2], @bottom[j + 1], @bottom[j + 2]))
}

// No energy is NaN, so this can be quicker than `min`.
fn lower(a: F64, b: F64) -> F64 {
  if a < b { a } else { b }
}
