// Finds how strongly two strands can bind.
//
// An alignment is a series of A·T and G·C pairs, which runs along one strand from its 5' end and
// along the other from its 3' end. From one pair to the next there's a stack, a single mismatch or
// a loop of unpaired bases. What hangs over at either end costs nothing.
import ./dna { Base, complement }
import ./energies { Energies }

// The best energies for one base of the top strand, against each base of the bottom one.
type Row {
  paired: List<F64>,  // of an alignment whose last pair is these two bases
  open: List<F64>,    // of one that has paid for any unpaired bases up to and including these
}

// Each row begins with two cells that are off the strand, so that a cell can always look back.
const margin = 2

fn Row.new(width: Size) -> Row {
  Row {
    paired: List.filled(margin + width, F64.infinity()),
    open: List.filled(margin + width, F64.infinity()),
  }
}

// Returns the lowest free energy of any alignment, in kcal/mol. It's infinite if no bases pair.
pub fn strongest(top: [Base], other: [Base], energies: Energies) -> F64 {
  bottom = other.reversed()
  var best = F64.infinity()
  var row = Row(bottom.size), last = Row(bottom.size), second_last = Row(bottom.size)
  for i, base in top {
    end = energies.end(base)
    var open = F64.infinity()
    for j, facing in bottom {
      at = margin + j
      var paired = F64.infinity()
      if facing == complement(base) {
        before_loop = lower(second_last.open[at - 1], last.open[at - 2]) + energies.unpaired
        paired = lower(energies.initiation + end, before_loop + energies.loop_start)
        if i >= 1 and j >= 1 {
          step = energies.step(top[i - 1], base, bottom[j - 1], facing)
          paired = lower(paired, last.paired[at - 1] + step)
          if i >= 2 and j >= 2 {
            into_mismatch = energies.step(top[i - 2], top[i - 1], bottom[j - 2], bottom[j - 1])
            paired = lower(paired, second_last.paired[at - 2] + into_mismatch + step)
          }
        }

        best = lower(best, paired + end)
      }

      open = lower(paired, lower(open, last.open[at]) + energies.unpaired)
      row.paired[at] = paired
      row.open[at] = open
    }

    swap(edit second_last, edit last)
    swap(edit last, edit row)
  }

  best
}

// No energy is NaN, so this can be quicker than `min`.
fn lower(a: F64, b: F64) -> F64 {
  if a < b { a } else { b }
}
