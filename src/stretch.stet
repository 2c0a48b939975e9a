// The part of a target that a pair of primers copies.

// `target` is its place in the file of targets. Positions count from 1, and both ends are included.
pub data Stretch { target: Size, start: Size, end: Size } where start <= end

pub fn Stretch.covers(self, target: Int, position: Int) -> Bool {
  @target == target and @start <= position <= @end
}

pub fn Stretch.overlaps(self, other: Stretch) -> Bool {
  // Two stretches overlap when they have a base in common.
  claim result == any position: Size {
    @covers(@target, position) and other.covers(@target, position)
  }

  @target == other.target and @start <= other.end and other.start <= @end
}

test "one base in common is an overlap, on the same target" {
  first = Stretch { target: 0, start: 1, end: 100 }
  expect first.overlaps(Stretch { target: 0, start: 100, end: 200 })
  expect not first.overlaps(Stretch { target: 0, start: 101, end: 200 })
  expect not first.overlaps(Stretch { target: 1, start: 1, end: 100 })
}
