// Square matrices, and the one kind of linear system that the equilibrium needs.
import math

pub type Matrix { pub readonly size: Size, cells: List<F64> }

pub fn Matrix.of(size: Size, cell: fn(Int, Int) -> F64) -> Matrix {
  var cells = List.filled(size * size, 0.0)
  for i in 0..size {
    for j in 0..size { cells[i * size + j] = cell(i, j) }
  }

  Matrix { size, cells }
}

pub fn Matrix.at(self, i: Int, j: Int) -> F64 { @cells[i * @size + j] }

pub fn Matrix.row(self, i: Int) -> [F64] { @cells[i * @size..(i + 1) * @size] }

// Returns the x for which self × x = right, by Cholesky's method. The matrix has to be symmetric
// and positive definite.
pub fn Matrix.solve(take self, take right: List<F64>) -> List<F64> {
  require right.size == @size

  // Replace the lower triangle with its factor, and substitute forward as each row is done.
  for i in 0..@size {
    for j in 0..=i {
      rest = @at(i, j) - math.dot(@row(i)[..j], @row(j)[..j])
      @cells[i * @size + j] = if i == j { rest.sqrt() } else { rest / @at(j, j) }
    }

    right[i] = (right[i] - math.dot(@row(i)[..i], right[..i])) / @at(i, i)
  }

  for i in reverse 0..@size {
    right[i] /= @at(i, i)
    for j in 0..i { right[j] -= @at(i, j) * right[i] }
  }

  right
}

test "solves a small system" {
  cells = [[4.0, 2.0, 2.0], [2.0, 10.0, 4.0], [2.0, 4.0, 6.0]]
  expect Matrix.of(3, (i, j) => cells[i][j]).solve([6.0, -6.0, 12.0]) == [1.0, -2.0, 3.0]
}
