// Finds the shortest vector of a small lattice: LLL reduction, and then a complete search.
//
// All of the arithmetic is in whole numbers, as in algorithm 2.6.7 of Cohen's "A Course in
// Computational Algebraic Number Theory", so rounding can't hide a vector. It's only tested.
import big { Integer }
import ./whole

pub type Vector = List<Integer>

// A reduced basis, with its Gram-Schmidt form scaled up to whole numbers.
pub type Lattice {
  basis: List<Vector> = [],
  // volumes[i] is the squared volume that the first i vectors span.
  volumes: List<Integer> = [whole.of(1)],
  // For j < i, leans[i][j] / volumes[j + 1] is how far vector i leans along direction j.
  leans: List<List<Integer>> = [],
}

pub fn Lattice.new() -> Lattice { Lattice {} }

pub fn dot(left: [Integer], right: [Integer]) -> Integer {
  require left.size == right.size

  var sum = whole.of(0)
  for index, entry in left { sum = sum.add(entry.mul(right[index])) }
  sum
}

// Adds a dimension, in which the earlier vectors are 0 and the new one mustn't be.
pub fn Lattice.grow(edit self, vector: [Integer]) {
  require vector.size == @basis.size + 1, not vector[@basis.size].is_zero()

  newest = @basis.size
  for edit earlier in @basis { earlier.push(whole.of(0)) }
  @basis.push(vector)
  @leans.push([])
  for other in 0..=newest {
    var scaled = dot(vector, @basis[other])
    for direction in 0..other {
      shared = @leans[newest][direction].mul(@leans[other][direction])
      scaled = whole.quotient(@volumes[direction + 1].mul(scaled).sub(shared), @volumes[direction])
    }

    if other < newest { @leans[newest].push(scaled) } else { @volumes.push(scaled) }
  }

  @reduce()
}

fn Lattice.reduce(edit self) {
  var row = max(@basis.size - 1, 1)
  while row < @basis.size {
    @shorten(row, row - 1)
    if @should_move_up(row) {
      @move_up(row)
      row = max(row - 1, 1)
    } else {
      for other in reverse 0..row - 1 { @shorten(row, other) }
      row += 1
    }
  }
}

// Subtracts the multiple of an earlier vector that leaves this one leaning least along it.
fn Lattice.shorten(edit self, row: Int, other: Int) {
  times =
    @leans[row][other].div_rounded(@volumes[other + 1], :half_even) else panic("a volume isn't 0")
  if times.is_zero() { return }
  for index in 0..@basis.size {
    @basis[row][index] = @basis[row][index].sub(times.mul(@basis[other][index]))
  }

  @leans[row][other] = @leans[row][other].sub(times.mul(@volumes[other + 1]))
  for direction in 0..other {
    @leans[row][direction] = @leans[row][direction].sub(times.mul(@leans[other][direction]))
  }
}

// Lovász's condition: a swap is worth it if it takes a quarter off the squared volume.
fn Lattice.should_move_up(self, row: Int) -> Bool {
  whole.is_less(@swapped_volume(row).mul_int(4), @volumes[row].mul_int(3))
}

// What volumes[row] would be if this vector and the one before it changed places.
fn Lattice.swapped_volume(self, row: Int) -> Integer {
  lean = @leans[row][row - 1]
  whole.quotient(@volumes[row - 1].mul(@volumes[row + 1]).add(lean.mul(lean)), @volumes[row])
}

fn Lattice.move_up(edit self, row: Int) {
  volume = @swapped_volume(row)
  @basis.swap(row - 1, row)
  lean = @leans[row].pop() else panic("the row isn't the first")
  @leans.swap(row - 1, row)
  for later in row + 1..@basis.size {
    (first, second) = (copy @leans[later][row - 1], copy @leans[later][row])
    moved = whole.quotient(@volumes[row + 1].mul(first).sub(lean.mul(second)), @volumes[row])
    @leans[later][row - 1] =
      whole.quotient(volume.mul(second).add(lean.mul(moved)), @volumes[row + 1])
    @leans[later][row] = moved
  }

  @leans[row].push(lean)
  @volumes[row] = volume
}

// A search through the combinations of the basis, and the shortest one so far.
data Search { weights: List<Int>, best_weights: List<Int>, best_length_squared: Integer }

// Returns a shortest vector other than zero.
pub fn Lattice.shortest(self) -> Vector {
  require not @basis.is_empty()

  size = @basis.size
  var search = Search {
    weights: List.filled(size, 0),
    best_weights: List.filled_by(size, row => if row == 0 { 1 } else { 0 }),
    best_length_squared: @volumes[1],
  }

  @explore(edit search, size - 1, whole.of(0))
  weights = search.best_weights.map(weight => whole.of(weight))
  List.filled_by(size, index => dot(weights, @basis.map(vector => vector[index])))
}

// Tries each weight for this row that could still beat the best, given those of the later rows.
// Their directions add `spent / volumes[row + 1]` to the squared length.
fn Lattice.explore(self, edit search: Search, row: Int, spent: Integer) {
  var offset = whole.of(0)
  for later in row + 1..@basis.size {
    offset = offset.add(@leans[later][row].mul_int(search.weights[later]))
  }

  // The length is least between `below` and the next weight, and grows on each side.
  volume = @volumes[row + 1]
  below = whole.quotient(offset.neg(), volume).to_int() else panic("a reduced basis leans little")
  for (first, step) in [(below, -1), (below + 1, 1)] {
    search.weights[row] = first
    loop {
      height = volume.mul_int(search.weights[row]).add(offset)
      total = whole.quotient(spent.mul(@volumes[row]).add(height.mul(height)), volume)
      if not whole.is_less(total, search.best_length_squared.mul(@volumes[row])) { break }
      if row > 0 {
        @explore(edit search, row - 1, total)
      } else if not total.is_zero() {
        search.best_weights = search.weights
        search.best_length_squared = total
      }

      search.weights[row] += step
    }
  }
}
