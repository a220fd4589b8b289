// Measures the grid's columns or its rows. They're all one size, apart from a few that are
// stretched, so a chart costs nothing for the empty space in it.

// The extra cells before a column or a row, and after it.
pub data Stretch { before: Size = 0, after: Size = 0 }

// `totals` has the sum of the stretches before each of `indexes`, and then the sum of them all.
pub type Axis {
  pub readonly pitch: Size,
  pub readonly stretches: Map<Int, Stretch>,
  indexes: List<Int>,
  totals: List<Int>,
}
  claim @totals.size == @indexes.size + 1
  claim every index, _ in @stretches { @indexes.has(index) }
  claim are_rising(@indexes) and are_rising(@totals)
  claim every at, index in @indexes {
    @totals[at + 1]
      == @totals[at] + cells_before(@stretches, index) + cells_after(@stretches, index)
  }

pub fn Axis.new(pitch: Size, take stretches: Map<Int, Stretch>) -> Axis {
  claim result.pitch == pitch and identical(result.stretches, old stretches)

  indexes = stretches.keys().sorted()
  var totals: List<Int> = [0]
  for at, index in indexes {
    invariant totals.size == at + 1 and are_rising(totals)
    invariant every done in 0..at {
      totals[done + 1]
        == totals[done]
          + cells_before(stretches, indexes[done])
          + cells_after(stretches, indexes[done])
    }

    totals.push(totals[at] + stretches[index].before + stretches[index].after)
  }

  Axis { pitch, stretches, indexes, totals }
}

// The first cell of a column or a row, counting its stretch.
pub fn Axis.start(self, index: Int) -> Int {
  claim result == @first_cell(index)

  index * @pitch + @totals[@indexes.partition_point(other => other < index)]
}

// The first cell after the stretch that comes before it.
pub fn Axis.inner_start(self, index: Int) -> Int {
  claim result == @inner_cell(index)

  @start(index) + (@stretches.get(index)?.before else 0)
}

// These two are `start` and `inner_start`, for claims.
pub spec fn Axis.first_cell(self, index: Int) -> Int {
  opaque

  index * @pitch + @totals[@indexes.partition_point(other => other < index)]
}

pub spec fn Axis.inner_cell(self, index: Int) -> Int {
  @first_cell(index) + cells_before(@stretches, index)
}

pub spec fn cells_before(stretches: Map<Int, Stretch>, index: Int) -> Int {
  stretches.get(index)?.before else 0
}

pub spec fn cells_after(stretches: Map<Int, Stretch>, index: Int) -> Int {
  stretches.get(index)?.after else 0
}

spec fn are_rising(numbers: [Int]) -> Bool {
  every later in 0..numbers.size {
    every earlier in 0..later { numbers[earlier] <= numbers[later] }
  }
}

// A column or a row ends, with its stretches, before any later one begins.
pub proof fn keeps_order(axis: Axis, earlier: Int, later: Int) {
  claim if earlier < later {
    axis.inner_cell(earlier) + axis.pitch + cells_after(axis.stretches, earlier)
      <= axis.first_cell(later)
  }

  claim if earlier <= later { axis.first_cell(earlier) <= axis.first_cell(later) }

  if earlier >= later { return }
  first = axis.indexes.partition_point(other => other < earlier)
  last = axis.indexes.partition_point(other => other < later)

  // The later one's total has all of the earlier one's, and that one's own stretch too.
  prove first <= last
  if axis.indexes.find(earlier) is some(at) { prove first <= at < last }
}

test "a stretch moves everything after it" {
  axis = Axis.new(10, Map.of_pairs([(1, Stretch { before: 2, after: 3 })]))
  expect [-1, 0, 1, 2].map(index => axis.start(index)) == [-10, 0, 10, 25]
  expect axis.inner_start(1) == 12
}
