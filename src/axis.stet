// Measures the grid's columns or its rows. They're all one size, apart from a few that are
// stretched, so a chart costs nothing for the empty space in it.

// The extra cells before a column or a row, and after it.
pub data Stretch { before: Int = 0, after: Int = 0 }

// `totals` has the sum of the stretches before each of `indexes`, and then the sum of them all.
pub type Axis { pitch: Int, stretches: Map<Int, Stretch>, indexes: List<Int>, totals: List<Int> }

pub fn Axis.new(pitch: Int, take stretches: Map<Int, Stretch>) -> Axis {
  indexes = stretches.keys().sorted()
  var totals: List<Int> = [0]
  for at, index in indexes {
    totals.push(totals[at] + stretches[index].before + stretches[index].after)
  }

  Axis { pitch, stretches, indexes, totals }
}

// The first cell of a column or a row, counting its stretch.
pub fn Axis.start(self, index: Int) -> Int {
  index * @pitch + @totals[@indexes.partition_point(other => other < index)]
}

// The first cell after the stretch that comes before it.
pub fn Axis.inner_start(self, index: Int) -> Int {
  @start(index) + (@stretches.get(index)?.before else 0)
}

// A stretch of a lane, with both of its ends.
pub data Span { first: Int, last: Int }

pub fn Span.with_span(self, other: Span) -> Span {
  Span { first: min(@first, other.first), last: max(@last, other.last) }
}

pub fn span_between(one: Int, other: Int) -> Span {
  Span { first: min(one, other), last: max(one, other) }
}

// Gives each span a lane, numbered from 0, so that no two in a lane touch. Shorter spans get lower
// lanes, which keeps a loop's arrow inside the arrow of the loop around it.
pub fn assign_lanes(spans: [Span]) -> List<Size> {
  var assigned = List<Size>.filled(spans.size, 0), lanes = List<List<Span>>()
  for at in List.filled_by(spans.size, at => at).sorted_by(at => spans[at].last - spans[at].first) {
    span = spans[at]
    free = lanes.find_where(
      lane => lane.all(other => other.last < span.first or span.last < other.first)
    )
    assigned[at] = free else lanes.size
    if free is none { lanes.push([]) }
    lanes[assigned[at]].push(span)
  }

  assigned
}

test "a stretch moves everything after it" {
  axis = Axis.new(10, Map.of_pairs([(1, Stretch { before: 2, after: 3 })]))
  expect [-1, 0, 1, 2].map(index => axis.start(index)) == [-10, 0, 10, 25]
  expect axis.inner_start(1) == 12
}

test "spans share a lane only if they don't touch" {
  spans = [
    Span { first: 0, last: 9 },
    Span { first: 1, last: 2 },
    Span { first: 3, last: 4 },
    Span { first: 9, last: 30 },
  ]
  expect assign_lanes(spans) == [1, 0, 0, 0]
}
