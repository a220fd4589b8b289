// Hands out the lanes that arrows run along, between the boxes.
import ./chart { Id }

// A stretch of a lane, with both of its ends.
pub data Span { first: Int, last: Int }

fn Span.with_span(self, other: Span) -> Span {
  Span { first: min(@first, other.first), last: max(@last, other.last) }
}

pub fn span_between(one: Int, other: Int) -> Span {
  Span { first: min(one, other), last: max(one, other) }
}

// Takes the spans that each target needs in each channel, and returns its lane there.
pub fn share_lanes<C: Key + Copy + Owned>(needs: [(C, Id, Span)]) -> List<(C, Id, Size)> {
  var channels = Map<C, Map<Id, Span>>(), lanes = List<(C, Id, Size)>()
  for (channel, target, span) in needs {
    edit shared = channels.get_or_insert(channel, Map()).get_or_insert(target, span)
    shared = shared.with_span(span)
  }

  for channel, spans in channels {
    targets = spans.keys()
    for at, lane in assign_lanes(spans.values()) { lanes.push((channel, targets[at], lane)) }
  }

  lanes
}

// Gives each span a lane, numbered from 0, so that no two in a lane touch. Shorter spans get lower
// lanes, which keeps a loop's arrow inside the arrow of the loop around it.
fn assign_lanes(spans: [Span]) -> List<Size> {
  var assigned = List<Size>.filled(spans.size, 0), lanes = List<List<Span>>()
  for at in List.filled_by(spans.size, at => at).sorted_by(at => spans[at].last - spans[at].first) {
    span = spans[at]
    free = lanes.find_where(
      lane => lane.all(other => other.last < span.first or span.last < other.first)
    )
    assigned[at] = free else lanes.size
    if free is none { lanes.push([]) }
    lanes[assigned[at]].push(span)
  }

  assigned
}

test "spans share a lane only if they don't touch" {
  spans = [
    Span { first: 0, last: 9 },
    Span { first: 1, last: 2 },
    Span { first: 3, last: 4 },
    Span { first: 9, last: 30 },
  ]
  expect assign_lanes(spans) == [1, 0, 0, 0]
}
