// Works out the cells that each box and each arrow is drawn on.
part proofs/layout

import ./axis { Axis, Stretch, cells_after, cells_before, keeps_order }
import ./chart { Arrow, Id }
import ./drawing { Drawing, Spot }
import ./labels { box_rows }
import ./lanes { share_lanes, span_between }
import ./routes { Route, Side, has_arrow, plan_routes }

const box_width = 19
const terminal_width = 11  // of Start and End
const label_width = box_width - 4
const max_label_rows = 3
const margin = 2  // on each side of a box
const lane_width = 2

// A row has an arrowhead, and a box with one row of text.
const row_pitch = 4

pub data Point { x: Int, y: Int }

// `right` and `bottom` are its last cells.
pub data Rect { left: Int, top: Int, right: Int, bottom: Int }

// An arrow's line. It begins on its box's border, turns at each point, and ends at its head.
pub data Wire { arrow: Arrow, target: Id, points: List<Point> }

pub type Layout {
  columns: Axis,
  rows: Axis,
  pub readonly labels: List<List<Text>>,
  pub readonly boxes: List<Rect> = [],
  pub readonly wires: List<Wire> = [],
}

// The arrows to one box share a lane beside each column, and one in the gap above that box.
type SideLanes = Map<(Int, Side, Id), Size>
type GapLanes = Map<Id, Size>

pub fn Layout.of(drawing: Drawing) -> Layout {
  claim result.boxes.size == drawing.spots.size and hides_no_box(result.boxes)

  // Each arrow has a wire, which runs to its own target, and there are no others.
  claim every arrow: Arrow {
    every to: Id {
      drawing.chart.connects(arrow, to)
        == any wire in result.wires { wire.arrow == arrow and wire.target == to }
    }
  }

  claim every wire in result.wires {
    runs_between(wire.points, wire.arrow.from, wire.target, result.boxes)
  }

  routes = plan_routes(drawing)
  labels = drawing.chart.shapes.map(shape => box_rows(shape, label_width, max_label_rows))
  side_lanes = assign_side_lanes(routes)
  columns = column_axis(side_lanes)
  gap_lanes = assign_gap_lanes(routes, columns, side_lanes)
  var layout = Layout { columns, rows: row_axis(drawing, labels, routes, gap_lanes), labels }
  layout.boxes = List.filled_by(labels.size, id => {
    is_terminal = drawing.chart.shapes[id].kind is :start | :end
    layout.box_at(drawing.spots[id])
      .inset(if is_terminal { (box_width - terminal_width) / 2 } else { 0 })
  })

  proof placed_boxes_are_apart(layout, drawing)
  placed: ProofOnly<Drawing> = proof_only(drawing)
  layout.wires = routes.map(route => {
    Wire {
      arrow: route.arrow,
      target: route.target,
      points: layout.trace_route(route, side_lanes, gap_lanes, placed),
    }
  })

  layout
}

spec fn hides_no_box(boxes: [Rect]) -> Bool {
  every id in 0..boxes.size {
    every other in 0..id { are_apart(boxes[id], boxes[other]) }
  }
}

spec fn are_apart(one: Rect, other: Rect) -> Bool {
  one.right < other.left
    or other.right < one.left
    or one.bottom < other.top
    or other.bottom < one.top
}

// Says that the line begins on one box, runs in straight stretches that touch no other box, and
// ends just short of `to`, pointing at it.
spec fn runs_between(points: [Point], from: Id, to: Id, boxes: [Rect]) -> Bool {
  points.size >= 2
    and from < boxes.size
    and to < boxes.size
    and not are_apart(Rect.between(points[0], points[0]), boxes[from])
    and (every at in 1..points.size { is_clear_stretch(points[at - 1], points[at], from, boxes) })
    and points_at(points[points.size - 2], points[points.size - 1], boxes[to])
}

spec fn is_clear_stretch(one: Point, other: Point, from: Id, boxes: [Rect]) -> Bool {
  (one.x == other.x) != (one.y == other.y)
    and every id, box in boxes { id == from or are_apart(Rect.between(one, other), box) }
}

// No head points up.
spec fn points_at(before: Point, head: Point, box: Rect) -> Bool {
  if before.x == head.x {
    return before.y < head.y and head.y + 1 == box.top and box.left <= head.x <= box.right
  }

  box.top <= head.y <= box.bottom
    and if before.x < head.x { head.x + 1 == box.left } else { head.x - 1 == box.right }
}

// The cells of a spot, with the lanes beside it and the gap above it.
pub fn Layout.area_at(self, spot: Spot) -> Rect {
  Rect {
    left: @columns.start(spot.column),
    top: @rows.start(spot.row),
    right: @columns.start(spot.column + 1) - 1,
    bottom: @rows.start(spot.row + 1) - 1,
  }
}

// The cells that an action would have at a spot.
pub fn Layout.box_at(self, spot: Spot) -> Rect {
  left = @columns.inner_start(spot.column) + margin
  Rect { ..@area_at(spot), left, top: @rows.inner_start(spot.row) + 1, right: left + box_width - 1 }
}

pub fn Rect.between(one: Point, other: Point) -> Rect {
  Rect {
    left: min(one.x, other.x),
    top: min(one.y, other.y),
    right: max(one.x, other.x),
    bottom: max(one.y, other.y),
  }
}

// Returns the smallest rectangle that holds both.
pub fn Rect.with_rect(self, other: Rect) -> Rect {
  Rect {
    left: min(@left, other.left),
    top: min(@top, other.top),
    right: max(@right, other.right),
    bottom: max(@bottom, other.bottom),
  }
}

pub fn Rect.overlaps(self, other: Rect) -> Bool {
  @left <= other.right and other.left <= @right and @top <= other.bottom and other.top <= @bottom
}

pub fn Rect.middle(self) -> Point {
  Point { x: @left + (@right - @left) / 2, y: @top + (@bottom - @top) / 2 }
}

// Makes it narrower by so many cells on each side.
pub fn Rect.inset(self, cells: Int) -> Rect {
  Rect { ..self, left: @left + cells, right: @right - cells }
}

fn Rect.edge(self, side: Side) -> Int {
  if side is :left { @left } else { @right }
}

fn assign_side_lanes(routes: [Route]) -> SideLanes {
  // These spans count each row twice, first for the gap above it and then for its boxes.
  needs = routes.filter_map(route => {
    :around(side) = route.course else return none
    (
      (Int(route.from.column), side),
      route.target,
      span_between(2 * route.from.row + 1, 2 * route.to.row),
    )
  })

  Map.of(share_lanes(needs), (((column, side), target, lane)) => ((column, side, target), lane))
}

fn assign_gap_lanes(routes: [Route], columns: Axis, side_lanes: SideLanes) -> GapLanes {
  needs = routes.filter_map(route => {
    (from, to) = (try gap_entry(route, columns, side_lanes), middle_of(route.to.column, columns))
    (Int(route.to.row), route.target, span_between(from, to))
  })

  Map.of(share_lanes(needs), ((_, target, lane)) => (target, lane))
}

// Returns where a route enters the gap above its target, if it has to run along that.
fn gap_entry(route: Route, columns: Axis, side_lanes: SideLanes) -> Int? {
  middle = middle_of(route.from.column, columns)
  match route.course {
    :down => if route.from.column == route.to.column { none } else { middle }
    :around(side) => {
      lane = side_lanes[(route.from.column, side, route.target)]
      middle + side.sign * (box_width / 2 + margin + 1 + lane * lane_width)
    }
    :across(_) | :corner(_) => none
  }
}

fn middle_of(column: Int, columns: Axis) -> Int {
  columns.inner_start(column) + margin + box_width / 2
}

fn column_axis(side_lanes: SideLanes) -> Axis {
  claim result.pitch == box_width + 2 * margin
  claim has_room_beside(result.stretches, side_lanes)

  var stretches = Map<Int, Stretch>()
  for (column, side, _), lane in side_lanes {
    edit stretch = stretches.get_or_insert(column, Stretch {})
    edit room = if side is :left { stretch.before } else { stretch.after }
    room = max(room, (lane + 1) * lane_width)
  }

  Axis.new(box_width + 2 * margin, stretches)
}

fn row_axis(drawing: Drawing, labels: [List<Text>], routes: [Route], gap_lanes: GapLanes) -> Axis {
  claim result.pitch == row_pitch
  claim has_room_above(result.stretches, gap_lanes, drawing.spots)

  // A "yes" or a "no" below a diamond needs a row that no lane runs along.
  answered = Set.of(routes.filter_map(route => {
    if route.course is :down and route.arrow.exit is not :next { route.from.row + 1 } else { none }
  }))

  var stretches = Map<Int, Stretch>()
  for id, spot in drawing.spots {
    invariant has_room_above(stretches, gap_lanes, drawing.spots[..id])

    edit stretch = stretches.get_or_insert(spot.row, Stretch {})
    stretch.after = max(stretch.after, labels[id].size - 1)
    lane = gap_lanes.get(id) else continue
    stretch.before = max(stretch.before, lane + if answered.has(spot.row) { 2 } else { 1 })
  }

  Axis.new(row_pitch, stretches)
}

fn Layout.trace_route(
  self,
  route: Route,
  side_lanes: SideLanes,
  gap_lanes: GapLanes,
  drawing: ProofOnly<Drawing>,
) -> List<Point> {
  proved require @has_placed(drawing), route.is_of(drawing), route.is_clear(drawing.spots)
  proved require has_room_beside(@columns.stretches, side_lanes)
  proved require has_room_above(@rows.stretches, gap_lanes, drawing.spots)
  claim runs_between(result, route.arrow.from, route.target, @boxes)

  proof all_keep_order(self, drawing, route.from)
  proof all_keep_order(self, drawing, route.to)
  (source, target) = (@boxes[route.arrow.from], @boxes[route.target])
  start = match route.side() {
    some(side) => Point { ..source.middle(), x: source.edge(side) }
    none => Point { ..source.middle(), y: source.bottom }
  }

  if route.course is :across(side) {
    return [start, Point { ..start, x: target.edge(side.opposite()) - side.sign }]
  }

  head = Point { ..target.middle(), y: target.top - 1 }
  entry = gap_entry(route, @columns, side_lanes)
  turn = Point { ..start, x: entry else head.x }
  var points: List<Point> = if turn == start { [start] } else { [start, turn] }
  if entry is some(x) {
    y = head.y - 1 - gap_lanes[route.target]
    points.extend([Point { x, y }, Point { ..head, y }])
  }

  points.push(head)
  points
}
