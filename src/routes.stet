// Chooses the way that each arrow takes across the grid. Arrows to the same box may run together,
// but others only ever cross.
import ./chart { Arrow, Id }
import ./drawing { Drawing, Spot }

pub table Side | sign: Int {
  left         | -1
  right        | 1
}

pub type Course =
  // From the bottom, down to the gap above the target's row, and along that to its top.
  | down
  // From a side, straight into the side of a box in the same row.
  | across(Side)
  // From a side, along to the target's column, and down to its top.
  | corner(Side)
  // From a side, up or down a lane beside the column, and along the gap above the target's row.
  // Lanes are added as they're needed, so this is always possible.
  | around(Side)

pub data Route { arrow: Arrow, target: Id, from: Spot, to: Spot, course: Course }

// `sides` and `bottoms` are those that an arrow is attached to. `unrouted` counts each box's arrows
// that have no course yet, and a box always keeps a free side for each of them.
type Planner {
  drawing: read Drawing,
  routes: List<Route> = [],
  sides: Set<(Id, Side)> = Set(),
  bottoms: Set<Id> = Set(),
  unrouted: List<Int>,
}

// The straightest courses are handed out first.
pub fn plan_routes(drawing: Drawing) -> List<Route> {
  var planner = Planner { drawing, unrouted: List.filled(drawing.spots.size, 0) }
  var waiting = drawing.chart.arrows().map(((arrow, target)) => {
    Route {
      arrow,
      target,
      from: drawing.spots[arrow.from],
      to: drawing.spots[target],
      course: :down,
    }
  })

  for route in waiting { planner.unrouted[route.arrow.from] += 1 }
  waiting =
    planner.offer(waiting, route => if route.from.column == route.to.column { [:down] } else { [] })
  waiting = planner.offer(waiting, route => [:across(route.heading())])
  waiting = planner.offer(waiting, route => {
    is_diamond = drawing.chart.shapes[route.arrow.from].kind is :diamond
    turn = Course.corner(route.heading())
    if is_diamond { [turn, :down] } else { [:down, turn] }
  })

  for route in waiting {
    planner.add(Route { ..route, course: :around(planner.quieter_side(route)) })
  }

  planner.routes
}

// Gives each route the first of its courses that's open, and returns those that got none.
fn Planner.offer(edit self, routes: [Route], courses: fn(Route) -> List<Course>) -> List<Route> {
  var left_over = List<Route>()
  for route in routes {
    open = courses(route).map(course => Route { ..route, course }).filter(way => @is_open(way))
    if open.first() is some(way) { @add(way) } else { left_over.push(route) }
  }

  left_over
}

fn Planner.add(edit self, route: Route) {
  source = route.arrow.from
  if route.side() is some(side) { _ = @sides.add((source, side)) } else { _ = @bottoms.add(source) }
  if route.course is :across(side) { _ = @sides.add((route.target, side.opposite())) }
  @unrouted[source] -= 1
  @routes.push(route)
}

fn Planner.is_open(self, route: Route) -> Bool {
  (source, from, to) = (route.arrow.from, route.from, route.to)
  if route.side() is some(side) and @sides.has((source, side)) { return false }

  is_clear = match route.course {
    // It can't turn just above another box, where the arrows into that one are.
    :down => from.row < to.row
      and not @bottoms.has(source)
      and @is_empty(route, from, Spot { column: from.column, row: to.row })
    :across(side) => from.row == to.row
      and from != to
      and @is_empty(route, from, to)
      and not @sides.has((route.target, side.opposite()))
      and Side.all.count(free => not @sides.has((route.target, free))) > @unrouted[route.target]
    :corner(_) => {
      bend = Spot { column: to.column, row: from.row }
      from.row < to.row
        and from != bend
        and @is_empty(route, from, bend)
        and @is_empty(route, bend, to)
    }
    :around(_) => true
  }

  is_clear and not @routes.any(other => other.target != route.target and route.runs_into(other))
}

// Returns whether the spots from one corner to another hold no box but the route's own two.
fn Planner.is_empty(self, route: Route, one: Spot, other: Spot) -> Bool {
  not @drawing.spots.any(spot => {
    is_between(spot.column, one.column, other.column)
      and is_between(spot.row, one.row, other.row)
      and spot != route.from
      and spot != route.to
  })
}

// Returns the free side on which a lane would cross the fewest arrows. If that's even, an arrow
// that goes down heads for its target, and one that goes up stays on the outside.
fn Planner.quieter_side(self, route: Route) -> Side {
  usual: Side = if route.from.column == route.to.column {
    if route.from.row < route.to.row { :right } else { :left }
  } else if route.from.row < route.to.row {
    route.heading()
  } else {
    route.heading().opposite()
  }

  free = Side.all.filter(side => not @sides.has((route.arrow.from, side)))
  quieter =
    free.min_by(side => (@routes.count(other => route.lane_meets(other, side)), side != usual))
  quieter else panic("a box keeps a side for each of its arrows")
}

// Returns whether a lane on this side would cross the start of another arrow, or its end.
fn Route.lane_meets(self, other: Route, side: Side) -> Bool {
  if other.course is :around(_) and other.target == @target { return false }
  (other.side() == side and @passes(other.from))
    or (other.course == :across(side.opposite()) and @passes(other.to))
}

fn Route.passes(self, spot: Spot) -> Bool {
  spot.column == @from.column and min(@from.row + 1, @to.row) <= spot.row < max(@from.row, @to.row)
}

// Returns whether two routes would use the same stretch of an empty spot.
fn Route.runs_into(self, other: Route) -> Bool {
  shares_column = @drop_column() is some(column)
    and other.drop_column() == column
    and max(@from.row, other.from.row) < min(@to.row, other.to.row)
  shares_row = (@course, other.course) is (:corner(_), :corner(_))
    and @from.row == other.from.row
    and is_between(other.to.column, @from.column, @to.column)
  shares_column or shares_row
}

// The column whose middle the route runs down.
fn Route.drop_column(self) -> Int? {
  match @course {
    :down => @from.column
    :corner(_) => @to.column
    :across(_) | :around(_) => none
  }
}

// The side that the route leaves by, or none for the bottom.
pub fn Route.side(self) -> Side? {
  match @course {
    :down => none
    :across(side) | :corner(side) | :around(side) => side
  }
}

fn Route.heading(self) -> Side {
  if @to.column < @from.column { :left } else { :right }
}

pub fn Side.opposite(self) -> Side {
  if self is :left { :right } else { :left }
}

fn is_between(value: Int, one: Int, other: Int) -> Bool {
  min(one, other) <= value <= max(one, other)
}
