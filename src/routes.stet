// Chooses the way that each arrow takes across the grid. Arrows to the same box may run together,
// but others only ever cross.
import ./chart { Arrow, Id }
import ./drawing { Drawing, Spot }

pub table Side | sign: Int {
  left         | -1
  right        | 1
}

pub type Course =
  // From the bottom, down to the gap above the target's row, and along that to its top.
  | down
  // From a side, straight into the side of a box in the same row.
  | across(Side)
  // From a side, along to the target's column, and down to its top.
  | corner(Side)
  // From a side, up or down a lane beside the column, and along the gap above the target's row.
  // Lanes are added as they're needed, so this is always possible.
  | around(Side)

pub data Route { arrow: Arrow, target: Id, from: Spot, to: Spot, course: Course }

// `sides` and `bottoms` are those that an arrow is attached to. `unrouted` counts each box's arrows
// that have no course yet, and a box always keeps a free side for each of them.
type Planner {
  drawing: read Drawing,
  routes: List<Route> = [],
  sides: Set<(Id, Side)> = Set(),
  bottoms: Set<Id> = Set(),
  unrouted: List<Int>,
}

// The straightest courses are handed out first.
pub fn plan_routes(drawing: Drawing) -> List<Route> {
  claim are_sound(result, drawing)
  claim every arrow: Arrow {
    every to: Id {
      if drawing.chart.connects(arrow, to) { has_arrow(result, arrow) }
    }
  }

  var planner = Planner { drawing, unrouted: List.filled(drawing.spots.size, 0) }
  var waiting = drawing.chart.arrows().map(((arrow, target)) => {
    Route {
      arrow,
      target,
      from: drawing.spots[arrow.from],
      to: drawing.spots[target],
      course: :down,
    }
  })

  spec all = waiting
  for route in waiting { planner.unrouted[route.arrow.from] += 1 }
  waiting =
    planner.offer(waiting, route => if route.from.column == route.to.column { [:down] } else { [] })
  waiting = planner.offer(waiting, route => [:across(route.heading())])
  waiting = planner.offer(waiting, route => {
    is_diamond = drawing.chart.shapes[route.arrow.from].kind is :diamond
    turn = Course.corner(route.heading())
    if is_diamond { [turn, :down] } else { [:down, turn] }
  })

  for at, route in waiting {
    invariant every arrow: Arrow {
      if has_arrow(all, arrow) {
        has_arrow(planner.routes, arrow) or has_arrow(waiting[at..], arrow)
      }
    }

    planner.add(Route { ..route, course: :around(planner.quieter_side(route)) })
  }

  planner.routes
}

// Gives each route the first of its courses that's open, and returns those that got none.
fn Planner.offer(edit self, routes: [Route], courses: fn(Route) -> List<Course>) -> List<Route> {
  proved require are_sound(@routes, @drawing), every route in routes { route.is_of(@drawing) }
  proved require every route in routes {
    every course in courses(route) { route.heads_for_target(course) }
  }

  claim @drawing == old @drawing and are_sound(@routes, @drawing)
  claim every route in result { route.is_of(@drawing) }
  claim every arrow: Arrow {
    if has_arrow(old @routes, arrow) or has_arrow(routes, arrow) {
      has_arrow(@routes, arrow) or has_arrow(result, arrow)
    }
  }

  var left_over = List<Route>()
  for route in routes {
    open = courses(route).map(course => Route { ..route, course }).filter(way => @is_open(way))
    if open.first() is some(way) { @add(way) } else { left_over.push(route) }
  }

  left_over
}

fn Planner.add(edit self, route: Route) {
  claim @drawing == old @drawing and @routes == old @routes + [route]

  source = route.arrow.from
  if route.side() is some(side) { _ = @sides.add((source, side)) } else { _ = @bottoms.add(source) }
  if route.course is :across(side) { _ = @sides.add((route.target, side.opposite())) }
  @unrouted[source] -= 1
  @routes.push(route)
}

fn Planner.is_open(self, route: Route) -> Bool {
  claim if result and route.heads_for_target(route.course) { route.is_clear(@drawing.spots) }

  (source, from, to) = (route.arrow.from, route.from, route.to)
  if route.side() is some(side) and @sides.has((source, side)) { return false }

  is_clear = match route.course {
    // It can't turn just above another box, where the arrows into that one are.
    :down => from.row < to.row
      and not @bottoms.has(source)
      and @is_empty(route, from, Spot { column: from.column, row: to.row })
    :across(side) => from.row == to.row
      and from != to
      and @is_empty(route, from, to)
      and not @sides.has((route.target, side.opposite()))
      and Side.all.count(free => not @sides.has((route.target, free))) > @unrouted[route.target]
    :corner(_) => {
      bend = Spot { column: to.column, row: from.row }
      from.row < to.row
        and from != bend
        and @is_empty(route, from, bend)
        and @is_empty(route, bend, to)
    }
    :around(_) => true
  }

  is_clear and not @routes.any(other => other.target != route.target and route.runs_into(other))
}

// Returns whether the spots from one corner to another hold no box but the route's own two.
fn Planner.is_empty(self, route: Route, one: Spot, other: Spot) -> Bool {
  claim result == route.meets_no_box(@drawing.spots, one, other)

  not @drawing.spots.any(spot => {
    is_between(spot.column, one.column, other.column)
      and is_between(spot.row, one.row, other.row)
      and spot != route.from
      and spot != route.to
  })
}

// Returns the free side on which a lane would cross the fewest arrows. If that's even, an arrow
// that goes down heads for its target, and one that goes up stays on the outside.
fn Planner.quieter_side(self, route: Route) -> Side {
  usual: Side = if route.from.column == route.to.column {
    if route.from.row < route.to.row { :right } else { :left }
  } else if route.from.row < route.to.row {
    route.heading()
  } else {
    route.heading().opposite()
  }

  free = Side.all.filter(side => not @sides.has((route.arrow.from, side)))
  quieter =
    free.min_by(side => (@routes.count(other => route.lane_meets(other, side)), side != usual))
  quieter else panic("a box keeps a side for each of its arrows")
}

// Returns whether a lane on this side would cross the start of another arrow, or its end.
fn Route.lane_meets(self, other: Route, side: Side) -> Bool {
  if other.course is :around(_) and other.target == @target { return false }
  (other.side() == side and @passes(other.from))
    or (other.course == :across(side.opposite()) and @passes(other.to))
}

fn Route.passes(self, spot: Spot) -> Bool {
  spot.column == @from.column and min(@from.row + 1, @to.row) <= spot.row < max(@from.row, @to.row)
}

// Returns whether two routes would use the same stretch of an empty spot.
fn Route.runs_into(self, other: Route) -> Bool {
  shares_column = @drop_column() is some(column)
    and other.drop_column() == column
    and max(@from.row, other.from.row) < min(@to.row, other.to.row)
  shares_row = (@course, other.course) is (:corner(_), :corner(_))
    and @from.row == other.from.row
    and is_between(other.to.column, @from.column, @to.column)
  shares_column or shares_row
}

// The column whose middle the route runs down.
fn Route.drop_column(self) -> Int? {
  match @course {
    :down => @from.column
    :corner(_) => @to.column
    :across(_) | :around(_) => none
  }
}

// The side that the route leaves by, or none for the bottom.
pub fn Route.side(self) -> Side? {
  match @course {
    :down => none
    :across(side) | :corner(side) | :around(side) => side
  }
}

fn Route.heading(self) -> Side {
  if @to.column < @from.column { :left } else { :right }
}

pub fn Side.opposite(self) -> Side {
  if self is :left { :right } else { :left }
}

fn is_between(value: Int, one: Int, other: Int) -> Bool {
  min(one, other) <= value <= max(one, other)
}

// Says that the route is for one of the drawing's arrows, and has the spots of its two boxes.
pub spec fn Route.is_of(self, drawing: Drawing) -> Bool {
  drawing.chart.connects(@arrow, @target)
    and drawing.spots.get(@arrow.from) == @from
    and drawing.spots.get(@target) == @to
}

// Says that the course can get to the target, with no other box in its way.
pub spec fn Route.is_clear(self, spots: [Spot]) -> Bool {
  match @course {
    :down => @from.row < @to.row and @meets_no_box(spots, @from, Spot { ..@from, row: @to.row })
    :across(side) =>
      @from.row == @to.row and @has_target_on(side) and @meets_no_box(spots, @from, @to)
    :corner(side) => {
      bend = Spot { ..@to, row: @from.row }
      @from.row < @to.row
        and @has_target_on(side)
        and @meets_no_box(spots, @from, bend)
        and @meets_no_box(spots, bend, @to)
    }
    :around(_) => true
  }
}

spec fn Route.has_target_on(self, side: Side) -> Bool {
  if side is :left { @to.column < @from.column } else { @to.column > @from.column }
}

spec fn Route.meets_no_box(self, spots: [Spot], one: Spot, other: Spot) -> Bool {
  every spot in spots {
    spot == @from
      or spot == @to
      or spot.column < min(one.column, other.column)
      or spot.column > max(one.column, other.column)
      or spot.row < min(one.row, other.row)
      or spot.row > max(one.row, other.row)
  }
}

spec fn Route.heads_for_target(self, course: Course) -> Bool {
  if course is :across(side) | :corner(side) { side == @heading() }
}

pub spec fn are_sound(routes: [Route], drawing: Drawing) -> Bool {
  every route in routes { route.is_of(drawing) and route.is_clear(drawing.spots) }
}

pub spec fn has_arrow(routes: [Route], arrow: Arrow) -> Bool {
  any route in routes { route.arrow == arrow }
}
