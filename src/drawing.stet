// A chart, and where its boxes are. The canvas is a grid, and each spot on it holds one box.
import ./behavior { behave_alike }
import ./chart { Arrow, Chart, Id, Kind, has_twin, keeps_others, start_id }
import ./untie { Offer, untied }

pub type Coordinate = Int where -1_000_000_000 <= it <= 1_000_000_000

pub data Spot { column: Coordinate, row: Coordinate }

pub type Drawing { pub readonly chart: Chart, pub readonly spots: List<Spot> }
  claim @spots.size == @chart.shapes.size
  claim are_apart(@spots)

pub data OffTheCanvas {}

spec fn are_apart(spots: [Spot]) -> Bool {
  every id in 0..spots.size {
    every other in 0..id { spots[other] != spots[id] }
  }
}

pub fn Spot.shifted(self, columns: Int, rows: Int) -> Spot {
  column = Coordinate.of(@column + columns) else fail OffTheCanvas {}
  row = Coordinate.of(@row + rows) else fail OffTheCanvas {}
  Spot { column, row }
}

pub fn Drawing.new() -> Drawing {
  Drawing { chart: Chart.new(), spots: [Spot { column: 0, row: 0 }] }
}

// Returns none unless each box has a spot of its own.
pub fn Drawing.of(take chart: Chart, take spots: List<Spot>) -> Drawing? {
  if spots.size != chart.size() { return none }
  for id, spot in spots {
    if spots[..id].has(spot) { return none }
  }

  Drawing { chart, spots }
}

pub fn Drawing.box_at(self, spot: Spot) -> Id? { @spots.find(spot) }

// Returns the first free spot in a direction.
pub fn Drawing.free_spot(self, from: Spot, columns: Int, rows: Int) -> Spot {
  claim if succeeds { not @spots.has(result) }

  var spot = from.shifted(columns, rows)
  while @spots.has(spot) { spot = spot.shifted(columns, rows) }
  spot
}

pub fn Drawing.move_box(edit self, id: Id, to: Spot) {
  require not @spots.has(to)
  claim @chart == old @chart

  @spots[id] = to
}

// Frees a spot, if it has to, by moving that row and those below it down by one.
pub fn Drawing.make_room(edit self, spot: Spot) {
  claim @chart == old @chart
  claim if succeeds { not @spots.has(spot) }

  if not @spots.has(spot) { return }
  if @spots.any(other => Coordinate.of(other.row + 1) is none) { fail OffTheCanvas {} }
  @spots = @spots.map(other => if other.row < spot.row {
    other
  } else {
    Spot { ..other, row: other.row + 1 }
  })
}

pub fn Drawing.add(edit self, kind: Kind, spot: Spot) -> Id {
  require kind is not :start, not @spots.has(spot)

  @spots.push(spot)
  @chart.add(kind, "")
}

pub fn Drawing.relabel(edit self, id: Id, label: Str) { @chart.relabel(id, label) }

pub fn Drawing.connect(edit self, arrow: Arrow, to: Id?) { @chart.connect(arrow, to) }

pub fn Drawing.remove(edit self, id: Id) {
  claim @spots == (old @spots).without(id) and keeps_others(@chart, old @chart, id)

  @chart.remove(id)
  _ = @spots.remove(id)
}

// Says that `after` is `before` with a copy of one box, that it does the same, and that every other
// box is in the spot that it had.
pub spec fn is_untied(after: Drawing, before: Drawing, box: Int) -> Bool {
  has_twin(after.chart, before.chart, box)
    and behave_alike(after.chart, before.chart)
    and before.spots.is_prefix_of(after.spots)
}

// Puts the copy beside the box that leads to it, on the side toward the original, and returns it.
pub fn Drawing.untie(edit self, offer: Offer) -> Id {
  require start_id < offer.box < @spots.size, not offer.arrows.is_empty()
  claim if succeeds {
    @chart == untied(old @chart, offer) and is_untied(self, old self, offer.box)
  }

  original = @spots[offer.box]
  source = @spots[offer.arrows[0].from]
  spot = @free_spot(source, if original.column < source.column { -1 } else { 1 }, 0)
  @chart = untied(@chart, offer)
  @spots.push(spot)
  @spots.size - 1
}
