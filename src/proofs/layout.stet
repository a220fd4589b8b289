// Why a layout's boxes keep apart, and its wires keep clear of them. Each box lies within its own
// column and row of the grid, and each lane within the room that a column or a row was stretched
// by.
part of layout

// Says that the box fills its row below the gap, and is in the middle of its column.
spec fn Layout.has_at(self, box: Rect, spot: Spot) -> Bool {
  left = @columns.inner_cell(spot.column) + margin
  left <= box.left < box.right
    and box.left - left == left + box_width - 1 - box.right
    and box.top == @rows.inner_cell(spot.row) + 1
    and box.bottom == @rows.first_cell(spot.row + 1) - 1
}

spec fn Layout.has_placed(self, drawing: Drawing) -> Bool {
  @columns.pitch == box_width + 2 * margin
    and @rows.pitch == row_pitch
    and @boxes.size == drawing.spots.size
    and every id, box in @boxes { @has_at(box, drawing.spots[id]) }
}

proof fn placed_boxes_are_apart(layout: Layout, drawing: Drawing) {
  require layout.has_placed(drawing)
  claim hides_no_box(layout.boxes)

  prove every id in 0..layout.boxes.size {
    every other in 0..id { are_apart(layout.boxes[id], layout.boxes[other]) }
  } by {
    spots_keep_order(layout, drawing.spots[id], drawing.spots[other])
  }
}

// Says that the cells of two spots are in the same order as the spots are.
spec fn Layout.has_in_order(self, one: Spot, other: Spot) -> Bool {
  (one.column >= other.column
      or @columns.inner_cell(one.column)
          + @columns.pitch
          + cells_after(@columns.stretches, one.column)
        <= @columns.first_cell(other.column))
    and (one.row >= other.row or @rows.first_cell(one.row + 1) <= @rows.first_cell(other.row))
    and @rows.inner_cell(one.row) + @rows.pitch <= @rows.first_cell(one.row + 1)
}

proof fn spots_keep_order(layout: Layout, one: Spot, other: Spot) {
  claim layout.has_in_order(one, other) and layout.has_in_order(other, one)

  // Each axis keeps its own order, and a row ends where the next begins.
  keeps_order(layout.columns, one.column, other.column)
  keeps_order(layout.columns, other.column, one.column)
  keeps_order(layout.rows, one.row + 1, other.row)
  keeps_order(layout.rows, other.row + 1, one.row)
  keeps_order(layout.rows, one.row, one.row + 1)
  keeps_order(layout.rows, other.row, other.row + 1)
}

proof fn all_keep_order(layout: Layout, drawing: Drawing, spot: Spot) {
  claim every other in drawing.spots {
    layout.has_in_order(spot, other) and layout.has_in_order(other, spot)
  }
}

spec fn has_room_beside(stretches: Map<Int, Stretch>, side_lanes: SideLanes) -> Bool {
  every key, lane in side_lanes {
    room = if key.1 is :left {
      cells_before(stretches, key.0)
    } else {
      cells_after(stretches, key.0)
    }

    room >= (lane + 1) * lane_width
  }
}

spec fn has_room_above(stretches: Map<Int, Stretch>, gap_lanes: GapLanes, spots: [Spot]) -> Bool {
  every id, spot in spots {
    if gap_lanes.get(id) is some(lane) { cells_before(stretches, spot.row) > lane }
  }
}
