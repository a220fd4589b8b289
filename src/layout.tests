import ./sketches { Scribble, at, drawn, scattered, scribbled }

type Passage = horizontal | vertical | turn

// Returns each cell of a wire but the one on its box's border, and how the wire passes through it.
fn cells_of(wire: Wire) -> List<(Point, Passage)> {
  var cells = List<(Point, Passage)>(), here = wire.points[0]
  for corner in wire.points[1..] {
    expect (corner.x == here.x) != (corner.y == here.y)
    passage: Passage = if corner.y == here.y { :horizontal } else { :vertical }
    while here != corner {
      here = Point {
        x: here.x + (corner.x - here.x).sign(),
        y: here.y + (corner.y - here.y).sign(),
      }

      cells.push((here, if here == corner { :turn } else { passage }))
    }
  }

  cells
}

fn holds(rect: Rect, point: Point) -> Bool {
  rect.left <= point.x <= rect.right and rect.top <= point.y <= rect.bottom
}

test "each arrow runs from its box to its target, and only crosses arrows to other boxes" (
  scribbles: List<Scribble>,
  seed: u64,
) {
  drawing = scattered(scribbled(scribbles.first_items(30)), seed)
  layout = Layout.of(drawing)
  expect Set.of(layout.wires.map(wire => (wire.arrow, wire.target)))
    == Set.of(drawing.chart.arrows())
  expect Set.of(layout.wires.map(wire => wire.points[0])).size == layout.wires.size

  var used = Map<Point, List<(Id, Passage)>>()
  for wire in layout.wires {
    [.., before, head] = wire.points else panic("a wire has two ends")
    beyond = Point {
      x: head.x + (head.x - before.x).sign(),
      y: head.y + (head.y - before.y).sign(),
    }

    expect holds(layout.boxes[wire.arrow.from], wire.points[0])
      and holds(layout.boxes[wire.target], beyond)
    for (cell, passage) in cells_of(wire) {
      expect not layout.boxes.any(box => holds(box, cell))
      edit others = used.get_or_insert(cell, [])
      for (target, other) in others {
        expect target == wire.target
          or (passage, other) is (:horizontal, :vertical) | (:vertical, :horizontal)
      }

      others.push((wire.target, passage))
    }
  }
}

test "a long label wraps and makes its row taller, and a very long one is cut" {
  var drawing = drawn("A B", [at(0, 0), at(0, 1), at(1, 1)])
  drawing.relabel(1, "pour the water into the pot")
  drawing.relabel(2, "word ".repeat(50))
  layout = Layout.of(drawing)
  expect layout.labels[1] == ["pour the water", "into the pot"]
  expect layout.labels[2].size == 3 and layout.labels[2][2].ends_with("…")
  expect layout.boxes[1].bottom - layout.boxes[1].top == 4
}

test "boxes that are far apart cost nothing extra" {
  far = drawn("A>A", [at(-1_000_000_000, -1_000_000_000), at(1_000_000_000, 1_000_000_000)])
  expect Layout.of(far).wires.size == 2
}
