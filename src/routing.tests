type Nine = Int where 0 <= it < 9

const area = Rect { left: 0, top: 0, right: 72, bottom: 42 }

fn three_by_three() -> List<Shape> {
  List.filled_by(9, at => {
    (left, top) = (7 + at % 3 * 24, 5 + at / 3 * 14)
    Shape { body: Rect { left, top, right: left + 10, bottom: top + 4 }, tip: none }
  })
}

fn arrows_of(pairs: [(Nine, Nine)]) -> List<Arrow> {
  Set.of(pairs).map(((from, to)) => Arrow { from, to })
}

test "the bundles hold each arrow once" (pairs: List<(Nine, Nine)>) {
  bundled = bundle_up(arrows_of(pairs)).flat_map(bundle => bundle.leaves.map(leaf => {
    if bundle.is_root_caller { (bundle.root, leaf) } else { (leaf, bundle.root) }
  }))

  expect bundled.sorted() == arrows_of(pairs).map(arrow => (arrow.from, arrow.to)).sorted()
}

test "a wire is made of level and upright pieces, from its caller to its callee" (
  pairs: List<(Nine, Nine)>,
) {
  shapes = three_by_three()
  arrows = arrows_of(pairs.first_items(15))
  wiring = route(area, shapes, arrows) else panic("15 wires fit")
  wires = wiring.bundles.flat_map(bundle => bundle.wires)
  expect wires.size == arrows.size
  for wire in wires {
    for at in 1..wire.corners.size {
      (a, b) = (wire.corners[at - 1], wire.corners[at])
      expect (a.x == b.x) != (a.y == b.y)
    }

    expect arrows.any(arrow => {
      (wire.junction is :at_start or shapes[arrow.from].body.has(wire.corners[0]))
        and (wire.junction is :at_end or shapes[arrow.to].body.has(wire.corners.reversed()[0]))
    })
  }
}

test "wires that can't fit are refused" {
  shapes = three_by_three().map(shape => Shape { ..shape, body: shape.body.grown(4) })
  expect route(area, shapes, List.filled_by(81, at => Arrow { from: at / 9, to: at % 9 })) is none
}
