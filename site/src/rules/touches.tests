import ./moves { Hop, Landing, Spot, grains_per_tick }

// In tenths of a step. The range is small, so that the discs often overlap.
type Nearby = Int where -15 <= it <= 15

fn arrows_to(landings: [(Nearby, Nearby)]) -> List<Arrow> {
  List.filled_by(landings.size, index => {
    (x, y) = landings[index]
    to = Landing { x: x * grains_per_tick, y: y * grains_per_tick }
    Arrow { index, hop: Hop { from: Spot {}, to }, group: none }
  })
}

test "a press on a disc picks the arrow that's drawn on top there" (
  landings: List<(Nearby, Nearby)>,
  x: Nearby,
  y: Nearby,
) {
  // The discs are painted in order, with a radius of 0.8 steps or 8.5 pixels, whichever is more.
  // The pointer is between tenths, so that it's never just on a rim.
  (pixels_per_step, tenths) = each((20.0, 8.0), (8.5, 10.0), (5.0, 17.0))
  pointer = Point { x: F64(x) + 0.5, y: F64(y) } / 10.0
  var on_top: Int? = none
  for index, (across, up) in landings {
    if (F64(across - x) - 0.5).hypot(F64(up - y)) < tenths { on_top = index }
  }

  if on_top is not none {
    expect arrow_at(arrows_to(landings), pointer, Aim { reach: 1.0, pixels_per_step })?.index
      == on_top
  }
}

test "a press beside the discs picks the nearest that's in reach, and not one that it hides" {
  arrows = arrows_to([(0, 0), (0, 0), (-3, 0)])
  aim = Aim { reach: 1.5, pixels_per_step: 20.0 }
  expect arrow_at(arrows, Point { x: 1.0 }, aim)?.index == 1
  expect arrow_at(arrows, Point { x: 1.6 }, aim) is none
}
