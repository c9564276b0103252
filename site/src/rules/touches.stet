// What the pointer is touching on the page. `reach` is how near counts, in steps.
import ./notebooks { Arrow }
import ./points { Point }

// The radius of the disc that has an arrow's number.
pub const disc_steps = 0.8

// Later discs are drawn over earlier ones, and the pointer gets the one that shows.
pub fn arrow_at(arrows: [Arrow], pointer: Point, reach: F64) -> Arrow? {
  on_top = arrows.last_where(arrow => distance_to_landing(arrow, pointer) <= disc_steps)
  if on_top is not none { return on_top }
  nearest = try arrows.min_by(arrow => (distance_to_landing(arrow, pointer), -arrow.index))
  if distance_to_landing(nearest, pointer) <= reach { nearest } else { none }
}

// A quick sweep reports few positions, so this also tries the points between two of them.
pub fn arrows_along(arrows: [Arrow], from: Point, to: Point, reach: F64) -> List<Arrow> {
  count = (2.0 * from.distance_to(to) / reach).ceil().to_int_clamped(1, 500)
  List
    .filled_by(count, index => from + (to - from) * (F64(index + 1) / F64(count)))
    .filter_map(pointer => arrow_at(arrows, pointer, reach))
}

fn distance_to_landing(arrow: Arrow, pointer: Point) -> F64 {
  points.of_landing(arrow.hop.to).distance_to(pointer)
}
