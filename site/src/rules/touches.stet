// What the pointer is touching on the page.
import ./notebooks { Arrow }
import ./points { Point }

// The radius of the disc that has an arrow's number, in steps. It stays large enough to read on a
// phone.
pub fn disc_steps(pixels_per_step: F64) -> F64 { max(0.8, 8.5 / pixels_per_step) }

// `reach` is how near counts, in steps.
pub data Aim { reach: F64, pixels_per_step: F64 }

// The arrows are in the order that their discs are painted, and the pointer gets the one that
// shows.
pub fn arrow_at(arrows: [Arrow], pointer: Point, aim: Aim) -> Arrow? {
  radius = disc_steps(aim.pixels_per_step)
  on_top = arrows.last_where(arrow => distance_to_landing(arrow, pointer) <= radius)
  if on_top is not none { return on_top }
  nearest = try arrows.reversed().min_by(arrow => distance_to_landing(arrow, pointer))
  if distance_to_landing(nearest, pointer) <= aim.reach { nearest } else { none }
}

// A quick sweep reports few positions, so this also tries the points between two of them.
pub fn arrows_along(arrows: [Arrow], from: Point, to: Point, aim: Aim) -> List<Arrow> {
  count = (2.0 * from.distance_to(to) / aim.reach).ceil().to_int_clamped(1, 500)
  List
    .filled_by(count, index => from + (to - from) * (F64(index + 1) / F64(count)))
    .filter_map(pointer => arrow_at(arrows, pointer, aim))
}

fn distance_to_landing(arrow: Arrow, pointer: Point) -> F64 {
  points.of_landing(arrow.hop.to).distance_to(pointer)
}
