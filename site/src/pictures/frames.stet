// A frame is drawn as a small copy of the page, with the same axes and the same star. A flipped one
// has a dashed rim, and a two-headed arrow under its star.
import ../rules/fractals
import ../rules/grips
import ../rules/moves { Hop, Move }
import ../rules/points { Point, page_radius }
import ./arrows
import ./colors
import ./pens { Pen }

const sketch_dots = 9000

// A faint sketch of the fractal that the frames would draw.
pub fn draw_sketch(pen: Pen, list: [Move]) {
  dots = fractals.scatter(list, count: sketch_dots)
  pen.faded(
    0.45,
    () => pen.speckle(dots, List.filled_by(list.size, group => colors.hue(group).ink), 1.3),
  )
}

pub fn draw_frame(pen: Pen, frame: Move, group: Int, is_chosen: Bool) {
  hue = colors.hue(group)
  motion = points.motion_of(frame)
  pen.circle(motion.middle, F64(frame.radius) * pen.pixels_per_step())
  pen.faded(if is_chosen { 0.1 } else { 0.04 }, () => pen.fill(hue.ink))
  pen.faded(if is_chosen { 1.0 } else { 0.55 }, () => {
    dashes: List<F64> = if frame.is_flipped { [9.0, 7.0] } else { [] }
    pen.stroke(hue.ink, if is_chosen { 2.5 } else { 1.3 }, dashes: dashes)
  })

  if frame.is_flipped { draw_swap(pen, frame, hue.ink) }
  if is_chosen {
    for end in [Point { x: page_radius }, Point { y: page_radius }] {
      pen.path([motion.apply(end * -1.0), motion.apply(end)])
      pen.faded(0.4, () => pen.stroke(hue.ink, 1.0))
    }
  }
}

// The arrow points to the frame's left and right, and is the same size in any frame.
fn draw_swap(pen: Pen, frame: Move, color: Str) {
  star = grips.star_of(frame)
  disc_steps = arrows.disc_pixels(pen) / pen.pixels_per_step()
  down = (points.motion_of(frame).middle - star) * (disc_steps / F64(frame.radius))
  for side in [-1.0, 1.0] {
    corners = [(2.4, 0.0), (2.4, 1.3), (1.9, 0.8), (2.4, 1.3), (2.9, 0.8)]
    pen.path(corners.map(((below, out)) => star + down.times(Point { x: below, y: side * out })))
    pen.stroke(color, 2.0)
  }
}

pub fn draw_star(pen: Pen, frame: Move, group: Int, is_chosen: Bool) {
  hue = colors.hue(group)
  at = grips.star_of(frame)
  size = arrows.disc_pixels(pen) * (if is_chosen { 1.75 } else { 1.3 })
  pen.star(at, size, toward: (at - points.motion_of(frame).middle).angle())
  pen.stroke(hue.ink, 3.0)
  pen.fill(if is_chosen { colors.gold } else { colors.paper })
  pen.label(hue.letter, at, size * 0.68, if is_chosen { colors.night } else { hue.ink })
}

// Where the frame would land a hop, tied to where the flea really did.
pub fn draw_ring(pen: Pen, frame: Move, hop: Hop, color: Str) {
  at = grips.ring_of(frame, hop)
  size = arrows.disc_pixels(pen) + 3.5
  if frame.explains(hop) {
    pen.circle(at, size)
    pen.fill(colors.gold)
    pen.stroke(color, 2.0)
    return
  }

  pen.path([at, points.of_landing(hop.to)])
  pen.stroke(color, 2.0, dashes: [1.0, 5.0])
  pen.circle(at, size)
  pen.faded(0.75, () => pen.fill(if grips.is_pinned(frame, hop) { colors.gold } else { "white" }))
  pen.stroke(color, 2.5)
  pen.circle(at, 2.0)
  pen.fill(color)
}

// Marks an arrow in no group, which the frame happens to fit.
pub fn draw_stray(pen: Pen, hop: Hop, color: Str) {
  pen.circle(points.of_landing(hop.to), arrows.disc_pixels(pen) + 3.5)
  pen.stroke(color, 2.0, dashes: [3.0, 4.0])
}
