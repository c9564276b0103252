// The flea, in its top hat. It's drawn in its own units, facing right, with its feet at (0, 0).
import browser
import math { tau }
import ../rules/points { Point }
import ./colors
import ./pens { Pen }

const shell = "#8a4a22"
const outline = "#2e170b"

// `size` is the pixels in one of its units, and it stands about 40 units tall.
pub fn draw(pen: Pen, at: Point, size: F64, faces_left: Bool = false) {
  pen.context.save()
  pen.context.translate(pen.pixel(at).x, pen.pixel(at).y)
  pen.context.scale(if faces_left { -size } else { size }, size)

  limb(pen, [(3.0, -12.0), (6.0, -6.0), (3.0, 0.0), (6.0, 0.0)], 1.4)
  limb(pen, [(8.0, -14.0), (13.0, -8.0), (11.0, 0.0), (14.0, 0.0)], 1.4)
  oval(pen, -3.0, -18.0, 13.0, 9.5, shell)
  for x in [-10.0, -5.0, 0.0] { limb(pen, [(x + 2.0, -26.0), (x, -21.0), (x, -15.0)], 0.7) }
  limb(pen, [(-3.0, -13.0), (-17.0, -10.0), (-9.0, 0.0), (-5.0, 0.0)], 2.2)
  oval(pen, 11.0, -23.0, 6.0, 5.5, shell)
  oval(pen, 13.0, -24.0, 2.6, 2.6, "white")
  oval(pen, 13.8, -24.0, 0.6, 0.6, outline)
  draw_hat(pen)
  pen.context.restore()
}

fn draw_hat(pen: Pen) {
  pen.context.translate(9.5, -28.0)
  pen.context.rotate(-0.25)
  pen.context.fill_style = colors.crimson
  pen.context.fill_rect(-4, -10, 8, 10)
  pen.context.fill_style = colors.gold
  pen.context.fill_rect(-4, -3.5, 8, 2)
  limb(pen, [(-6.5, 0.0), (6.5, 0.0)], 1.8)
}

fn oval(pen: Pen, x: F64, y: F64, across: F64, down: F64, color: Str) {
  pen.context.begin_path()
  pen.context.ellipse(x, y, across, down, -0.2, 0, tau)
  pen.fill(color)
  pen.stroke(outline, 1.1)
}

fn limb(pen: Pen, joints: [(F64, F64)], width: F64) {
  pen.context.begin_path()
  for joint in joints { pen.context.line_to(joint.0, joint.1) }
  pen.stroke(outline, width)
}
