// Everything that's on the board at one moment.
import ../rules/fractals { Crop }
import ../rules/moves { Hop, Move }
import ../rules/notebooks { Arrow }
import ../rules/points { Point }
import ./arrows
import ./colors
import ./frames
import ./pens { Pen }
import ./performer
import ./ring

// The board shows the page and a margin round it.
pub const crop = Crop { reach: 26.2 }

// A hop that the flea is in the middle of. `part` is how much of it is done, from 0 to 1.
pub data Flight { hop: Hop, is_new: Bool, part: F64 = 0.0 }

// What each tool adds to the arrows.
pub type Overlay =
  | probing(flea_at: Point)
  | sorting(highlighted: Int?)
  | fitting(frames: List<Move>, group: Int)

pub data Scene { arrows: List<Arrow>, overlay: Overlay, flight: Flight? }

pub fn draw(pen: Pen, scene: Scene) {
  ring.draw(pen)
  landed = scene.arrows.filter(arrow => has_landed(arrow, scene.flight))
  match scene.overlay {
    :probing(flea_at) => {
      draw_arrows(pen, landed)
      if scene.flight is none { draw_waiting_flea(pen, flea_at) }
    }
    :sorting(highlighted) => {
      draw_arrows(pen, landed)
      if landed.first_where(arrow => arrow.index == highlighted) is some(arrow) {
        arrows.draw_arrow(pen, arrow.hop, colors.ink_of(arrow.group), 3.5)
        arrows.draw_disc(pen, arrow)
      }
    }
    :fitting(list, group) => draw_fitting(pen, landed, list, group)
  }

  if scene.flight is some(flight) { draw_flight(pen, flight) }
}

// The other groups' arrows fade, which leaves the chosen one's easy to follow.
fn draw_fitting(pen: Pen, landed: [Arrow], list: [Move], chosen: Int) {
  frames.draw_sketch(pen, list)
  for group, frame in list { frames.draw_frame(pen, frame, group, group == chosen) }
  pen.faded(0.5, () => draw_arrows(pen, landed.filter(arrow => arrow.group != chosen)))
  for group, frame in list {
    if group != chosen { frames.draw_star(pen, frame, group, false) }
  }

  (frame, ink) = (list[chosen], colors.hue(chosen).ink)
  own = notebooks.in_group(landed, chosen)
  for arrow in notebooks.fit_of(landed, chosen, frame).strays {
    frames.draw_stray(pen, arrow.hop, ink)
  }

  for arrow in own { frames.draw_ring(pen, frame, arrow.hop, ink) }
  draw_arrows(pen, own)
  frames.draw_star(pen, frame, chosen, true)
}

fn draw_waiting_flea(pen: Pen, at: Point) {
  pen.circle(at, 2.5)
  pen.fill(colors.crimson)
  performer.draw(pen, at, flea_size(pen))
}

pub fn has_landed(arrow: Arrow, flight: Flight?) -> Bool {
  not (flight is some(flying) and flying.is_new and flying.hop == arrow.hop)
}

// All the discs go on top, so that no line crosses a number.
fn draw_arrows(pen: Pen, shown: [Arrow]) {
  pen.faded(0.65, () => {
    for arrow in shown {
      arrows.draw_arrow(pen, arrow.hop, colors.ink_of(arrow.group), 1.4)
    }
  })

  for arrow in shown { arrows.draw_disc(pen, arrow) }
}

// The flea grows toward the top of its hop, as if it came nearer.
fn draw_flight(pen: Pen, flight: Flight) {
  (hop, part) = (flight.hop, flight.part)
  arrows.draw_trail(pen, hop, colors.pencil, 1.4, part: part)
  size = flea_size(pen) * (1.0 + 2.0 * part * (1.0 - part))
  faces_left = arrows.along(hop, 1.0).x < arrows.along(hop, 0.0).x
  performer.draw(pen, arrows.along(hop, part), size, faces_left: faces_left)
}

fn flea_size(pen: Pen) -> F64 { max(pen.pixels_per_step() / 11.0, 0.8) }
