// A fractal, glowing on the dark.
import ../rules/fractals { Crop, Dot }
import ../rules/moves { Move }
import ../rules/points { Point, page_radius }
import ../rules/secrets { Secret }
import ./colors
import ./pens { Pen }
import ./performer

// After this many hops the flea is too quick to see, and only its sparks show.
const visible_hops = 40.0
const spark_count = 60

// `colors` has one for each move.
pub data Portrait { dots: List<Dot>, colors: List<Literal>, crop: Crop }

// The hidden fractal and the player's, at one scale. A part of the hidden one takes the color of
// the frame that found it, and stays pale until then.
pub fn pair(secret: Secret, frames: [Move]) -> (Portrait, Portrait) {
  (hidden, guessed) = (fractals.scatter(secret.moves), fractals.scatter(frames))
  crop =
    with_margin(fractals.crop_of(hidden + guessed.filter(dot => dot.at.length() <= page_radius)))
  found = secret.finders(frames)
    .map(finder => finder.map(group => colors.hue(group).glow) else colors.pale)
  (
    Portrait { dots: hidden, colors: found, crop },
    Portrait { dots: guessed, colors: glows(frames.size), crop },
  )
}

pub fn single(list: [Move], count: Size) -> Portrait {
  dots = fractals.scatter(list, count: count)
  Portrait { crop: with_margin(fractals.crop_of(dots)), colors: glows(list.size), dots }
}

fn glows(count: Size) -> List<Literal> { List.filled_by(count, group => colors.hue(group).glow) }

fn with_margin(crop: Crop) -> Crop { Crop { ..crop, reach: crop.reach * 1.1 } }

pub fn draw_dots(pen: Pen, portrait: Portrait, from: Int, to: Int) {
  pen.faded(
    0.7,
    () => pen.speckle(portrait.dots[from..to], portrait.colors, max(pen.width / 420.0, 0.8)),
  )
}

// The flea and its latest landings. `hops` has a fraction while it's in the air.
pub fn draw_flea(pen: Pen, portrait: Portrait, hops: F64) {
  landed = hops.to_int_clamped(0, portrait.dots.size)
  if landed == portrait.dots.size { return }
  for dot in portrait.dots[max(landed - spark_count, 0)..landed] {
    pen.circle(dot.at, 2.0)
    pen.fill(portrait.colors[dot.move])
  }

  if hops >= visible_hops { return }
  (from, to) = (portrait.dots[max(landed - 1, 0)].at, portrait.dots[landed].at)
  part = hops - F64(landed)
  at = from + (to - from) * part + Point { y: from.distance_to(to) * part * (1.0 - part) }
  pen.faded(1.0 - (hops / visible_hops).powi(3), () => {
    pen.circle(at + Point { y: 16.0 / pen.pixels_per_step() }, 26.0)
    pen.faded(0.8, () => pen.fill(colors.paper))
    performer.draw(pen, at, 0.9, faces_left: to.x < from.x)
  })
}
