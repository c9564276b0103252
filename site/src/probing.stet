// Setting the flea down, and its flight.
import ./game
import ./rules/moves { Spot }
import ./rules/points { Point }

const flight_ms = 450.0

// Where the flea was last set down, or where the keys have walked it since.
pub var spot = Spot {}

// How much of the latest hop is done, from 0 to 1, while the flea is in the air.
pub var flight: F64? = none

pub fn hop() {
  game.probe(@spot)
  if not Window.matches_media("(prefers-reduced-motion: reduce)") { fly() }
}

pub fn hop_from(point: Point) {
  @spot = points.nearest_spot(point)
  hop()
}

action fly() {
  restart if running

  @flight = 0.0
  start = await Window.next_frame()
  loop {
    part = (await Window.next_frame() - start) / flight_ms
    if part >= 1.0 { break }
    @flight = part
  }

  @flight = none
}
