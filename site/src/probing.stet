// Setting the flea down, and its flight.
import ./game
import ./pace
import ./pictures/scenes { Flight }
import ./rules/moves { Spot }
import ./rules/points { Point }

const flight_ms = 450.0

// Where the flea was last set down, or where the keys have walked it since.
pub var spot = Spot {}

pub var flight: Flight? = none

pub fn hop() {
  arrow_count = game.arrows.size
  game.probe(@spot)
  latest = game.hops.last() else panic("a probe adds a hop")
  if not pace.prefers_stillness() {
    fly(Flight { hop: latest, is_new: game.arrows.size > arrow_count })
  }
}

pub fn hop_from(point: Point) {
  stand_at(point)
  hop()
}

pub fn stand_at(point: Point) { @spot = points.nearest_spot(point) }

pub fn reset() {
  fly.stop()
  @flight = none
  @spot = Spot {}
}

action fly(takeoff: Flight) {
  restart if running

  @flight = takeoff
  start = await Window.next_frame()
  loop {
    part = (await Window.next_frame() - start) / flight_ms
    if part >= 1.0 { break }
    @flight = Flight { ..takeoff, part }
  }

  @flight = none
}
