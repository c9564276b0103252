// Passes the pointer's events on the board to the tool that's in use.
import ./echoes
import ./fitting
import ./game
import ./pictures/scenes
import ./probing
import ./rules/points { Point }
import ./rules/tools { Tool }
import ./rules/touches { Aim }
import ./sorting

data Press { id: Int, tool: Tool }

// Where the pointer is, while it's over the board.
var pointer: Point? = none
pub var can_grab = false

// The flea follows the pointer, and goes back to its spot when that leaves the board.
pub live flea_at = points.of_spot(@pointer.map(at => points.nearest_spot(at)) else probing.spot)

// Only one pointer works at a time, so a second finger can't take over a drag.
var held: Press? = none

pub fn press(event: PointerEvent) {
  if event.button != 0 or is_another(event) { return }
  if echoes.is_echo(Point { x: event.client_x, y: event.client_y }) { return }
  @held = Press { id: event.id, tool: game.tool }
  @pointer = point_under(event)
  match game.tool {
    :probe => {}
    :sort => sorting.start_sweep(point_under(event), aim(event))
    :fit => fitting.start_drag(point_under(event), reach(event))
  }
}

pub fn move(event: PointerEvent) {
  if is_another(event) { return }
  point = point_under(event)
  @pointer = point
  match game.tool {
    :probe => {}
    :sort => {
      sorting.sweep_to(point, aim(event))
      sorting.hover(point, aim(event))
      @can_grab = sorting.highlighted is not none
    }
    :fit => {
      fitting.drag_to(point, reach(event))
      @can_grab = fitting.can_grab(point, reach(event))
    }
  }
}

// The flea is set down when the press ends, so it can be carried to its spot, or off the board.
pub fn lift(event: PointerEvent) {
  if is_another(event) { return }
  ended = @held.take() else return
  point = point_under(event)
  if ended.tool == :probe and game.tool == :probe and point.length() <= scenes.crop.reach {
    probing.hop_from(point)
  }

  game.keep_draft()
}

pub fn cancel(event: PointerEvent) {
  if not is_another(event) { let_go() }
}

pub fn let_go() {
  @held = none
  game.set_draft(none)
}

pub fn leave() {
  @pointer = none
  sorting.highlight(none)
}

// A press that ends in another window is never reported.
task let_go_on_blur {
  loop {
    await Window.wait_for(["blur"])
    let_go()
  }
}

fn is_another(event: PointerEvent) -> Bool { @held is some(first) and first.id != event.id }

fn steps_per_pixel(event: PointerEvent) -> F64 { 2.0 * scenes.crop.reach / event.width }

fn point_under(event: PointerEvent) -> Point {
  Point { x: event.x - event.width / 2.0, y: event.height / 2.0 - event.y } * steps_per_pixel(event)
}

fn reach(event: PointerEvent) -> F64 {
  (if event.touch { 22.0 } else { 15.0 }) * steps_per_pixel(event)
}

fn aim(event: PointerEvent) -> Aim {
  Aim { reach: reach(event), pixels_per_step: 1.0 / steps_per_pixel(event) }
}
