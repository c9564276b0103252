// Putting arrows into the chosen group.
import ./game
import ./rules/notebooks { Arrow }
import ./rules/points { Point }
import ./rules/touches

// The arrow that's under the pointer, or whose button is.
pub var highlighted: Int? = none

// A sweep gives this group to each arrow that it touches.
var brush: Int? = none
var last_point = Point {}

pub fn highlight(arrow: Int?) { @highlighted = arrow }

pub fn toggle(arrow: Arrow) {
  group = toggled(arrow)
  game.change(notebook => notebook.sort(arrow.index, group))
}

fn toggled(arrow: Arrow) -> Int? {
  if arrow.group == game.group { none } else { game.group }
}

// A sweep that starts on one of the group's own arrows takes arrows out of it.
pub fn start_sweep(pointer: Point, reach: F64) {
  @brush = if touches.arrow_at(game.arrows, pointer, reach) is some(arrow) {
    toggled(arrow)
  } else {
    game.group
  }

  @last_point = pointer
  game.set_draft(game.notebook)
  sweep_to(pointer, reach)
}

pub fn sweep_to(pointer: Point, reach: F64) {
  var next = game.draft else return
  for arrow in touches.arrows_along(game.arrows, @last_point, pointer, reach) {
    if @brush is not none or arrow.group == game.group { next.sort(arrow.index, @brush) }
  }

  @last_point = pointer
  game.set_draft(next)
}
