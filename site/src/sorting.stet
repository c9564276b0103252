// Putting arrows into the chosen group.
import ./game
import ./pictures/scenes
import ./probing
import ./rules/notebooks { Arrow }
import ./rules/points { Point }
import ./rules/touches { Aim }

// The arrow that's under the pointer, or whose button is.
pub var highlighted: Int? = none

// A highlighted disc is painted on top. That only counts for the pointer if the arrow's button put
// it there, or else any disc that the pointer crossed would hide the one that it was going to.
var lifted: Int? = none

// The discs from the bottom up. One that the flea is still flying to isn't painted, so it hides
// none.
live stack =
  game.arrows.sorted_by(arrow => (scenes.has_landed(arrow, probing.flight), arrow.index == @lifted))

// A sweep gives this group to each arrow that it touches.
var brush: Int? = none
var last_point = Point {}

pub fn highlight(arrow: Int?) {
  @highlighted = arrow
  @lifted = arrow
}

pub fn hover(pointer: Point, aim: Aim) {
  @highlighted = touches.arrow_at(@stack, pointer, aim)?.index
  if @highlighted != @lifted { @lifted = none }
}

pub fn toggle(arrow: Arrow) {
  group = toggled(arrow)
  game.change(notebook => notebook.sort(arrow.index, group))
}

fn toggled(arrow: Arrow) -> Int? {
  if arrow.group == game.group { none } else { game.group }
}

// A sweep that starts on one of the group's own arrows takes arrows out of it.
pub fn start_sweep(pointer: Point, aim: Aim) {
  @brush = if touches.arrow_at(@stack, pointer, aim) is some(arrow) {
    toggled(arrow)
  } else {
    game.group
  }

  @last_point = pointer
  game.set_draft(game.notebook)
  sweep_to(pointer, aim)
}

pub fn sweep_to(pointer: Point, aim: Aim) {
  var next = game.draft else return
  for arrow in touches.arrows_along(@stack, @last_point, pointer, aim) {
    if @brush is not none or arrow.group == game.group { next.sort(arrow.index, @brush) }
  }

  @last_point = pointer
  game.set_draft(next)
}
