// Moving the chosen group's frame.
import ./game
import ./rules/grips { Dial, Grip }
import ./rules/moves { Move }
import ./rules/notebooks
import ./rules/points { Point }

data Drag { grip: Grip, start: Move }

var drag: Drag? = none

pub live frame = game.notebook.frames[game.group]
pub live fit = notebooks.fit_of(game.arrows, game.group, @frame)
pub live standing = game.standings[game.group]
pub live hops = notebooks.in_group(game.arrows, game.group).map(arrow => arrow.hop)

pub fn start_drag(pointer: Point, reach: F64) {
  grip =
    grips.handle_at(@frame, @hops, pointer, reach) else pick_up_frame(pointer, reach) else return
  @drag = Drag { grip, start: @frame }
  game.set_draft(game.notebook)
}

fn pick_up_frame(pointer: Point, reach: F64) -> Grip? {
  game.choose_group(try grips.frame_at(game.notebook.frames, game.group, pointer, reach))
  Grip.body(pointer - points.motion_of(@frame).middle)
}

pub fn drag_to(pointer: Point, reach: F64) {
  var next = game.draft else return
  held = @drag else return
  next.place(game.group, grips.dragged(held.start, held.grip, pointer, reach))
  game.set_draft(next)
}

// Whether a press here would pick something up.
pub fn can_grab(pointer: Point, reach: F64) -> Bool {
  grips.handle_at(@frame, @hops, pointer, reach) is not none
    or grips.frame_at(game.notebook.frames, game.group, pointer, reach) is not none
}

pub fn nudge(dial: Dial, steps: i8) {
  next = grips.nudged(@frame, dial, steps) else return
  group = game.group
  game.change(notebook => notebook.place(group, next))
}

// Only a mirror puzzle's frames can be flipped.
pub fn flip() {
  if not game.is_mirror { return }
  (next, group) = (Move { ..@frame, is_flipped: not @frame.is_flipped }, game.group)
  game.change(notebook => notebook.place(group, next))
}

pub fn collect_strays() {
  (strays, group) = (@fit.strays, game.group)
  game.change(notebook => {
    for arrow in strays { notebook.sort(arrow.index, group) }
  })
}
