// The keyboard. The arrow keys and Space only work on the board, since other controls need them.
import widgets/shortcuts { Command }
import ./fitting
import ./game
import ./hand
import ./pictures/colors
import ./probing
import ./rules/grips { Dial }
import ./rules/moves { Spot }
import ./rules/points { Point }
import ./rules/tools { Tool }

pub type Action =
  | tool(Tool)
  | group(Int)
  | hop
  | step(across: i8, up: i8)
  | creep(across: i8, up: i8)
  | nudge(dial: Dial, steps: i8)
  | flip
  | let_go
  | undo
  | redo

pub const anywhere: List<Command<Action>> = [
  Command { id: :tool(:probe), label: "Probe", keys: "1" },
  Command { id: :tool(:sort), label: "Sort", keys: "2" },
  Command { id: :tool(:fit), label: "Fit", keys: "3" },
  Command { id: :nudge(:size, 1), label: "Grow the frame", keys: "plus" },
  Command { id: :nudge(:size, -1), label: "Shrink the frame", keys: "-" },
  Command { id: :nudge(:turn, 1), label: "Turn it counterclockwise", keys: "[" },
  Command { id: :nudge(:turn, -1), label: "Turn it clockwise", keys: "]" },
  Command { id: :flip, label: "Flip it, in a mirror puzzle", keys: "m" },
  Command { id: :let_go, label: "Cancel a drag", keys: "escape" },
  Command { id: :undo, label: "Undo", keys: "mod+z" },
  Command { id: :redo, label: "Redo", keys: "mod+shift+z" },
]

const on_board: List<Command<Action>> = [
  Command { id: :hop, label: "Hop", keys: "space" },
  Command { id: :step(-1, 0), label: "Left", keys: "left" },
  Command { id: :step(1, 0), label: "Right", keys: "right" },
  Command { id: :step(0, 1), label: "Up", keys: "up" },
  Command { id: :step(0, -1), label: "Down", keys: "down" },
  Command { id: :creep(-1, 0), label: "A little left", keys: "shift+left" },
  Command { id: :creep(1, 0), label: "A little right", keys: "shift+right" },
  Command { id: :creep(0, 1), label: "A little up", keys: "shift+up" },
  Command { id: :creep(0, -1), label: "A little down", keys: "shift+down" },
]

live for_groups = List.filled_by(game.move_count, group => {
  letter = colors.hue(group).letter
  Command { id: Action.group(group), label: "Group {letter}", keys: letter.lower_ascii() }
})

var listener = shortcuts.Listener()

pub fn press_anywhere(event: KeyEvent) {
  action = @listener.press(as_typed(event), anywhere + @for_groups) else return

  // A key that's held down would flip the frame back and forth.
  if action != :flip or not event.repeat { run(action) }
}

// Many keyboards need Shift, Option or AltGr to type a sign, so those aren't part of its shortcut.
// Windows may report AltGr as Ctrl and Alt.
fn as_typed(event: KeyEvent) -> KeyEvent {
  if event.key is not ("+" | "-" | "[" | "]") { return event }
  KeyEvent { ..event, shift: false, alt: false, ctrl: event.ctrl and not event.alt }
}

pub fn press_on_board(event: KeyEvent) {
  action = @listener.press(event, on_board) else return

  // Probes are counted, so a key that's held down mustn't spend them.
  if action != :hop or not event.repeat { run(action) }
}

fn run(action: Action) {
  match action {
    :tool(tool) => {
      game.choose_tool(tool)
      Window.focus("board")
    }
    :group(group) => game.choose_group(group)
    :hop => if game.tool == :probe { probing.hop_from(hand.flea_at) }
    :step(across, up) => step(across, up)
    :creep(across, up) => if game.tool == :probe {
      walk_flea(points.of_spot(Spot { x: across, y: up }))
    }
    :nudge(dial, steps) => if game.tool == :fit { fitting.nudge(dial, steps) }
    :flip => if game.tool == :fit { fitting.flip() }
    :let_go => hand.let_go()
    :undo => game.undo_change()
    :redo => game.redo_change()
  }
}

fn step(across: i8, up: i8) {
  match game.tool {
    :probe => walk_flea(Point { x: F64(across), y: F64(up) })
    :sort => {}
    :fit => if across != 0 { fitting.nudge(:across, across) } else { fitting.nudge(:up, up) }
  }
}

fn walk_flea(offset: Point) {
  probing.stand_at(hand.flea_at + offset)
  hand.leave()
}
