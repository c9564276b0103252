// The puzzle that's open, and the player's work on it.
import extra/undo
import ./rules/acts { Act }
import ./rules/fleas { Flea }
import ./rules/moves { Spot }
import ./rules/notebooks { Notebook }
import ./rules/tools { Tool }

pub var act = Act.debut
pub var flea = Flea(Act.debut.secret())
var kept = Notebook(3)

// The notebook as a drag has left it so far. Any other change drops this, and that ends the drag.
pub var draft: Notebook? = none
pub var history = undo.History<Notebook>.new()

pub var tool = Tool.probe
pub var group = 0

pub live move_count = @flea.secret.moves.size
pub live notebook = @draft else @kept
pub live arrows = @notebook.arrows(@flea.hops)

pub fn probe(from: Spot) { @flea.probe(from, Random.below(fleas.die_faces)) }

pub fn choose_tool(chosen: Tool) {
  @draft = none
  @tool = chosen
}

pub fn choose_group(chosen: Int) {
  @draft = none
  @group = chosen
}

pub fn set_draft(take next: Notebook?) { @draft = next }

pub fn keep_draft() {
  finished = @draft else return
  change((edit notebook) => notebook = copy finished)
}

// Makes a change as one step that can be undone.
pub fn change(make_change: fn(edit Notebook)) {
  var next = @kept
  make_change(edit next)
  if next != @kept { @history.record(@kept) }
  keep(next)
}

pub fn undo_change() {
  var next = @kept
  @history.undo(edit next)
  keep(next)
}

pub fn redo_change() {
  var next = @kept
  @history.redo(edit next)
  keep(next)
}

fn keep(take next: Notebook) {
  @draft = none
  @kept = next
}
