// The puzzle that's open, and the player's work on it.
import storage
import extra/undo
import ./rules/attempts { Award, Probe, Progress }
import ./rules/fleas
import ./rules/moves { Spot }
import ./rules/notebooks { Notebook }
import ./rules/puzzles { Puzzle }
import ./rules/tools { Tool }

pub var puzzle = puzzles.of_act(:debut)

// Another tab's work would be lost if Undo went back past it.
live saved = storage.slot("progress", Progress(), on.outside_change: forget_changes())

pub live progress = @saved.value
pub live attempt = @progress.attempt(@puzzle.id, @puzzle.secret)
pub live flea = attempts.replay(@puzzle.secret, @attempt.probes)
live kept = @attempt.notebook

// The notebook as a drag has left it so far. Any other change drops this, and that ends the drag.
pub var draft: Notebook? = none
pub var history = undo.History<Notebook>.new()

pub var tool = Tool.probe
pub var group = 0

pub live move_count = @puzzle.secret.moves.size
pub live notebook = @draft else @kept
pub live arrows = @notebook.arrows(@flea.hops)

pub fn open(take chosen: Puzzle) {
  @puzzle = chosen
  start_afresh()
}

pub fn probe(from: Spot) {
  (Puzzle { id, secret, .. }, roll) = (@puzzle, Random.below(fleas.die_faces))
  @saved.change(progress => progress.add_probe(id, secret, Probe { from, roll }))
}

pub fn judge() -> Award {
  Puzzle { id, secret, .. } = @puzzle
  @draft = none
  @saved.change(progress => progress.judge(id, secret))
}

pub fn start_over() {
  id = @puzzle.id
  @saved.change(progress => progress.start_over(id))
  start_afresh()
}

fn start_afresh() {
  forget_changes()
  @tool = :probe
  @group = 0
}

fn forget_changes() {
  @draft = none
  @history.clear()
}

pub fn choose_tool(chosen: Tool) {
  @draft = none
  @tool = chosen
}

pub fn choose_group(chosen: Int) {
  @draft = none
  @group = chosen
}

pub fn set_draft(take next: Notebook?) { @draft = next }

pub fn keep_draft() {
  finished = @draft else return
  change((edit notebook) => notebook = copy finished)
}

// Makes a change as one step that can be undone.
pub fn change(make_change: fn(edit Notebook)) {
  var next = copy @kept
  make_change(edit next)
  if next != @kept { @history.record(@kept) }
  keep(next)
}

pub fn undo_change() {
  var next = copy @kept
  @history.undo(edit next)
  keep(next)
}

pub fn redo_change() {
  var next = copy @kept
  @history.redo(edit next)
  keep(next)
}

fn keep(next: Notebook) {
  @draft = none
  Puzzle { id, secret, .. } = @puzzle
  @saved.change(progress => progress.set_notebook(id, secret, next))
}
