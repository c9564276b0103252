// The puzzle that's open, and the player's work on it. The secret and the rolls go no further than
// this file, and package.stet stops the views from finding them elsewhere. Only `judge` and
// `unveiled` give out a move, so keep `puzzle`, `saved`, `progress`, `attempt` and `flea` private.
import extra/undo
import ./rules/acts { Act }
import ./rules/awards { Award, Stars }
import ./rules/fleas
import ./rules/moves { Move, Spot }
import ./rules/notebooks { Notebook }
import ./rules/pars
import ./rules/probes
import ./rules/puzzles { Puzzle }
import ./rules/tools { Tool }
import ./saving

var puzzle = puzzles.of_act(:debut)

// Undo mustn't go back past another tab's work, or past damage.
live saved = saving.progress_slot(on.outside_change: forget_changes())

live progress = @saved.value
live attempt = @progress.attempt(@puzzle.id, @puzzle.secret)
live flea = probes.replay(@puzzle.secret, @attempt.probes)
live kept = @attempt.notebook

// The notebook as a drag has left it so far. Any other change drops this, and that ends the drag.
pub var draft: Notebook? = none
pub var history = undo.History<Notebook>.new()

pub var tool = Tool.probe
pub var group = 0

pub live puzzle_id = @puzzle.id
pub live title = @puzzle.title
pub live move_count = @puzzle.secret.moves.size
pub live is_mirror = @puzzle.secret.is_mirror()
pub live patience = fleas.patience(@puzzle.secret)
pub live par = pars.par(@puzzle.secret)
pub live hops = @flea.hops
pub live notebook = @draft else @kept
pub live arrows = @notebook.arrows(@hops)
pub live standings = @notebook.standings(@arrows, @is_mirror)
pub live settled_count = @standings.count(standing => standing == :settled)
pub live next_act = puzzles.next_act(@progress)

pub fn stars_for(id: Str) -> Stars { @progress.stars_for(id) }
pub fn unveiled(act: Act) -> List<Move>? { puzzles.unveiled(@progress, act) }

// Returns false if the id names no puzzle.
pub fn open(id: Str) -> Bool {
  @puzzle = puzzles.find(id) else return false
  start_afresh()
  true
}

pub fn probe(from: Spot) {
  (Puzzle { id, secret, .. }, roll) = (@puzzle, Random.below(fleas.die_faces))
  @saved.change(progress => progress.probe(id, secret, from, roll))
}

// A show keeps the frames that it began with.
pub data Billing { puzzle: Puzzle, frames: List<Move>, award: Award }

pub fn judge() -> Billing {
  Puzzle { id, secret, .. } = @puzzle
  @draft = none

  // The frames come from what's saved, as the award does, since another tab may have moved them.
  (frames, award) = @saved.change(progress => {
    (copy progress.attempt(id, secret).notebook.frames, progress.judge(id, secret))
  })

  Billing { puzzle: @puzzle, frames, award }
}

pub fn start_over() {
  id = @puzzle.id
  @saved.change(progress => progress.start_over(id))
  start_afresh()
}

fn start_afresh() {
  forget_changes()
  @tool = :probe
  @group = 0
}

fn forget_changes() {
  @draft = none
  @history.clear()
}

pub fn choose_tool(chosen: Tool) {
  @draft = none
  @tool = chosen
}

pub fn choose_group(chosen: Int) {
  @draft = none
  @group = chosen
}

pub fn set_draft(take next: Notebook?) { @draft = next }

pub fn keep_draft() {
  finished = @draft else return
  change((edit notebook) => notebook = copy finished)
}

// Makes a change as one step that can be undone.
pub fn change(make_change: fn(edit Notebook)) {
  var next = copy @kept
  make_change(edit next)
  if next != @kept { @history.record(@kept) }
  keep(next)
}

pub fn undo_change() {
  var next = copy @kept
  @history.undo(edit next)
  keep(next)
}

pub fn redo_change() {
  var next = copy @kept
  @history.redo(edit next)
  keep(next)
}

// A change is dropped if another tab has just worked on the puzzle, since it would erase that work.
fn keep(next: Notebook) {
  @draft = none
  (Puzzle { id, secret, .. }, seen) = (@puzzle, @attempt)
  @saved.change(progress => {
    if progress.attempt(id, secret) == seen { progress.set_notebook(id, secret, next) }
  })
}
