// Saved work for a test to start from, whether it tests the rules or the page.
import json
import ./acts { Act }
import ./attempts { Attempt, Progress }
import ./moves { Move, Spot }
import ./notebooks { Notebook }
import ./probes { Probe }
import ./puzzles
import ./secrets { Secret }

pub data Work {
  id: Text,
  frames: List<Move> = [],  // These go to A, B and so on. The rest stay where they start.
  probes: List<Probe> = [],  // These aren't steered, so a roll picks its move unless one's due.
  groups: List<(Int, Int)> = [],  // Each is an arrow and its group, both counted from 0.
  is_shown: Bool = false,  // Whether a show came after all that.
}

// An act with the right frames, and some probes from the middle of the page.
pub fn answered(act: Act, probe_count: Size = 0, is_shown: Bool = false) -> Work {
  probes = List.filled_by(probe_count, roll => Probe { from: Spot {}, roll })
  Work { id: act.name, frames: act.secret().moves, probes, is_shown }
}

// The right frames, and ten arrows of each move from spots in a line. One of each move's is loose,
// so a single change can bring another report, a longer count, or the Collect button.
pub fn nearly_solved(act: Act) -> Work {
  count = act.move_count()
  Work {
    ..answered(act),
    probes: List.filled_by(10 * count, at => {
      Probe { from: Spot { x: 10 * (at / count) }, roll: at % count }
    }),
    groups: List.filled_by(9 * count, at => (count + at, at % count)),
  }
}

fn Work.secret(self) -> Secret {
  puzzles.find(@id)?.secret else panic("the id names a puzzle")
}

pub fn Work.attempt(self) -> Attempt {
  var notebook = Notebook(@secret().moves.size)
  for group, frame in @frames { notebook.place(group, frame) }
  for (arrow, group) in @groups { notebook.sort(arrow, group) }
  Attempt { notebook, probes: @probes }
}

pub fn progress_of(works: [Work]) -> Progress {
  var progress = Progress.from_parts(Map.of(works, work => (work.id, work.attempt())), Map())
  for work in works {
    if work.is_shown { _ = progress.judge(work.id, work.secret()) }
  }

  progress
}

pub fn save_of(works: [Work]) -> Text { json.encode(progress_of(works)) }

// The Looking Glass's moves, which are turned by -150° and 150°.
pub const left_move = Move { x: -9, y: 3, radius: 14, turn: 42, is_flipped: true }
pub const right_move = Move { x: 9, y: 3, radius: 14, turn: 30, is_flipped: true }
