// How a show is judged, and the stars that it earns.
import json { Json }
import ./moves { Move }
import ./pars { par }
import ./secrets { Secret }

pub type Stars = Int where 0 <= it <= 3

// What a show earns. A wrong answer earns nothing.
pub data Award { is_solved: Bool = false, is_first_show: Bool = false, is_within_par: Bool = false }
pub Award is Json

pub type Win = Award where it.is_solved

pub fn Award.stars(self) -> Stars {
  claim result == Int(@is_solved) + Int(@is_first_show) + Int(@is_within_par)

  [@is_solved, @is_first_show, @is_within_par].count(it => it)
}

// What these frames earn in a try that hasn't been won yet. `Progress.judge` has the claims, since
// it's the one that knows of an earlier win.
pub fn judge(secret: Secret, frames: [Move], probe_count: Int, has_missed: Bool) -> Award {
  if not secret.is_answered_by(frames) { return Award {} }
  Award {
    is_solved: true,
    is_first_show: not has_missed,
    is_within_par: probe_count <= par(secret),
  }
}
