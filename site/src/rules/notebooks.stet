// The player's theory: which group each arrow is in, and a frame for each group.
import json { Json }
import math { pi, tau }
import ./grips
import ./moves { Hop, Move, Spot }
import ./points
import ./secrets { Secret }

// A hop as the player sees it. A probe that repeats an earlier hop exactly adds no arrow.
pub data Arrow { key index: Int, hop: Hop, group: Int? }

pub type Notebook {
  pub readonly frames: List<Move>,
  groups: Map<Int, Int>,  // The group of each arrow that's been sorted, so none can be in two.
}
  claim every _, group in @groups { 0 <= group < @frames.size }

pub Notebook is Json

// The frames start small, in a circle near the page's edge.
pub fn Notebook.new(count: Size) -> Notebook {
  claim result.frames.size == count
  claim every arrow: Int { result.group_of(arrow) is none }

  frames = List.filled_by(count, group => {
    at = points.polar(18.0, 0.7 * pi - tau * F64(group) / F64(count))
    grips.centered(Move { x: 0, y: 0, radius: 5, turn: 0 }, at)
  })

  Notebook { frames, groups: Map() }
}

// The puzzle whose secret moves are these frames, if it's worth setting a friend.
pub fn Notebook.dare(self) -> Secret? {
  // The friend's frames, as their puzzle opens, are never its answer.
  claim if result is some(secret) {
    secret.moves == @frames and not secret.is_answered_by(Notebook(secret.moves.size).frames)
  }

  // Any other fair frames will do.
  spec start = Notebook(@frames.size).frames
  claim (result is none) == (Secret.of(@frames) is none or is_permutation(start, @frames))

  if @is_unmoved() { none } else { Secret.of(@frames) }
}

// Whether the frames are the starting frames, in any order. Those always make a fair secret.
pub fn Notebook.is_unmoved(self) -> Bool {
  Secret.of(@frames) is some(secret) and secret.is_answered_by(Notebook(@frames.size).frames)
}

// Work needs a frame for each of its puzzle's moves, and only a mirror puzzle's can be flipped.
pub fn Notebook.suits(self, secret: Secret) -> Bool {
  @frames.size == secret.moves.size
    and (secret.is_mirror() or not @frames.any(frame => frame.is_flipped))
}

pub fn Notebook.group_of(self, arrow: Int) -> Int? { @groups.get(arrow) }

pub fn Notebook.arrows(self, hops: [Hop]) -> List<Arrow> {
  // Each hop has exactly one arrow, and there are no others.
  claim every hop in hops { result.count(arrow => arrow.hop == hop) == 1 }
  claim every at, arrow in result {
    hops.has(arrow.hop) and arrow.index == at and arrow.group == @group_of(at)
  }

  different = without_repeats(hops)
  List.filled_by(different.size, index => Arrow {
    index,
    hop: different[index],
    group: @group_of(index),
  })
}

fn without_repeats(hops: [Hop]) -> List<Hop> {
  claim every hop in hops { result.count_of(hop) == 1 }
  claim every hop in result { hops.has(hop) }
  claim result == firsts(hops)

  var different = List<Hop>()
  for hop in hops {
    if not different.has(hop) { different.push(hop) }
  }

  different
}

// Each hop, in the order that they were first made.
spec fn firsts(hops: [Hop]) -> [Hop] {
  latest = hops.last() else return []
  earlier = firsts(hops[..hops.size - 1])
  if earlier.has(latest) { earlier } else { earlier + [latest] }
}

// Groups are kept by the arrows' numbers, so a new hop mustn't renumber any.
pub proof fn arrows_keep_their_numbers(notebook: Notebook, hops: [Hop], count: Int) {
  require 0 <= count <= hops.size
  claim notebook.arrows(hops[..count]).is_prefix_of(notebook.arrows(hops))

  prove every n in count..=hops.size { firsts(hops[..count]).is_prefix_of(firsts(hops[..n])) }
}

// Moves an arrow into a group, or with none, out of all of them.
pub fn Notebook.sort(edit self, arrow: Int, group: Int?) {
  require if group is some(chosen) { 0 <= chosen < @frames.size } else { true }
  claim @group_of(arrow) == group and @frames == old @frames
  claim every other: Int { other == arrow or @group_of(other) == old @group_of(other) }

  match group {
    some(chosen) => @groups[arrow] = chosen
    none => _ = @groups.swap_remove(arrow)
  }
}

pub fn Notebook.place(edit self, group: Int, frame: Move) {
  require 0 <= group < @frames.size
  claim @frames == (old @frames).with_item_at(group, frame)
  claim every arrow: Int { @group_of(arrow) == old @group_of(arrow) }

  @frames[group] = frame
}

pub fn in_group(arrows: [Arrow], group: Int?) -> List<Arrow> {
  arrows.filter(arrow => arrow.group == group)
}

// How a group's frame is doing. It's worked out from the arrows alone, and never from the secret.
pub data Fit {
  arrow_count: Int,
  fitted_count: Int,
  widest_gap: F64,
  is_in_line: Bool,     // Whether the group's arrows all start on one straight line.
  strays: List<Arrow>,  // Arrows in no group, which the frame fits too.
}

pub fn fit_of(arrows: [Arrow], group: Int, frame: Move) -> Fit {
  claim result.arrow_count == arrows.count(arrow => arrow.group == group)
  claim result.fitted_count
    == arrows.count(arrow => arrow.group == group and frame.land(arrow.hop.from) == arrow.hop.to)
  claim every arrow: Arrow {
    result.strays.has(arrow)
      == (arrows.has(arrow) and arrow.group is none and frame.land(arrow.hop.from) == arrow.hop.to)
  }

  own = in_group(arrows, group)
  Fit {
    arrow_count: own.size,
    fitted_count: own.count(arrow => frame.explains(arrow.hop)),
    widest_gap: own.map(arrow => grips.gap(frame, arrow.hop)).max() else 0.0,
    is_in_line: start_in_line(own),
    strays: in_group(arrows, none).filter(arrow => frame.explains(arrow.hop)),
  }
}

fn start_in_line(arrows: [Arrow]) -> Bool {
  claim result == every a in arrows {
    every b in arrows {
      every c in arrows { moves.are_in_line(a.hop.from, b.hop.from, c.hop.from) }
    }
  }

  first = arrows.first() else return true
  second = arrows.first_where(arrow => arrow.hop.from != first.hop.from) else return true
  (p, q) = (first.hop.from, second.hop.from)
  if not arrows.all(arrow => moves.are_in_line(p, q, arrow.hop.from)) { return false }
  prove every a in arrows {
    every b in arrows {
      every c in arrows { moves.are_in_line(a.hop.from, b.hop.from, c.hop.from) }
    }
  } by {
    moves.one_line_holds_all(p, q, a.hop.from, b.hop.from, c.hop.from)
  }

  true
}

// Whether a frame is settled, which gives it a ✓ and has the desk count it, or else why it isn't.
pub type Standing =
  | no_arrows
  | misses            // There's an arrow in its group that it doesn't fit.
  | one_arrow         // Many frames can fit just one.
  | in_line           // In a mirror puzzle, its mirror image could fit these arrows too.
  | twin(first: Int)  // This earlier group's frame is the same, and has the ✓.
  | settled

// The standing of a frame that has no twin.
fn Fit.standing_alone(self, is_mirror: Bool) -> Standing {
  if @arrow_count == 0 { return :no_arrows }
  if @fitted_count != @arrow_count { return :misses }
  if @arrow_count == 1 { return :one_arrow }
  if is_mirror and @is_in_line { :in_line } else { :settled }
}

// The rule for a ✓, twins aside, as the claims put it.
spec fn Fit.would_settle(self, is_mirror: Bool) -> Bool {
  @arrow_count >= 2 and @fitted_count == @arrow_count and not (is_mirror and @is_in_line)
}

// Each group's standing.
pub fn Notebook.standings(self, arrows: [Arrow], is_mirror: Bool) -> List<Standing> {
  claim result.size == @frames.size

  // A frame is settled or a twin exactly when it meets the rule.
  claim every group, standing in result {
    (standing is :settled | :twin(_))
      == fit_of(arrows, group, @frames[group]).would_settle(is_mirror)
  }

  // A twin names an earlier frame that's the same, and that's settled.
  claim every group, standing in result {
    if standing is :twin(first) {
      0 <= first < group and @frames[first] == @frames[group] and result[first] == :settled
    }
  }

  // The same frame is never counted twice.
  claim every later in 0..result.size {
    every earlier in 0..later {
      result[earlier] != :settled or result[later] != :settled or @frames[earlier] != @frames[later]
    }
  }

  var found = List<Standing>()
  for group, frame in @frames {
    var standing = fit_of(arrows, group, frame).standing_alone(is_mirror)
    for earlier in 0..group {
      if standing == :settled and found[earlier] == :settled and @frames[earlier] == frame {
        standing = :twin(earlier)
      }
    }

    found.push(standing)
  }

  found
}

// No other frame can take the ✓ from one whose group has all the arrows that it fits.
pub proof fn right_sorting_counts(
  notebook: Notebook,
  arrows: [Arrow],
  group: Int,
  is_mirror: Bool,
) {
  require 0 <= group < notebook.frames.size

  spec frame = notebook.frames[group]

  require every arrow in arrows { (arrow.group == group) == frame.explains(arrow.hop) }
  require fit_of(arrows, group, frame).would_settle(is_mirror)

  claim notebook.standings(arrows, is_mirror)[group] == :settled
}

// In a mirror puzzle, a settled frame fits its arrows, and no other frame does, flipped or not.
pub proof fn no_other_frame_fits(arrows: [Arrow], group: Int, frame: Move, other: Move) {
  require fit_of(arrows, group, frame).would_settle(true)
  claim (other == frame) == every arrow in arrows {
    arrow.group != group or other.land(arrow.hop.from) == arrow.hop.to
  }

  spec own = in_group(arrows, group)
  if every arrow in arrows { arrow.group != group or other.explains(arrow.hop) } {
    spread_arrows_fix_a_frame(own, frame, other)
  }
}

proof fn spread_arrows_fix_a_frame(arrows: [Arrow], frame: Move, other: Move) {
  require every arrow in arrows { frame.explains(arrow.hop) and other.explains(arrow.hop) }
  claim other == frame or start_in_line(arrows)

  prove every a in arrows {
    every b in arrows {
      every c in arrows {
        other == frame or moves.are_in_line(a.hop.from, b.hop.from, c.hop.from)
      }
    }
  } by {
    if not moves.are_in_line(a.hop.from, b.hop.from, c.hop.from) {
      moves.three_hops_fix_a_move(frame, other, a.hop.from, b.hop.from, c.hop.from)
    }
  }
}

// A frame would settle once it fits its whole group, and that has arrows from three such spots.
pub proof fn three_spots_settle(
  arrows: [Arrow],
  group: Int,
  frame: Move,
  a: Spot,
  b: Spot,
  c: Spot,
) {
  require not moves.are_in_line(a, b, c)
  require every arrow in arrows { arrow.group != group or frame.explains(arrow.hop) }
  require any arrow in arrows { arrow.group == group and arrow.hop.from == a }
  require any arrow in arrows { arrow.group == group and arrow.hop.from == b }
  require any arrow in arrows { arrow.group == group and arrow.hop.from == c }
  claim fit_of(arrows, group, frame).would_settle(true)

  spec own = in_group(arrows, group)

  // All three spots are in the group, so its arrows can't start in line.
  prove [a, b, c].all(spot => own.any(arrow => arrow.hop.from == spot))
  prove not start_in_line(own)
}
