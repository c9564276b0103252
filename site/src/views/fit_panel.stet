import icons { Icon }
import ../fitting
import ../game
import ../pictures/colors
import ../rules/grips { Dial }
import ../rules/moves { Move }
import ../rules/notebooks { Fit, Standing }
import ../rules/turns
import ./groups { Groups }
import ./wording

pub view FitPanel() {
  <p>
    <strong>"Drag a white ring onto its number, and then another."</strong>
    " A ring shows where the frame would land that hop. You can also drag the frame, or its star."
  </p>
  <Groups/>
  <div class="dials">
    for dial in Dial.all { <Stepper dial={dial}/> }
    if game.is_mirror { <Flipper/> }
  </div>
  <div class="findings">
    <p class="report" role="status">{report(game.group, fitting.standing, fitting.fit)}</p>
    if not fitting.fit.strays.is_empty() {
      <button on.click={fitting.collect_strays()}>
        "Collect {fitting.fit.strays.size.with_noun("loose arrow", "loose arrows")} that it fits"
      </button>
    }
  </div>
  if game.is_mirror {
    <p class="tip">
      "If two rings fit and one from a third spot won't, flip the frame and drag two again."
    </p>
  }
}

view Stepper(dial: Dial) {
  <div class="dial" role="group" aria-label={dial.label}>
    <span>{dial.label}</span>
    <Nudge dial={dial} steps={-1}/>
    <output>{reading(fitting.frame, dial)}</output>
    <Nudge dial={dial} steps={1}/>
  </div>
}

view Nudge(dial: Dial, steps: i8) {
  <button
    class="ghost icon small"
    aria-label={if steps < 0 { dial.less } else { dial.more }}
    aria-disabled={grips.nudged(fitting.frame, dial, steps) is none}
    on.click={fitting.nudge(dial, steps)}
  >
    <Icon name={if steps < 0 { icons.minus } else { icons.plus }}/>
  </button>
}

view Flipper() {
  <div class="flipper">
    <button class="small" aria-pressed={fitting.frame.is_flipped} on.click={fitting.flip()}>
      <Icon name={icons.move_horizontal}/>"Flip"
    </button>
    <span>
      if fitting.frame.is_flipped { "Its left and right are swapped." } else { "It isn't flipped." }
    </span>
  </div>
}

fn reading(frame: Move, dial: Dial) -> Text {
  match dial {
    :across => wording.steps(F64(frame.x))
    :up => wording.steps(F64(frame.y))
    :size => "{frame.radius}/{moves.page_steps}"
    :turn => "{wording.steps(F64(turns.degrees(frame.turn)))}°"
  }
}

// Each of these has to fit the fixed height of `.findings`, in style.css.
fn report(group: Int, standing: Standing, fit: Fit) -> Text {
  frame = "Frame {colors.hue(group).letter}"
  match standing {
    :no_arrows => "{frame} has no rings yet. Sort some arrows into its group."
    :misses => {
      // A miss that's too small to see still isn't a fit, so it's never shown as 0.
      gap = wording.steps(max(fit.widest_gap, 0.1))
      "{frame} fits {fit.fitted_count} of {fit.arrow_count.with_noun("arrow", "arrows")}. "
        + "Its worst ring is {gap} {if gap == "1" { "step" } else { "steps" }} out."
    }
    :one_arrow => "{frame} fits its one arrow. It takes two to settle the size and the turn."
    :in_line => "{frame} fits its {fit.arrow_count} arrows, but its mirror image might too. "
      + "Try a spot off their line."
    :twin(first) =>
      "{frame} is the same as frame {colors.hue(first).letter}. " + "No two secret moves are alike."
    :settled => "{frame} fits its {fit.arrow_count} arrows exactly."
  }
}
