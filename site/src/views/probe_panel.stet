import ../game
import ../probing
import ../rules/points
import ./wording

pub view ProbePanel() {
  <p>
    <strong>"Click the page to set the flea down."</strong>
    " It hops once, and won't say which move it used."
  </p>
  <button on.click={probing.hop()}>"Hop from {wording.place(points.of_spot(probing.spot))}"</button>
  <p class="report" role="status">{latest_report()}</p>
  <p class="tip">
    "Try one spot {game.move_count} times in a row, to see all the places it can lead. "
    "Then try a spot nearby. The same move will land nearby too."
  </p>
  if game.is_mirror {
    <p class="tip">
      "A flipped move swaps the page's left and right first. From two spots it can pass for its mirror image, "
      "so probe a third spot that's off their line."
    </p>
  }
}

fn latest_report() -> Text {
  latest = game.hops.last() else return "The flea is waiting."
  arrow = game.arrows.first_where(arrow => arrow.hop == latest) else panic("every hop has an arrow")
  again = if game.hops.count(hop => hop == latest) > 1 { " again" } else { "" }
  "Arrow {arrow.index + 1}{again}: {wording.hop(latest)}"
}
