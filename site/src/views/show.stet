// The show, in which both fleas hop fifty thousand times and the answer is judged.
import widgets/dialog
import ../address
import ../game { Billing }
import ../pace
import ../pictures/colors
import ../pictures/portraits
import ../rules/awards { Award }
import ../rules/moves { Move }
import ../rules/puzzles { Puzzle }
import ../rules/secrets { Secret }
import ./easel { Easel }
import ./stars { Star }

pub view Show(billing: Billing, on.close) {
  live pair = portraits.pair(billing.puzzle.secret, billing.frames)
  live hidden = Frozen.of(@pair.0)
  live guessed = Frozen.of(@pair.1)
  live counter = pace.counter(6.0)

  <dialog.Dialog class="show" aria-label="The show" on.close={on.close()}>
    <div class="easels">
      <figure>
        <figcaption>"The secret flea"</figcaption>
        <Easel portrait={@hidden} hops={@counter.hops} label="The hidden fractal"/>
      </figure>
      <figure>
        <figcaption>"Your flea"</figcaption>
        <Easel portrait={@guessed} hops={@counter.hops} label="Your fractal"/>
      </figure>
    </div>
    <p class="hop-count">"{@counter.hops.to_int_clamped().with_commas()} hops each"</p>
    <div class="verdict" role="status">
      if @counter.is_done and billing.award.is_solved {
        <Applause puzzle={billing.puzzle} award={billing.award}/>
      } else if @counter.is_done {
        <Marks secret={billing.puzzle.secret} frames={billing.frames}/>
      }
    </div>
    <footer>
      if not @counter.is_done {
        <button on.click={@counter.skip()}>"Skip to the end"</button>
      }
      <button on.click={on.close()}>"Back to the page"</button>
      if @counter.is_done and billing.award.is_solved and game.next_act is some(act) {
        <a class="button primary" href={address.link_to(act.name)}>"Next: {act.title}"</a>
      }
    </footer>
  </dialog.Dialog>
}

view Applause(puzzle: Puzzle, award: Award) {
  <h2>"Bravo! It's {puzzle.picture}."</h2>
  <ul class="marks">
    <Honor is_earned={award.is_solved}>"Every move found"</Honor>
    <Honor is_earned={award.is_first_show}>"Right at the first show"</Honor>
    <Honor is_earned={award.is_within_par}>"{game.par} probes or fewer"</Honor>
  </ul>
}

view Honor(is_earned: Bool, children: view()) {
  <li class="honor" class.earned={is_earned}>
    <Star is_lit={is_earned}/>
    if not is_earned { <span class="sr-only">"Missed: "</span> }
    children()
  </li>
}

view Marks(secret: Secret, frames: List<Move>) {
  <h2>"You've found {secret.count_found(frames)} of the {secret.moves.size} moves."</h2>
  <ul class="marks">
    for group in 0..frames.size {
      hue = colors.hue(group)
      <li style.--glow={hue.glow}>
        <b>{hue.letter}</b>
        if secret.finders(frames).has(group) { " ✓ found" } else { " not yet" }
      </li>
    }
  </ul>
  <p>
    "The pale parts come from moves that you haven't found. "
    if secret.is_mirror() {
      "A frame's turn and flip have to match too."
    } else {
      "A frame's turn has to match too."
    }
  </p>
}
