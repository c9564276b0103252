// The poster that explains the game, with a flea drawing an example.
import widgets/dialog
import widgets/shortcuts
import ../keys
import ../pace
import ../pictures/colors
import ../pictures/portraits { Portrait }
import ../rules/fractals { Crop }
import ../rules/grips
import ../rules/moves { Move }
import ./easel { Easel }

// This fir tree isn't one of the acts, so it gives nothing away.
const example: List<Move> = [
  Move { x: 0, y: 6, radius: 17, turn: 71 },
  Move { x: -6, y: -10, radius: 10, turn: 16 },
  Move { x: 6, y: -10, radius: 10, turn: 56 },
]

pub view Welcome(on.close) {
  <dialog.Dialog class="welcome" aria-label="How to play" on.close={on.close()}>
    <Example/>
    <div class="pitch">
      <h2>"Roll up! See the flea that draws!"</h2>
      <p>
        "It knows a few secret moves. Each one shrinks and turns the whole page toward some point, and carries the flea along. "
        "Can you work them out from single hops?"
      </p>
      <ol>
        <li><strong>"Probe."</strong> " Set the flea down anywhere, and see where it lands."</li>
        <li><strong>"Sort"</strong> " the arrows into groups, one for each move."</li>
        <li>
          <strong>"Fit"</strong>
          " a frame to each group. Frames snap to whole steps, and turn by 5°."
        </li>
        <li>
          <strong>"Start the show."</strong>
          " Your flea hops beside the secret one. Do they draw alike?"
        </li>
      </ol>
      <p>
        <strong>"In a mirror puzzle,"</strong>
        " at least one move is flipped: it swaps the page's left and right first. "
        "From two spots, a move and its mirror image look alike, so probe a third spot off their line. "
        "A flipped frame has a dashed rim."
      </p>
      <p>
        "Solving an act earns a star. So does getting it at the first show, and keeping your probes to par."
      </p>
      <button class="primary curtain" autofocus on.click={on.close()}>"Step inside"</button>
      <Keys/>
    </div>
  </dialog.Dialog>
}

view Example() {
  live counter = pace.counter(3.5)
  live portrait = Frozen.of(Portrait {
    ..portraits.single(example, fractals.hop_count),
    crop: Crop { reach: 25.0 },
  })

  <figure>
    <div class="example">
      <Easel
        portrait={@portrait}
        hops={@counter.hops}
        label="A fir tree, made of three smaller fir trees"
      />
      <svg viewBox="-25 -25 50 50" aria-hidden="true">
        <circle class="page" r={moves.page_steps}/>
        for group, frame in example key group {
          star = grips.star_of(frame)
          <circle cx={frame.x} cy={-frame.y} r={frame.radius} stroke={colors.hue(group).glow}/>
          <text x={star.x} y={-star.y} fill={colors.hue(group).glow}>"★"</text>
        }
      </svg>
    </div>
    <figcaption>"Three moves, each shown by its frame, and 50,000 random hops."</figcaption>
  </figure>
}

view Keys() {
  <details>
    <summary>"Keys"</summary>
    <p>
      "A to G choose a group. On the board, the arrow keys move the flea or the frame, and Space hops. "
      "With Shift, the arrow keys move the flea a tenth of a step."
    </p>
    <shortcuts.Sheet commands={keys.anywhere}/>
  </details>
}
