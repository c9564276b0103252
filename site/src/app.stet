import ./game
import ./probing
import ./rules/fleas
import ./views/board { Board }

view Page() {
  <div class="theater dark">
    <header><h1>"The Flea's Secret Hops"</h1></header>
    <main>
      <Board/>
      <section class="desk">
        <h2>{game.act.title}</h2>
        <p class="facts">
          "This flea knows " <strong>"{game.move_count} secret moves"</strong>
          ". None goes unused for more than {fleas.patience(game.flea.secret)} probes in a row."
        </p>
        <p class="tally">{game.flea.hops.size.with_noun("probe", "probes")}</p>
        <button on.click={probing.hop()}>"Hop from the same spot"</button>
      </section>
    </main>
  </div>
}
