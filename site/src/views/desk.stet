// The controls beside the board.
import icons { Icon }
import widgets/tabs
import ../game
import ../hand
import ../rules/fleas
import ../rules/tools { Tool }
import ./fit_panel { FitPanel }
import ./probe_panel { ProbePanel }
import ./show { Billing, Show }
import ./sort_panel { SortPanel }

pub view Desk() {
  var billing: Billing? = none

  fn start_show() {
    hand.let_go()
    @billing = Billing {
      secret: game.flea.secret,
      frames: game.notebook.frames,
      picture: game.act.picture,
    }
  }

  <section class="desk">
    <hgroup>
      <h2>{game.act.title}</h2>
      <p class="facts">
        "This flea knows " <strong>"{game.move_count} secret moves"</strong>
        ". None goes unused for more than {fleas.patience(game.flea.secret)} probes in a row."
      </p>
    </hgroup>
    <div class="tools">
      <tabs.Tabs
        id="tools"
        aria-label="Tools"
        items={Tool.all}
        selected={game.tool}
        on.select={game.choose_tool(value)}
      >
        view label(tool) { {tool.label} }
      </tabs.Tabs>
      <tabs.Panel id="tools">
        match game.tool {
          :probe => <ProbePanel/>
          :sort => <SortPanel/>
          :fit => <FitPanel/>
        }
      </tabs.Panel>
    </div>
    <div class="row">
      <p class="tally">{game.flea.hops.size.with_noun("probe", "probes")}</p>
      <button
        class="ghost small end"
        disabled={not game.history.can_undo()}
        on.click={game.undo_change()}
      >
        <Icon name={icons.undo_2}/>"Undo"
      </button>
      <button
        class="ghost small"
        disabled={not game.history.can_redo()}
        on.click={game.redo_change()}
      >
        <Icon name={icons.redo_2}/>"Redo"
      </button>
    </div>
    <button class="primary curtain" on.click={start_show()}>
      <Icon name={icons.sparkles}/>"Start the show"
    </button>
    if @billing is some(billing) { <Show billing={billing} on.close={@billing = none}/> }
  </section>
}
