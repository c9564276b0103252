// The controls beside the board.
import icons { Icon }
import widgets/dialog
import widgets/tabs
import ../game { Billing }
import ../hand
import ../probing
import ../rules/tools { Tool }
import ./fit_panel { FitPanel }
import ./probe_panel { ProbePanel }
import ./show { Show }
import ./sort_panel { SortPanel }
import ./stars { StarRow }

pub view Desk() {
  var billing: Billing? = none

  fn start_show() {
    hand.let_go()
    @billing = game.judge()
  }

  <section class="desk">
    <header>
      <h2>{game.title}</h2>
      <StarRow count={game.stars_for(game.puzzle_id)}/>
      <p class="facts">
        "This flea knows " <strong>"{game.move_count} secret moves"</strong>
        ". "
        if game.is_mirror { "At least one is flipped. " }
        "None goes unused for more than {game.patience} probes in a row."
      </p>
    </header>
    <div class="tools">
      <tabs.Tabs
        id="tools"
        aria-label="Tools"
        items={Tool.all}
        selected={game.tool}
        on.select={game.choose_tool(value)}
      >
        view label(tool) { {tool.label} }
      </tabs.Tabs>
      <tabs.Panel id="tools">
        match game.tool {
          :probe => <ProbePanel/>
          :sort => <SortPanel/>
          :fit => <FitPanel/>
        }
      </tabs.Panel>
    </div>
    <Toolbar/>
    <button
      class="curtain"
      class.primary={game.settled_count == game.move_count}
      on.click={start_show()}
    >
      <Icon name={icons.sparkles}/>"Start the show"
    </button>
    <p class="readiness">
      "Frames that fit their arrows: {game.settled_count} of {game.move_count}"
    </p>
    if @billing is some(billing) { <Show billing={billing} on.close={@billing = none}/> }
  </section>
}

// An Undo that has run out is only marked as disabled, so that it keeps the focus. Otherwise one
// more Space would scroll the page.
view Toolbar() {
  <div class="toolbar">
    <p>
      <span class="tally">{game.hops.size.with_noun("probe", "probes")}</span>
      <span class="par">" · par {game.par}"</span>
    </p>
    <IconButton
      label="Undo"
      icon={icons.undo_2}
      aria-disabled={not game.history.can_undo()}
      on.click={if game.history.can_undo() { game.undo_change() }}
    />
    <IconButton
      label="Redo"
      icon={icons.redo_2}
      aria-disabled={not game.history.can_redo()}
      on.click={if game.history.can_redo() { game.redo_change() }}
    />
    <IconButton label="Start over" icon={icons.eraser} on.click={await start_over()}/>
  </div>
}

view IconButton(label: Str, icon: icons.Drawing, ...button) {
  <button class="ghost icon" aria-label={label} data-tip={label} ...><Icon name={icon}/></button>
}

fn start_over() {
  hand.let_go()
  id = game.puzzle_id
  is_sure = await dialog.confirm(
    "Start this puzzle over?",
    detail: "Its arrows are wiped, and its frames go back. You keep your stars.",
    accept: "Wipe the page",
    is_destructive: true,
  )

  // Back can open another puzzle while the question is up.
  if is_sure and game.puzzle_id == id {
    probing.reset()
    game.start_over()
  }
}
