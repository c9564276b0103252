import icons { Icon }
import widgets/dialog
import widgets/toasts
import widgets/tooltips
import ./game
import ./keys
import ./views/board { Board }
import ./views/desk { Desk }
import ./views/playbill { Playbill }

view Page() {
  var shows_playbill = false

  <div class="theater dark" on.keydown={keys.press_anywhere(event)}>
    <title>"{game.puzzle.title} · The Flea's Secret Hops"</title>
    <header>
      <h1>"The Flea's Secret Hops"</h1>
      <button class="ghost" on.click={@shows_playbill = true}>
        <Icon name={icons.tickets}/>"Acts"
      </button>
    </header>
    <main>
      <Board/>
      <Desk key={game.puzzle.id}/>
    </main>
    if @shows_playbill { <Playbill on.close={@shows_playbill = false}/> }
    <dialog.ConfirmDialog/>
    <toasts.ToastList/>
    <tooltips.Tooltips/>
  </div>
}
