import icons { Icon }
import widgets/dialog
import widgets/toasts
import widgets/tooltips
import ./echoes
import ./game
import ./keys
import ./rules/attempts
import ./saving
import ./views/board { Board }
import ./views/desk { Desk }
import ./views/playbill { Playbill }
import ./views/welcome { Welcome }

// Work is only wiped once the player has agreed to it.
claim before attempts.Progress.start_over(_, _) { dialog.confirm returned true }

view Page() {
  var shows_playbill = false
  var shows_welcome = not saving.is_welcomed

  fn close_welcome() {
    @shows_welcome = false
    saving.note_welcome()
  }

  <div
    class="theater dark"
    on.mount={echoes.watch_dialogs()}
    on.keydown={keys.press_anywhere(event)}
  >
    <title>"{game.title} · The Flea's Secret Hops"</title>
    <header>
      <h1>"The Flea's Secret Hops"</h1>
      <button class="ghost" on.click={@shows_playbill = true}>
        <Icon name={icons.tickets}/>"Acts"
      </button>
      <button class="ghost" on.click={@shows_welcome = true}>
        <Icon name={icons.circle_question_mark}/>"Help"
      </button>
    </header>
    <main>
      <Board/>
      <Desk key={game.puzzle_id}/>
    </main>
    if @shows_playbill { <Playbill on.close={@shows_playbill = false}/> }
    if @shows_welcome { <Welcome on.close={close_welcome()}/> }
    <dialog.ConfirmDialog/>
    <toasts.ToastList/>
    <tooltips.Tooltips/>
  </div>
}
