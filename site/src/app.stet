import widgets/dialog
import widgets/tooltips
import ./views/board { Board }
import ./views/desk { Desk }

view Page() {
  <div class="theater dark">
    <header><h1>"The Flea's Secret Hops"</h1></header>
    <main>
      <Board/>
      <Desk/>
    </main>
    <dialog.ConfirmDialog/>
    <tooltips.Tooltips/>
  </div>
}
