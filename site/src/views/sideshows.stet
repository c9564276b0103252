// The puzzles that aren't on the playbill: made-up ones, and one that the player sets.
import browser
import icons { Icon }
import router
import widgets/toasts
import ../address
import ../game
import ../rules/codes
import ../rules/wilds

pub view Sideshows(on.choose) {
  fn catch_flea(is_mirror: Bool = false) {
    secret = wilds.invent(Random.below(1 << 40), is_mirror: is_mirror)
    router.push(address.link_to(codes.write(secret)))
    on.choose()
  }

  <div class="sideshows">
    <section>
      <p>"A wild flea has moves that are made up on the spot."</p>
      <button on.click={catch_flea()}><Icon name={icons.dices}/>"Catch a wild flea"</button>
    </section>
    <section>
      <p>"A mirror flea is wild too, and flips the page."</p>
      <button on.click={catch_flea(is_mirror: true)}>
        <Icon name={icons.move_horizontal}/>"Catch a mirror flea"
      </button>
    </section>
    <section>
      if game.notebook.dare() is some(secret) {
        <p>"Dare a friend with a flea whose secret moves are your frames."</p>
        <button on.click={await copy_link(codes.write(secret))}>
          <Icon name={icons.link}/>"Copy a dare"
        </button>
      } else if game.notebook.is_unmoved() {
        <p>"To dare a friend with your frames, move a frame first."</p>
      } else {
        <p>
          "To dare a friend with your frames, keep them all on the page, "
          "and make sure that no two can make the same hop."
        </p>
      }
    </section>
  </div>
}

fn copy_link(code: Text) {
  link = "{window.location.origin}{window.location.pathname}?puzzle={code}"
  if await Clipboard.write(link) {
    toasts.show("The link is copied.", kind: :success)
  } else {
    toasts.show("This browser wouldn't copy the link, which is {link}", kind: :error, duration: 0s)
  }
}
