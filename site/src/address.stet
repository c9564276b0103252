// The address names the open puzzle, so links, reloads and Back all work.
import router
import widgets/toasts
import ./game
import ./hand
import ./probing

live wanted = router.query("puzzle")

pub fn link_to(id: Str) -> Href { "?puzzle={id}" }

task follow {
  restart on @wanted

  if game.open(@wanted else "") {
    hand.let_go()
    probing.reset()

    // The router has scrolled to the top, but a dialog puts the scroll back as it closes.
    await next_draw()
    if router.arrival == :pushed { Window.scroll("html", 0, 0) }
    return
  }

  if @wanted is not none {
    toasts.show("That link doesn't hold a puzzle.", kind: :warning)
  }

  router.replace(link_to((game.next_act else :debut).name))
}
