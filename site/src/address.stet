// The address names the open puzzle, so links, reloads and Back all work.
import router
import widgets/toasts
import ./game
import ./probing
import ./rules/puzzles

live wanted = router.query("puzzle")

pub fn link_to(id: Str) -> Href { "?puzzle={id}" }

task follow {
  restart on @wanted

  if puzzles.find(@wanted else "") is some(puzzle) {
    probing.reset()
    game.open(puzzle)
    return
  }

  if @wanted is not none {
    toasts.show("That link doesn't hold a puzzle.", kind: :warning)
  }

  router.replace(link_to((puzzles.next_act(game.progress) else :debut).name))
}
