// A button for each group, which chooses the one to work on.
import ../game
import ../pictures/colors
import ../rules/notebooks

pub view Groups() {
  <div class="groups" role="group" aria-label="Groups">
    for group in 0..game.move_count {
      hue = colors.hue(group)
      <button
        class="plain"
        aria-pressed={group == game.group}
        style.--ink={hue.ink}
        style.--glow={hue.glow}
        on.click={game.choose_group(group)}
      >
        <span class="sr-only">"Group "</span>
        <b>{hue.letter}</b>
        " " <small>{summary(group)}</small>
      </button>
    }
  </div>
}

fn summary(group: Int) -> Text {
  count = notebooks.in_group(game.arrows, group).size
  if game.standings[group] == :settled {
    "✓ {count} fit"
  } else {
    count.with_noun("arrow", "arrows")
  }
}
