import ../game
import ../pictures/colors
import ../rules/notebooks { Arrow }
import ../sorting
import ./groups { Groups }
import ./wording

pub view SortPanel() {
  <p>
    <strong>"Choose a group, then click the arrows that one move made."</strong>
    " You can also sweep across their numbers."
  </p>
  <Groups/>
  if game.arrows.is_empty() {
    <p class="report">"There's nothing to sort until you probe."</p>
  }
  <div class="arrows" role="group" aria-label="Arrows">
    for arrow in game.arrows { <ArrowButton arrow={arrow}/> }
  </div>
  <p class="tip">
    "Every move shrinks, so two of its arrows always end closer together than they start. "
    "Two arrows from one spot can't share a move."
    if game.is_mirror {
      " If three of a move's arrows start clockwise and land counterclockwise, it's flipped."
    }
  </p>
}

view ArrowButton(arrow: Arrow) {
  letter = arrow.group.map(group => colors.hue(group).letter) else ""

  <button
    class="plain"
    aria-label="Arrow {arrow.index + 1}{if letter.is_empty() { "" } else { ", in group {letter}" }}"
    data-tip={wording.hop(arrow.hop)}
    style.--ink={colors.ink_of(arrow.group)}
    on.click={sorting.toggle(arrow)}
    on.pointerenter={sorting.highlight(arrow.index)}
    on.pointerleave={sorting.highlight(none)}
    on.focus={sorting.highlight(arrow.index)}
    on.blur={sorting.highlight(none)}
  >
    "{arrow.index + 1}" <small>{letter}</small>
  </button>
}
