// The list of acts. One that's been solved shows its picture.
import icons { Icon }
import widgets/dialog
import ../address
import ../game
import ../pictures/portraits
import ../rules/acts { Act }
import ./easel { Easel }
import ./sideshows { Sideshows }
import ./stars { StarRow }

const thumbnail_dots = 25_000

pub view Playbill(on.close) {
  <dialog.Dialog class="playbill" aria-label="The playbill" on.close={on.close()}>
    <header>
      <h2>"The playbill"</h2>
      <button class="ghost icon" aria-label="Close" on.click={on.close()}>
        <Icon name={icons.x}/>
      </button>
    </header>
    <ol>
      for act in Act.all { <li><ActCard act={act} on.choose={on.close()}/></li> }
    </ol>
    <Sideshows on.choose={on.close()}/>
  </dialog.Dialog>
}

view ActCard(act: Act, on.choose) {
  live stars = game.progress.stars_for(act.name)

  <a
    href={address.link_to(act.name)}
    aria-current={if act.name == game.puzzle.id { "page" }}
    on.click={on.choose()}
  >
    if @stars > 0 {
      <Thumbnail act={act}/>
    } else {
      <div class="easel veiled" aria-hidden="true">"?"</div>
    }
    <b>{act.title}</b>
    <small>"{act.secret().moves.size} moves"</small>
    <StarRow count={@stars}/>
  </a>
}

view Thumbnail(act: Act) {
  live portrait = Frozen.of(portraits.single(act.secret().moves, thumbnail_dots))

  <Easel portrait={@portrait} hops={F64(thumbnail_dots)} label={act.picture}/>
}
