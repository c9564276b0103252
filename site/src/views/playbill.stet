// The list of acts. One that's been solved shows its picture.
import icons { Icon }
import widgets/dialog
import ../address
import ../game
import ../pictures/portraits
import ../rules/acts { Act }
import ../rules/moves { Move }
import ./easel { Easel }
import ./sideshows { Sideshows }
import ./stars { StarRow }

const thumbnail_dots = 25_000

pub view Playbill(on.close) {
  <dialog.Dialog class="playbill" aria-label="The playbill" on.close={on.close()}>
    <header>
      <h2>"The playbill"</h2>
      <button class="ghost icon" aria-label="Close" on.click={on.close()}>
        <Icon name={icons.x}/>
      </button>
    </header>
    <ActList acts={Act.all.filter(act => not act.is_in_hall)} on.choose={on.close()}/>
    <section class="hall">
      <h3>"The Hall of Mirrors"</h3>
      <ActList acts={Act.all.filter(act => act.is_in_hall)} on.choose={on.close()}/>
    </section>
    <Sideshows on.choose={on.close()}/>
  </dialog.Dialog>
}

view ActList(acts: List<Act>, on.choose) {
  <ol>
    for act in acts { <li><ActCard act={act} on.choose={on.choose()}/></li> }
  </ol>
}

view ActCard(act: Act, on.choose) {
  <a
    href={address.link_to(act.name)}
    aria-current={if act.name == game.puzzle_id { "page" }}
    on.click={on.choose()}
  >
    if game.unveiled(act) is some(list) {
      <Thumbnail list={list} label={act.picture}/>
    } else {
      <div class="easel veiled" aria-hidden="true">"?"</div>
    }
    <b>{act.title}</b>
    <small>"{act.move_count()} moves"</small>
    <StarRow count={game.stars_for(act.name)}/>
  </a>
}

view Thumbnail(list: List<Move>, label: Str) {
  live portrait = Frozen.of(portraits.single(list, thumbnail_dots))

  <Easel portrait={@portrait} hops={F64(thumbnail_dots)} label={label}/>
}
