import icons { Icon }
import ../rules/awards { Stars }

pub view StarRow(count: Stars) {
  <span class="stars" role="img" aria-label="{count} of 3 stars">
    for position in 0..3 { <Star is_lit={position < count}/> }
  </span>
}

pub view Star(is_lit: Bool) {
  <Icon name={icons.star} class="star" class.lit={is_lit}/>
}
