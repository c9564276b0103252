// A puzzle, and the id that names it in an address and in what's saved.
import ./acts { Act }
import ./secrets { Secret }

pub data Puzzle { id: Text, title: Text, picture: Text, secret: Secret }

pub fn of_act(act: Act) -> Puzzle {
  Puzzle { id: act.name, title: act.title, picture: act.picture, secret: act.secret() }
}
