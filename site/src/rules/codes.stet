// A secret written as letters, so that it fits in a link and can't be read at a glance.
import ./moves { Move, Offset, Radius, largest_radius, page_steps }
import ./secrets { Secret }
import ./turns { turns_per_circle }

const letters_per_move = 5
const offset_count = 2 * page_steps + 1
const radius_count = largest_radius + 1

pub fn write(secret: Secret) -> Text {
  var code = ""
  for move in secret.moves {
    var number = number_of(move)
    for _ in 0..letters_per_move {
      code.push('a' + u8(number % 26))
      number /= 26
    }
  }

  code
}

// This is none unless the code holds a fair puzzle.
pub fn read_secret(code: Str) -> Secret? {
  if code.size % letters_per_move != 0 { return none }
  var list = List<Move>()
  for letters in code.bytes.chunks(letters_per_move) {
    var number = 0
    for letter in reverse letters {
      if letter is not 'a'..='z' { return none }
      number = number * 26 + Int(letter - 'a')
    }

    list.push(try move_of(number))
  }

  Secret.of(list)
}

fn number_of(move: Move) -> Size {
  claim move_of(result) == move

  place = (move.x + page_steps) * offset_count + move.y + page_steps
  (place * radius_count + move.radius) * turns_per_circle + move.turn
}

fn move_of(number: Int) -> Move? {
  place = number / turns_per_circle / radius_count
  Move {
    x: try Offset.of(place / offset_count - page_steps),
    y: try Offset.of(place % offset_count - page_steps),
    radius: try Radius.of(number / turns_per_circle % radius_count),
    turn: turns.wrapped(number),
  }
}
