// A secret written as letters, so that it fits in a link and can't be read at a glance.
import ./moves { Move, Offset, Radius, largest_radius, page_steps }
import ./secrets { Secret }
import ./turns { turns_per_circle }

const letters_per_move = 5
const offset_count = 2 * page_steps + 1
const radius_count = largest_radius + 1

// Flipped moves are numbered after all the others, so links from before them keep their meaning.
const unflipped_count = offset_count * offset_count * radius_count * turns_per_circle

pub fn write(secret: Secret) -> Text {
  claim never panics
  claim spells(result.bytes, secret.moves)

  var code = ""
  for move in secret.moves { code.add(letters_of(move)) }

  code
}

// This is none unless the code holds a fair puzzle.
pub fn read_secret(code: Str) -> Secret? {
  // Anyone can write a link.
  claim never panics
  claim if result is some(secret) { spells(code.bytes, secret.moves) }
  claim every secret: Secret {
    if spells(code.bytes, secret.moves) { result == secret }
  }

  if code.size % letters_per_move != 0 { return none }
  var list = List<Move>()
  for at in 0..code.size / letters_per_move {
    invariant list.size == at and every index, move in list { move_at(code.bytes, index) == move }

    list.push(try move_at(code.bytes, at))
  }

  Secret.of(list)
}

spec fn spells(code: [u8], list: [Move]) -> Bool {
  code.size == letters_per_move * list.size and every at, move in list { move_at(code, at) == move }
}

fn move_at(code: [u8], at: Int) -> Move? {
  require 0 <= at < code.size / letters_per_move
  claim never panics

  move_in(code[letters_per_move * at..letters_per_move * (at + 1)])
}

fn letters_of(move: Move) -> Text {
  claim result.size == letters_per_move and move_in(result.bytes) == move

  var letters = "", number = number_of(move)
  for _ in 0..letters_per_move {
    letters.push('a' + u8(number % 26))
    number /= 26
  }

  letters
}

fn move_in(letters: [u8]) -> Move? {
  require letters.size == letters_per_move

  var number = 0
  for letter in reverse letters {
    if letter is not 'a'..='z' { return none }
    number = number * 26 + Int(letter - 'a')
  }

  move_of(number)
}

fn number_of(move: Move) -> Size {
  claim move_of(result) == move

  place = (move.x + page_steps) * offset_count + move.y + page_steps
  number = (place * radius_count + move.radius) * turns_per_circle + move.turn
  if move.is_flipped { unflipped_count + number } else { number }
}

fn move_of(whole_number: Int) -> Move? {
  is_flipped = whole_number >= unflipped_count
  number = if is_flipped { whole_number - unflipped_count } else { whole_number }
  place = number / turns_per_circle / radius_count
  Move {
    x: try Offset.of(place / offset_count - page_steps),
    y: try Offset.of(place % offset_count - page_steps),
    radius: try Radius.of(number / turns_per_circle % radius_count),
    turn: turns.wrapped(number),
    is_flipped,
  }
}

pub proof fn links_read_back(secret: Secret) { claim read_secret(write(secret)) == secret }
