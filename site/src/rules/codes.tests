import ./acts { Act }

test "every act reads back from its code" (act: Act) {
  expect read_secret(write(act.secret())) == act.secret()
}

test "a code that's cut short, misspelled or unfair is refused" {
  code = write(Act.debut.secret())
  expect read_secret(code[..14]) is none and read_secret(code[..5]) is none
  expect read_secret(code.upper_ascii()) is none and read_secret("zzzzzzzzzz") is none
  expect read_secret(code + code[..5]) is none and read_secret("") is none
}

test "a code with a letter changed is refused, or is the one code of another secret" (
  at: u8,
  letter: u8,
) {
  code = write(Act.finale.secret())
  position = Int(at) % code.size
  changed = "{code[..position]}{Char(letter)}{code[position + 1..]}"
  if read_secret(changed) is some(secret) { expect write(secret) == changed }
}

test "a flip changes its own move's letters, and reads back" {
  (a, b) = (Move { x: -4, y: 0, radius: 12, turn: 0 }, Move { x: 4, y: 1, radius: 12, turn: 0 })
  expect read_secret("awnmdusyve")?.moves == [a, b]
  secret = Secret.of([a, Move { ..b, is_flipped: true }]) else panic("it's fair")
  expect write(secret).starts_with("awnmd") and read_secret(write(secret)) == secret
}
