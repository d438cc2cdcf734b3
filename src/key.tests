test "keys are all different, and any of their eight places can hold any letter or digit" {
  texts = List.filled_by(2000, _ => draw().text)
  expect Set.of(texts).size == 2000 and texts.all(text => text.size == 8)
  for place in 0..8 {
    expect Set.of(texts.map(text => text[place]))
      == Set.of("abcdefghijklmnopqrstuvwxyz0123456789".bytes)
  }
}

test "a key only matches the whole of its own text" {
  NewKey { key, text } = draw()
  expect key.matches(text)
  for guess in ["", text[..7], text[1..], "{text}0", draw().text] { expect not key.matches(guess) }
}
