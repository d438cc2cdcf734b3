// The key that gets a player their seat back. Its text is given out once, as it's drawn. After that
// other modules can only test a guess, so no reply of a ring's can hold it.
import clock
import sha256

// A key is written in digits and lower-case letters, since commands ignore case.
const radix = 36
const length = 8

pub type Key { text: Text }

pub data NewKey { key: Key, text: Text }

pub fn draw() -> NewKey {
  claim result.key.text == result.text

  text = clock.random_id(radix.pow(length)).to_radix(radix, length)
  NewKey { key: Key { text }, text }
}

pub fn Key.matches(self, guess: Str) -> Bool {
  claim result == (guess == @text)

  sha256.constant_time_eq(@text, guess)
}
