// The secret that logs in to a registered name.
must not panic

import clock { random_id }
import sha256
import ./player { Name }

const key_size = 16
const key_alphabet = "abcdefghijklmnopqrstuvwxyz0123456789"

// The field is private, so a key can't be logged or saved.
pub type Key { text: Text }

pub fn Key.new(typed: Str) -> Key { Key { text: typed.lower_ascii() } }

pub fn random_key() -> Key uses Random {
  var text = ""
  for _ in 0..key_size {
    text.push_char(Char(key_alphabet[random_id(key_alphabet.size)]))
  }

  Key { text }
}

pub fn Key.expose(self) -> Str { @text }

// A key has 82 random bits, so even a fast hash is too slow for anyone to search through them.
pub fn Key.hash_for(self, name: Name) -> [u8; 32] { sha256.sha256("{name} {@text}") }
