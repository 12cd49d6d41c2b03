// Registered names, and the keys that log in to them.
import clock { random_id }
import sha256
import server/store
import ./player { Name }

const key_size = 16
const key_alphabet = "abcdefghijklmnopqrstuvwxyz0123456789"

// The field is private, so a key can't be logged or saved.
pub type Key { text: Text }

pub fn Key.new(typed: Str) -> Key { Key { text: typed.lower_ascii() } }

pub fn random_key() -> Key uses Random {
  var text = ""
  for _ in 0..key_size {
    text.push_char(Char(key_alphabet[random_id(key_alphabet.size)]))
  }

  Key { text }
}

pub fn Key.expose(self) -> Str { @text }

// A key has 82 random bits, so even a fast hash is too slow for anyone to search through them.
fn hash_of(name: Name, key: Key) -> [u8; 32] { sha256.sha256("{name} {key.text}") }

// Shows that someone has this name's key. It can't go stale, since a key never changes.
pub type Login { pub readonly name: Name }

pub type LoginRefusal = not_registered | wrong_key

pub type Accounts { key_hashes: store.Table<Name, [u8; 32]> = store.Table() }

pub Accounts is store.Tables

pub fn Accounts.new() -> Accounts { Accounts {} }

// Returns none if the name is already registered.
pub fn Accounts.register(edit self, name: Name, key: Key) -> Login? {
  if @key_hashes.has(name) { return none }

  @key_hashes.insert(name, hash_of(name, key))
  Login { name }
}

pub fn Accounts.log_in(self, name: Name, key: Key) -> Login {
  saved = @key_hashes.get(name) else fail LoginRefusal.not_registered
  if not sha256.constant_time_eq(saved, hash_of(name, key)) { fail LoginRefusal.wrong_key }

  Login { name }
}

pub inline fn Accounts.has_kept_every_key(self, earlier: Accounts) -> Bool {
  @key_hashes.all_changes(earlier.key_hashes, (_, was, _) => was is none)
}
