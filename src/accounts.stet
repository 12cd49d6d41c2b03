// Registered names, and the keys that log in to them.
import sha256
import server/store
import ./key { Key }
import ./player { Name }

// Shows that someone has this name's key. It can't go stale, since a key never changes.
pub type Login { pub readonly name: Name }

pub type LoginRefusal = unknown_name | wrong_key

pub type Accounts { key_hashes: store.Table<Name, [u8; 32]> = store.Table() }

pub Accounts is store.Tables

pub fn Accounts.new() -> Accounts { Accounts {} }

spec fn Accounts.has_key(self, name: Name, key: Key) -> Bool {
  @key_hashes.row(name) == key.hash_for(name)
}

// Returns none if the name is already registered.
pub fn Accounts.register(edit self, name: Name, key: Key) -> Login? {
  claim match result {
    some(login) => login.name == name and old @key_hashes.row(name) is none and @has_key(name, key)
    none => old @key_hashes.row(name) is not none and identical(self, old self)
  }

  if @key_hashes.has(name) { return none }

  @key_hashes.insert(name, key.hash_for(name))
  Login { name }
}

pub fn Accounts.log_in(self, name: Name, key: Key) -> Login {
  claim if @has_key(name, key) { succeeds and result.name == name } else { fails }

  saved = @key_hashes.get(name) else fail LoginRefusal.unknown_name
  if not sha256.constant_time_eq(saved, key.hash_for(name)) { fail LoginRefusal.wrong_key }

  Login { name }
}

pub inline fn Accounts.has_kept_every_key(self, earlier: Accounts) -> Bool {
  @key_hashes.all_changes(earlier.key_hashes, (_, was, _) => was is none)
}
