import codec

test "only a name's own key logs in, and not its hash or another name's key" {
  var accounts = Accounts.new()
  expect accounts.register("ann", Key("annskey123456789"))?.name == "ann"
  expect accounts.register("bo", Key("boskey0123456789"))?.name == "bo"
  expect accounts.register("ann", Key("boskey0123456789")) is none

  expect accounts.log_in("ann", Key("AnnsKey123456789")).name == "ann"
  expect accounts.log_in("cy", Key("annskey123456789")) fails LoginRefusal.unknown_name

  saved_hash = codec.hex(Key("annskey123456789").hash_for("ann"))
  wrong = each("", "annskey12345678", "annskey1234567890", "boskey0123456789", saved_hash[..])
  expect accounts.log_in("ann", Key(wrong)) fails LoginRefusal.wrong_key
}

test "the store's rule lets a key be added, and not replaced or removed" {
  var before = Accounts.new()
  _ = before.register("ann", Key("first"))

  var after = copy before
  _ = after.register("bo", Key("second"))
  expect after.has_kept_every_key(before)

  after.key_hashes.remove("ann")
  if each(false, true) { _ = after.register("ann", Key("second")) }
  expect not after.has_kept_every_key(before)
}
