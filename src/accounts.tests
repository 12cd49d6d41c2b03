import codec

test "keys are 16 letters and digits, and any of those can be in any position" {
  drawn = List.filled_by(2_000, _ => random_key().text)
  expect Set.of(drawn).size == drawn.size
  expect drawn.all(key => key.size == 16 and key.bytes.all(c => c is 'a'..='z' | '0'..='9'))
  for position in 0..16 { expect Set.of(drawn.map(key => key[position])).size == 36 }
}

test "only a name's own key logs in, and not its hash or another name's key" {
  var accounts = Accounts.new()
  expect accounts.register("ann", Key("annskey123456789"))?.name == "ann"
  expect accounts.register("bo", Key("boskey0123456789"))?.name == "bo"
  expect accounts.register("ann", Key("boskey0123456789")) is none

  expect accounts.log_in("ann", Key("AnnsKey123456789")).name == "ann"
  expect accounts.log_in("cy", Key("annskey123456789")) fails LoginRefusal.not_registered

  saved_hash = codec.hex(hash_of("ann", Key("annskey123456789")))
  wrong = each("", "annskey12345678", "annskey1234567890", "boskey0123456789", saved_hash[..])
  expect accounts.log_in("ann", Key(wrong)) fails LoginRefusal.wrong_key
}
