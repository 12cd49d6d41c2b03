test "keys are 16 letters and digits, and any of those can be in any position" {
  drawn = List.filled_by(2_000, _ => random_key().text)
  expect Set.of(drawn).size == drawn.size
  expect drawn.all(key => key.size == 16 and key.bytes.all(c => c is 'a'..='z' | '0'..='9'))
  for position in 0..16 { expect Set.of(drawn.map(key => key[position])).size == 36 }
}
