test "a verdict says which way the guess was off" {
  expect verdict(Verdict { guess: 3_000, rise: 3_600, minutes_off: 10 }) == """
    It rose on day 1 01:00:00, and you said day 1 00:50:00.
    You were 10 minutes early, for a score of 500.
    """
  expect verdict(Verdict { guess: 3_630, rise: 3_600, minutes_off: 1 })
    .ends_with("\nYou were 1 minute late, for a score of 909.")
  expect verdict(Verdict { guess: 3_629, rise: 3_600, minutes_off: 0 })
    .ends_with("\nSpot on: 0 minutes off, for a score of 1000.")
}
