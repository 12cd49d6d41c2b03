test "half a minute rounds up, on either side of the rise" {
  for (seconds, minutes) in [(0, 0), (29, 0), (30, 1), (89, 1), (90, 2), (149, 2), (150, 3)] {
    expect minutes_off(1_000 + seconds, 1_000) == minutes
    expect minutes_off(1_000 - seconds, 1_000) == minutes
  }
}

test "the score halves at ten minutes, and runs out after about a week" {
  for (minutes, points) in [(0, 1_000), (1, 909), (10, 500), (90, 100), (9_990, 1), (9_991, 0)] {
    expect score(minutes) == points
  }
}
