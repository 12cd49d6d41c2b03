type FewMinutes = Int where 0 <= it <= 8

test "the best rounds are the first five of all rounds, sorted by error" (
  errors: List<FewMinutes>,
) {
  var player = Player.new(), all = List<PlayedRound>()
  for index, minutes_off in errors {
    played = PlayedRound { minutes_off, at: Moment.from_seconds(index) }
    kept_at = player.record(played, index + 1)
    all.push(played)
    expect player.best == all.sorted_by(round => round.minutes_off).first_items(5)
    expect kept_at == player.best.find(played)
  }
}
