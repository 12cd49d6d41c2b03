// Compares the real main's contests with a plain model, which keeps every guess in a list.
import time
import server/scenarios { checkpoint, close, kill, move_clock, wait }
import ../clock { SkyTime }
import ../replies
import ./contest_helpers { standings_in, start_with_contest_minutes }
import ./helpers {
  can_log_in, connect, cutoff_in, numbers_before, register, send, times_in, with_server,
}

with scenarios

// Twelve entrants are more than `results` lists, and these few guesses make many ties.
type Entrant = Int where 0 <= it < 12
type Seat = left | right
type Number = Int where 1 <= it <= 5
type ClockStep = ahead_a_little | ahead_a_lot | back

table Aim   | seconds_after_cutoff: Int {
  near      | 3_600
  earliest  | 0
  latest    | 86_399
  too_early | -1
  too_late  | 86_400
  wrong_day | 30 * 86_400
}

type Step =
  | log_in(Seat, Entrant)
  | pick(Seat, Number?)
  | guess(Seat, Aim, has_day: Bool)
  | move_clock(ClockStep)
  | restart(is_hourly: Bool)

type Steps = List<Step> where it.size <= 24

data SavedGuess { closes_at: Int, entrant: Entrant, number: Number, time: SkyTime }
data Pending { closes_at: Int, number: Number, cutoff: SkyTime }
data Visit { entrant: Entrant, pending: Pending? = none }

// Real times are in seconds.
type Model {
  keys: List<Text>,
  closes_at: Int,
  minutes: Int = 1_440,
  visits: List<Visit> = [Visit { entrant: 0 }, Visit { entrant: 0 }],
  guesses: List<SavedGuess> = [],
  puzzles: Map<(Int, Number), Text> = Map(),
  shown_rises: Map<Int, List<SkyTime>> = Map(),  // by closing time, earliest first
}

fn utc(seconds: Int) -> Text {
  "{time.format(Moment.from_seconds(seconds)).first_bytes(16).replace("T", " ")} UTC"
}

fn Model.saved(self, entrant: Entrant, number: Int) -> SkyTime? {
  @guesses.first_where(it => {
    it.closes_at == @closes_at and it.entrant == entrant and it.number == number
  })?.time
}

fn Model.log_in(edit self, seat: Seat, entrant: Entrant) {
  expect can_log_in(seat.name, "p{entrant}", @keys[entrant])
  @visits[Int(seat)] = Visit { entrant }
}

fn Model.pick(edit self, seat: Seat, picked: Number?) {
  entrant = @visits[Int(seat)].entrant
  reply = send(seat.name, if picked is some(number) { "contest {number}" } else { "contest" })

  // Whatever the reply is about, no earlier satellite stays pending.
  @visits[Int(seat)].pending = none
  unguessed = [1, 2, 3, 4, 5].filter(number => @saved(entrant, number) is none)
  if picked is none and unguessed.is_empty() {
    expect reply.starts_with("All five of your guesses are in.")
    return
  }

  number = picked else Number(unguessed[0])
  if @saved(entrant, number) is some(first) {
    expect reply == "You've already guessed satellite {number}: {clock.show(first)}."
    return
  }

  expect reply.starts_with("Contest satellite {number} of 5. Entries close at {utc(@closes_at)}.")
  expect @puzzles.get_or_insert((@closes_at, number), reply) == reply
  @visits[Int(seat)].pending = Pending { closes_at: @closes_at, number, cutoff: cutoff_in(reply) }
}

fn Model.guess(edit self, seat: Seat, aim: Aim, has_day: Bool) {
  entrant = @visits[Int(seat)].entrant
  Pending { closes_at, number, cutoff } = @visits[Int(seat)].pending else {
    expect send(seat.name, "12:00") == replies.no_round_or_satellite
    return
  }

  typed = clock.show(cutoff + aim.seconds_after_cutoff)
  reply = send(seat.name, if has_day { typed } else { typed.last_bytes(8) })
  if has_day and aim is :too_early | :too_late | :wrong_day {
    expect reply.starts_with("That can't be right") and times_in(reply) == [cutoff]
    return
  }

  guess = cutoff + aim.seconds_after_cutoff.floor_mod(86_400)
  @visits[Int(seat)].pending = none
  if closes_at != @closes_at {
    expect reply.starts_with("Sorry, that's too late")
  } else if @saved(entrant, number) is some(first) {
    expect reply.starts_with("Sorry, the first guess is final.") and times_in(reply) == [first]
  } else {
    expect reply.starts_with("Your guess for satellite {number} is in: {clock.show(guess)}.")
    @guesses.push(SavedGuess { closes_at, entrant, number, time: guess })
  }
}

// The clock is always left at the start of a minute, so that no other step passes a closing.
fn Model.move_clock(edit self, step: ClockStep) {
  minutes = match step {
    :ahead_a_little => 20
    :ahead_a_lot => 1_500
    :back => -90
  }

  now = (checkpoint().at / 60_000 + minutes) * 60
  move_clock(Duration.from_ms(now * 1_000 - checkpoint().at))
  wait(2s)
  if now >= @closes_at { @closes_at = (now / (60 * @minutes) + 1) * 60 * @minutes }
}

fn Model.restart(edit self, is_hourly: Bool) {
  kill()
  @minutes = if is_hourly { 60 } else { 1_440 }
  start_with_contest_minutes(@minutes)
  for seat in Seat.all {
    close(seat.name)
    connect(seat.name)
    @log_in(seat, @visits[Int(seat)].entrant)
  }
}

fn error_of(guess: SavedGuess, rises: [SkyTime]) -> Int {
  minutes = (F64(guess.time - rises[guess.number - 1]) / 60.0).abs().round()
  minutes.to_int() else panic("it's a small number")
}

fn Model.check_results(edit self, seat: Seat) {
  reply = send(seat.name, "results")
  closed_at = @guesses.map(it => it.closes_at).filter(it => it < @closes_at).max() else {
    expect reply == replies.no_results
    return
  }

  expect reply.starts_with("The results of the contest that closed at {utc(closed_at)}:")
  rises = times_in(reply).first_items(5)
  @shown_rises[closed_at] = rises
  guesses = @guesses.filter(it => it.closes_at == closed_at)
  var totals = List<(Entrant, Int)>()  // in the order of their last guesses
  for guess in guesses {
    cutoff = cutoff_in(@puzzles.get((closed_at, guess.number)) else panic("it was shown"))
    expect cutoff <= rises[guess.number - 1] < cutoff + 86_400

    own = guesses.filter(it => it.entrant == guess.entrant)
    totals.retain(it => it.0 != guess.entrant)
    totals.push((guess.entrant, own.sum(it => 10_000 / (10 + error_of(it, rises)))))
  }

  asker = @visits[Int(seat)].entrant
  order = totals.sorted_by(it => -it.1)
  rows = order.map(((entrant, total)) => {
    "{1 + totals.count(it => it.1 > total)}. p{entrant} {total}"
  })

  var shown = copy rows.first_items(10)
  if order.find_where(it => it.0 == asker) is some(index) and index >= 10 {
    shown.append(["...", rows[index]])
  }

  expect standings_in(reply) == shown

  asked = guesses.filter(it => it.entrant == asker).sorted_by(it => it.number)
  expect times_in(reply)[5..] == asked.map(it => it.time)
  expect numbers_before("minutes", reply.replace(" minute ", " minutes "))
    == asked.map(it => error_of(it, rises))
}

fn Model.check_best(self, seat: Seat, entrant: Entrant) {
  var line = "", highest = -1
  for closed_at, rises in @shown_rises {
    own = @guesses.filter(it => it.closes_at == closed_at and it.entrant == entrant)
    total = own.sum(it => 10_000 / (10 + error_of(it, rises)))
    if not own.is_empty() and total > highest {
      highest = total
      line = "\nBest contest total: {total} ({utc(closed_at)})."
    }
  }

  expect send(seat.name, "best p{entrant}") == "p{entrant} has no rounds yet.{line}"
}

test "whatever is guessed, and whatever the clock does, contests agree with a plain model" (
  steps: Steps,
) {
  set_time_limit(120s)
  with_server(() => {
    keys = List.filled_by(12, entrant => register("p{entrant}"))
    var model = Model { keys, closes_at: (checkpoint().at / 86_400_000 + 1) * 86_400 }
    for seat in Seat.all { connect(seat.name) }

    // Eleven entrants start with a slip and a guess each, so that the list is full. Then both
    // connections have the last one's first satellite open.
    for entrant in 0..11 {
      model.log_in(:left, entrant)
      model.pick(:left, none)
      for index in [3 + entrant % 3, entrant % 3] {
        model.guess(:left, Aim.all[index], has_day: true)
      }
    }

    // Each run also has a look back at a saved guess while another satellite is open.
    for number in [2, 1] { model.pick(:left, number) }
    model.guess(:left, :near, has_day: false)

    for seat in Seat.all {
      model.log_in(seat, 11)
      model.pick(seat, none)
    }

    // Each run ends with a closing, so that no guess goes unchecked.
    for step in steps + [Step.move_clock(:ahead_a_lot)] {
      match step {
        :log_in(seat, entrant) => model.log_in(seat, entrant)
        :pick(seat, picked) => model.pick(seat, picked)
        :guess(seat, aim, has_day) => model.guess(seat, aim, has_day)
        :move_clock(by) => model.move_clock(by)
        :restart(is_hourly) => model.restart(is_hourly)
      }

      for seat in Seat.all {
        model.check_results(seat)
        model.check_best(seat, model.visits[Int(seat)].entrant)
      }
    }

    for entrant in 0..12 { model.check_best(:left, entrant) }
  })
}
