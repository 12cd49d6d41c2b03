// Compares `top` with a plain model, which keeps every score.
import server/scenarios { move_clock }
import ./helpers {
  connect, play_off_by, restart_and_reconnect, top_rows, top_rows_for, with_server,
}

with scenarios

// Twelve rivals are more than `top` lists, and these few errors make many ties. They score 1,000,
// 500, 19, 19 and 0.
const rival_count = 12
const tying_errors: List<Size> = [0, 10, 499, 500, 20_000]

type Rival = Int where 0 <= it < rival_count
type ErrorIndex = Int where 0 <= it < 5
type LadderStep = round(Rival, ErrorIndex) | set_clock_back(is_far: Bool) | restart
type LadderSteps = List<LadderStep> where it.size <= 20

// A plain model of the leaders' table. It keeps every score, and lists the names in the order in
// which they reached their totals.
type Ladder { scores: Map<Text, List<Int>> = Map(), names_by_turn: List<Text> = [] }

fn Ladder.total(self, name: Str) -> Int? {
  @scores.get(name).map(scores => scores.sorted().last_items(5).sum())
}

fn Ladder.record(edit self, name: Str, minutes_off: Size) {
  earlier_total = @total(name)
  @scores.get_or_insert(name, []).push(10_000 / (10 + minutes_off))
  if @total(name) != earlier_total {
    @names_by_turn.retain(other => other != name)
    @names_by_turn.push(name)
  }
}

fn Ladder.top_rows(self, asker: Str) -> List<Text> {
  totals = @names_by_turn.map(name => (name, @total(name) else panic("it has a round")))
  order = totals.sorted_by(((_, total)) => -total)
  rows = order.map(((name, total)) => {
    "{1 + totals.count(((_, other)) => other > total)}. {name} {total}"
  })

  var shown = copy rows.first_items(10)
  if order.find_where(((name, _)) => name == asker) is some(index) and index >= 10 {
    shown.append(["...", rows[index]])
  }

  shown
}

test "whatever is played, and whatever the clock does, 'top' agrees with a plain model" (
  steps: LadderSteps,
) {
  set_time_limit(120s)
  with_server(() => {
    connect("client")
    var ladder = Ladder {}

    // Ten rivals start with a round each, so that the list is full.
    first_rounds = List.filled_by(10, n => LadderStep.round(Rival(n), ErrorIndex(n % 5)))
    for step in first_rounds + steps {
      match step {
        :round(rival, index) => {
          _ = play_off_by("client", "p{rival}", tying_errors[index])
          ladder.record("p{rival}", tying_errors[index])
          expect top_rows("client") == ladder.top_rows("p{rival}")
        }
        // After a short step the store's clock stands still, so rounds share a time.
        :set_clock_back(is_far) => move_clock(if is_far { -1h } else { -30s })
        :restart => restart_and_reconnect("client")
      }
    }

    for rival in 0..rival_count {
      expect top_rows_for("p{rival}") == ladder.top_rows("p{rival}")
    }
  })
}
