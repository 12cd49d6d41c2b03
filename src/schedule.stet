// Closes each contest on time. A contest only counts as closed once that's saved, since the clock
// may be set back.
import tasks
import server/rules
import ./contest { ContestMinutes }
import ./player { Name }
import ./state { database }

// `hurry_for` wakes `keep` with the first, and is woken with the second.
const closing_wanted = tasks.Notify.new()
const closing_tried = tasks.Notify.new()

pub fn is_due() -> Bool { database.state().contests.is_due(Clock.now()) }

// Does nothing unless a contest is due, and then waits for the disk.
pub fn catch_up(minutes: ContestMinutes) {
  if not is_due() { return }

  database.change(rules.no_caller(), (state, tx) => {
    claim state.has_same_rounds(old state)

    tx.allow_when_full()
    state.contests.keep_schedule(tx.now, minutes)
  })
}

// If this player has a guess in a contest that's due, gives `keep` a second to close it. Unlike
// `catch_up`, this returns even if the disk hangs.
pub fn hurry_for(name: Name) {
  if not database.state().contests.is_due_for(name, Clock.now()) { return }

  closing_wanted.wake_all()
  _ = closing_tried.wait_until(1s, () => not is_due())
}

// Closes contests even while nobody is asking. It looks every second, since the clock may jump.
pub fn keep(minutes: ContestMinutes) {
  var is_failing = false
  loop {
    {
      catch_up(minutes)
      is_failing = false
    } catch e {
      if not is_failing {
        Log.line("can't open the next contest, and will keep trying: {e}")
      }

      is_failing = true
    }

    closing_tried.wake_all()
    if closing_wanted.wait(1s) is :canceled | :malformed { return }
  }
}
