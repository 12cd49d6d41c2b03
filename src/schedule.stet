// Closes each contest on time. A contest only counts as closed once that's saved, since the clock
// may be set back.
import tasks
import server/rules
import ./contest { ContestMinutes }
import ./state { database }

// Does nothing unless a contest is due, and then waits for the disk.
pub fn catch_up(minutes: ContestMinutes) {
  if not database.state().contests.is_due(Clock.now()) { return }

  database.change(rules.no_caller(), (state, tx) => {
    claim state.has_same_rounds(old state)

    tx.allow_when_full()
    state.contests.keep_schedule(tx.now, minutes)
  })
}

// Closes contests even while nobody is asking. It looks every second, since the clock may jump.
pub fn keep(minutes: ContestMinutes) {
  var is_failing = false
  loop {
    {
      catch_up(minutes)
      is_failing = false
    } catch e {
      if not is_failing {
        Log.line("can't open the next contest, and will keep trying: {e}")
      }

      is_failing = true
    }

    if tasks.sleep(1s) is not :woke { return }
  }
}
