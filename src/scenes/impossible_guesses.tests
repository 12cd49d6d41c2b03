// A contest guess that's outside the 24 hours from its cutoff is refused.
import server/scenarios { set_disk_fault }
import ./contest_helpers { confirmation, enter_any_guess, fix_next_contest, is_in, standings_in }
import ./helpers { register, send, set_clock, with_server }

with scenarios

// Satellite 4's cutoff is day 212 15:33:00, and the contest closes at "02 00:00:00".
fn with_a_known_cutoff(scene: fn()) {
  _ = fix_next_contest(264_693)
  with_server(scene)
}

const refusal = "That can't be right: it next rises within 24 hours of the cutoff, "
  + "day 212 15:33:00. Your guess wasn't entered, so type another."

test "a slip of the keys is refused, and the satellite stays open for another guess" {
  with_a_known_cutoff(() => {
    _ = register("ann")
    _ = send("ann", "contest 4")
    for slip in ["4 16:15", "1 6:15", "day 212 15:32:59", "day 213 15:33", "day 9999 00:00"] {
      expect send("ann", slip) == refusal
    }

    expect send("ann", "212 15:33") == confirmation(4, "day 212 15:33:00")
  })
}

test "the last second of the 24 hours is taken, and so is any time without a day" {
  with_a_known_cutoff(() => {
    for name in ["bo", "cy"] {
      _ = register(name)
      _ = send(name, "contest 4")
    }

    expect send("bo", "day 213 15:32:59") == confirmation(4, "day 213 15:32:59")
    expect send("cy", "15:32") == confirmation(4, "day 213 15:32:00")
  })
}

test "a slip is refused even after the closing time, and doesn't make its player an entrant" {
  with_a_known_cutoff(() => {
    for name in ["ann", "bo", "cy"] {
      _ = register(name)
      enter_any_guess(name, 4)
    }

    _ = register("fay")
    _ = send("fay", "contest 4")
    expect send("fay", "4 16:15") == refusal

    set_clock("02 00:05:00")
    expect send("fay", "4 16:15") == refusal
    expect send("fay", "16:15").starts_with("Sorry, that's too late")

    entrants = standings_in(send("fay", "results")).map(row => copy row.words().list()[1])
    expect entrants == ["ann", "bo", "cy"] and send("fay", "best fay") == "fay has no rounds yet."
  })
}

test "a guess that can't be right is refused at once, even if the disk fails or hangs" {
  with_server(() => {
    _ = register("ann")
    _ = send("ann", "contest")
    set_disk_fault(each(:full, :slow(10m)), optional: true)
    expect send("ann", "4 16:15").starts_with("That can't be right")

    set_disk_fault(:ok)
    expect is_in(send("ann", "16:15"))
  })
}
