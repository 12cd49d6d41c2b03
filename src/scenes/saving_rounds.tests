// What a player is told about a round's save when the disk or the connection fails.
import server/scenarios { close, set_disk_fault, wait, write_bytes }
import ../clock
import ../replies
import ./helpers {
  best_errors, connect, cutoff_in, numbers_before, play_late, receive, send, with_server,
}

with scenarios

test "when the disk is full, a player still gets the verdict, and is told that it wasn't saved" {
  with_server(() => {
    connect("ann")
    set_disk_fault(:full)
    verdict = play_late("ann", "ann", 2)
    expect verdict.starts_with("It rose on") and verdict.contains(replies.round_not_saved)
    expect best_errors("ann", "ann") == []

    set_disk_fault(:ok)
    expect play_late("ann", "ann", 2).contains("your best round yet")
  })
}

test "when the disk hangs, a player still gets the verdict, and hears later that it was saved" {
  with_server(() => {
    connect("ann")
    _ = play_late("ann", "ann", 4)
    set_disk_fault(:slow(10m))
    verdict = play_late("ann", "ann", 2)
    expect verdict.starts_with("It rose on") and verdict.lines().size == 2

    set_disk_fault(:ok)
    wait(11m)
    expect receive("ann") == "That's your best round yet! {replies.play_again}"
  })
}

test "however the disk behaves, a guess is judged in seconds, and the news of its save is true" {
  with_server(() => {
    connect("reader")
    _ = play_late("reader", "ann", 8)
    set_disk_fault(each(:full, :error, :slow(1s), :slow(4s), :slow(20s), :slow(10m)))

    // The later rounds find the store still busy with the first, or recovering from it.
    rounds = [("first", "ann", 6), ("second", "bo", 4), ("third", "ann", 2)]
    verdicts = rounds.map(((connection, name, days_late)) => {
      connect(connection)
      cutoff = cutoff_in(send(connection, "play {name}"))

      // The blank line stands for input that's typed ahead, which makes the listener hold replies.
      send(connection, "{clock.show(cutoff + days_late * 86_400)}\n")
    })

    set_disk_fault(:ok)
    wait(11m)
    for index, (connection, name, _) in rounds {
      expect verdicts[index].starts_with("It rose on")
      reply = verdicts[index] + receive(connection)
      is_saved = best_errors("reader", name).has(numbers_before("minutes", reply)[0])
      if reply.contains(replies.round_maybe_saved) { continue }
      expect reply.contains(if is_saved { "your best round yet" } else { replies.round_not_saved })
    }
  })
}

test "a round is saved even if its verdict can't be sent" {
  with_server(() => {
    connect("ann")
    _ = play_late("ann", "ann", 2)

    // The player leaves during one save, with two guesses still to be read. The first verdict after
    // that draws a reset, and so sending the last one fails.
    set_disk_fault(:slow(1s))
    _ = write_bytes("ann", "play\n12:00\n".repeat(3), 500ms)
    close("ann")
    wait(10s)

    connect("reader")
    expect best_errors("reader", "ann").size == 4
  })
}

// This runs many times, each with a crash, a power loss or a disk fault at a different step.
test "whatever fails, what a player is told about saving is true" {
  with_server(() => {
    connect("ann")
    first = numbers_before("minutes", play_late("ann", "ann", 4))
    cutoff = cutoff_in(send("ann", "play"))
    verdict = simulate(() => send("ann", clock.show(cutoff + 2 * 86_400)))

    connect("reader")
    saved = best_errors("reader", "ann")
    if verdict.contains("your best round yet") {
      expect saved == numbers_before("minutes", verdict) + first
    } else if verdict.contains(replies.round_not_saved) {
      expect saved == first
    } else {
      expect saved.last_items(1) == first and saved.size <= 2
    }
  })
}
