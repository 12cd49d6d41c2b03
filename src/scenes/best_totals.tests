// The best contest total, which is the last line of `best`.
import tasks
import server/scenarios { checkpoint, set_disk_fault, start, wait }
import ./contest_helpers { enter_ann_with_a_total_of_0 }
import ./helpers { connect, receive, send, set_clock, with_server }

with scenarios

const no_total = "ann has no rounds yet."
const total_of_0 = "{no_total}\nBest contest total: 0 (2027-03-02 00:00 UTC)."

// Returns the reply to a line, and how long it took. That leaves out the 150 ms that the scene
// takes over any line.
fn timed_reply(connection: Str, line: Str) -> (Text, Duration) {
  since = checkpoint()
  reply = send(connection, line)
  (reply, Duration.from_ms(checkpoint().at - since.at) - 150ms)
}

test "everyone who asks for 'best' at the closing time gets the new total at once, and no sooner" {
  with_server(() => {
    enter_ann_with_a_total_of_0()
    for index in 0..3 { connect("client-{index}") }
    set_clock("01 23:59:59")
    expect send("ann", "best") == no_total

    set_clock("02 00:00:00")
    for (reply, delay) in tasks.map_index(3, index => timed_reply("client-{index}", "best ann")) {
      expect reply == total_of_0 and delay < 50ms
    }
  })
}

test "while a closing can't be saved, 'best' answers without it, and only an entrant's waits" {
  with_server(() => {
    enter_ann_with_a_total_of_0()
    set_disk_fault(each(:error, :slow(10m)))
    set_clock("02 00:00:00")
    (reply, delay) = timed_reply("ann", "best")
    expect reply == no_total and delay < 1_050ms

    // The first reply waits neither for the disk nor for the second.
    (first, first_delay) = timed_reply("ann", "best bo\nbest")
    expect first == "bo has no rounds yet." and first_delay < 50ms
    wait(1s)
    expect receive("ann") == no_total

    set_disk_fault(:ok)
    wait(11m)
    expect send("ann", "best") == total_of_0
  })
}

test "whatever fails as a contest closes, a best total that was shown stays" {
  with_server(() => {
    enter_ann_with_a_total_of_0()
    shown = simulate(() => {
      set_clock("02 00:00:00")
      send("ann", "best")
    })

    if shown == total_of_0 { set_clock("01 23:00:00") }
    start([])
    connect("visitor")
    expect send("visitor", "best ann") == total_of_0
  })
}
