// Registering a name, and logging in with its key.
import tasks
import server/scenarios { checkpoint, count_writes_containing, power_loss, set_disk_fault, start }
import ../replies
import ./helpers { can_log_in, connect, key_in, register, send, with_server }

with scenarios

test "a name is registered once, and its key logs in, even after a power failure" {
  with_server(() => {
    key = register("ann")
    power_loss()
    start([])
    connect("other")
    expect send("other", "register ANN") == replies.name_taken
    expect send("other", "login ann 0123456789abcdef") == replies.login_refusal(:wrong_key)
    expect send("other", "login bo {key}") == replies.login_refusal(:unknown_name)
    expect send("other", "best") == replies.no_name

    expect can_log_in("other", "ann", key.upper_ascii())
    expect send("other", "best") == "ann has no rounds yet."
    expect send("other", "top") == "Nobody has finished a round yet."
  })
}

test "a key is never logged or written to the disk, even when the disk fails" {
  with_server(() => {
    since = checkpoint()
    key = register("annabel")
    expect can_log_in("annabel", "annabel", key) and not can_log_in("annabel", "bo", key)

    set_disk_fault(:error)
    unsure_key = key_in(send("annabel", "register bo")) else panic("it may have been saved")
    expect count_writes_containing("annabel") > 0 and since.was_logged("can't save a registration")
    for text in [key, unsure_key] {
      expect count_writes_containing(text) == 0 and since.places_reached(text) == []
    }
  })
}

test "of those who register a name at once, one gets it" {
  with_server(() => {
    simulate(only: [], () => {
      answers = tasks.map_index(3, i => {
        connect("client-{i}")
        send("client-{i}", "register ann")
      })

      [key] = answers.filter_map(reply => key_in(reply)) else panic("there should be one key")
      expect answers.count(reply => reply == replies.name_taken) == 2
      expect can_log_in("client-0", "ann", key)
    })
  })
}

test "whatever fails, what a player is told about registering is true" {
  with_server(() => {
    _ = register("ann")
    reply = simulate(() => send("ann", "register bo"))

    connect("other")
    if key_in(reply) is some(key) {
      is_saved = can_log_in("other", "bo", key)
      expect is_saved or reply.contains("may not have been saved")
      expect (send("other", "register bo") == replies.name_taken) == is_saved
    } else if reply == replies.registration_not_saved {
      expect key_in(send("other", "register bo")) is not none
    }
  })
}

test "playing under a registered name doesn't log in to it" {
  with_server(() => {
    key = register("ann")
    connect("stranger")
    expect send("stranger", "contest") == replies.no_login
    expect send("stranger", "play ann").starts_with("A new satellite!")
    expect send("stranger", "contest") == replies.no_login

    expect can_log_in("stranger", "ann", key.upper_ascii())
    expect send("stranger", "12:00") == replies.no_round_or_satellite
  })
}

test "a newcomer is told why they can't look at their rounds, enter, log in or take a name" {
  with_server(() => {
    _ = register("ann")
    connect("newcomer")
    expect send("newcomer", "best")
      == "Who's watching? Type 'play' and your name, as in 'play ann'."
    expect send("newcomer", "contest")
      == "The contest needs a login. "
        + "Type 'register' and a name, or 'login', your name and your key."
    expect send("newcomer", "login zed abc")
      == "That name isn't registered. Type 'register' and the name to claim it."
    expect send("newcomer", "login ann abc") == "That's the wrong key for that name."
    expect send("newcomer", "login ann") == "To log in, type 'login', your name and your key."
    expect send("newcomer", "register ann")
      == "That name is already registered. If it's yours, log in with its key."
  })
}

test "a registration that a full disk refuses can be tried again" {
  with_server(() => {
    connect("gus")
    set_disk_fault(:full)
    expect send("gus", "register gus") == "Sorry, this registration wasn't saved. Try again later."

    set_disk_fault(:ok)
    expect send("gus", "register gus").starts_with("You're registered and logged in as gus.")
  })
}
