// How many names one address may add in a day.
import tasks
import server/scenarios { set_disk_fault, wait }
import ../replies
import ./helpers {
  address, best_errors, connect, key_in, play_late, play_off_by, send, with_server,
}

with scenarios

test "one address can add 500 names in a day, and its old names can still play" {
  set_time_limit(120s)
  with_server(() => {
    connect("greedy")
    for number in 0..500 {
      expect send("greedy", "play p{number}\n12:00").contains("your best round yet")
    }

    expect play_late("greedy", "ann", 2).contains(replies.too_many_names)
    expect best_errors("greedy", "ann") == []
    expect play_late("greedy", "p0", 4).contains("number 2 among")

    wait(48h)
    connect("later")
    expect play_late("later", "ann", 2).contains("your best round yet")
  })
}

// Plays a first round under each of `count` names, and returns how many of them were saved.
fn try_new_names(connection: Str, count: Size) -> Size {
  verdicts = List.filled_by(count, number => send(connection, "play p{number}\n12:00"))
  verdicts.count(verdict => verdict.contains("your best round yet"))
}

test "a name that couldn't be saved isn't one of an address's 500" {
  set_time_limit(120s)
  with_server(() => {
    connect("school")
    set_disk_fault(:full)
    expect try_new_names("school", 3) == 0

    set_disk_fault(:ok)
    expect try_new_names("school", 501) == 500
  })
}

test "a name that may have been saved is one of an address's 500" {
  set_time_limit(120s)
  with_server(() => {
    connect("school")
    _ = play_late("school", "ann", 2)
    set_disk_fault(:error)
    expect play_late("school", "bo", 2).contains(replies.round_maybe_saved)

    set_disk_fault(:ok)
    wait(1m)
    expect try_new_names("school", 499) == 498
  })
}

// Opens a round under each name, on a connection of its own. All the guesses then arrive before the
// first is saved. Returns their verdicts.
fn finish_rounds_at_once(names: [Str]) -> List<Text> {
  for index, name in names {
    connect("client-{index}")
    _ = send("client-{index}", "play {name}")
  }

  set_disk_fault(:slow(1s))
  verdicts = tasks.map_index(names.size, index => send("client-{index}", "12:00"))
  set_disk_fault(:ok)
  verdicts
}

test "a name whose first rounds end at once is only one of an address's 500" {
  set_time_limit(120s)
  with_server(() => {
    connect("school")
    _ = play_late("school", "ann", 2)
    _ = finish_rounds_at_once(["bo", "bo", "bo"])
    expect best_errors("school", "bo").size == 3
    expect try_new_names("school", 499) == 498
  })
}

test "rounds that end at once can't take an address past its 500 names" {
  set_time_limit(120s)
  with_server(() => {
    connect("school")
    expect try_new_names("school", 498) == 498

    verdicts = finish_rounds_at_once(["ann", "bo", "cy", "di", "ed"])
    expect verdicts.count(verdict => verdict.contains("your best round yet")) == 2
    expect verdicts.count(verdict => verdict.contains(replies.too_many_names)) == 3
  })
}

test "registrations share an address's 500 names, unless they're refused or surely not saved" {
  set_time_limit(120s)
  with_server(() => {
    connect("school")
    _ = play_off_by("school", "ann", 0)

    // These two count, although Ann has rounds. Bo's first round doesn't count again.
    for name in ["ann", "bo"] { expect key_in(send("school", "register {name}")) is not none }
    _ = play_off_by("school", "bo", 0)
    expect send("school", "register ann") == replies.name_taken

    set_disk_fault(:full)
    expect send("school", "register cy") == replies.registration_not_saved
    set_disk_fault(:error)
    expect send("school", "register di").contains("may not have been saved")
    expect send("school", "best").starts_with("The best rounds of bo:")
    set_disk_fault(:ok)
    wait(10s)

    for number in 0..496 {
      expect key_in(send("school", "register p{number}")) is not none
    }

    expect send("school", "register cy") == replies.too_many_registrations
    expect play_off_by("school", "cy", 0).contains(replies.too_many_names)
    expect play_off_by("school", "p0", 0).contains("That's your best round yet!")
  })
}
