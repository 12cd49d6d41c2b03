// The examples in README.md are what the server really says, given the same draws.
import server/scenarios
import ./contest_helpers { fix_next_contest }
import ./helpers { connect, fix_draws, key_in, send, with_server }

with scenarios

const readme: [u8] = embed "../../README.md"

// Types each line, and returns the exchange as README.md sets it out.
fn transcript(connection: Str, lines: [Str]) -> Text {
  exchange = lines.map(line => "> {line}\n{send(connection, line)}").join("\n")
  indented = exchange.lines().map(line => "    {line}\n").join("")
  "\n\n{indented}\n"
}

test "the example of a round runs as shown" {
  with_server(() => {
    connect("ann")
    fix_draws(120_000)
    expect readme.contains(transcript("ann", ["play ann", "08:30"]))
  })
}

test "the example of entering the contest runs as shown, apart from the key" {
  _ = fix_next_contest(294_693)
  with_server(() => {
    connect("ann")
    shown = transcript("ann", ["register ann", "contest", "22:30"])
    key = key_in(shown) else panic("a registration shows its key")
    expect readme.contains(shown.replace(key, "nzwey4t2pt3uzlkf"))
  })
}
