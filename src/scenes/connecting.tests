// A connection from start to end: what a client may send first, mistakes, limits and goodbyes.
import server/scenarios { checkpoint, close, send_sigterm, set_disk_fault, wait, write_bytes }
import ./helpers { connect, receive, register, send, set_clock, times_in, with_server }

with scenarios

const byte_order_mark: List<u8> = [239, 187, 191]

const telnet_options: List<u8> = [
  255, 251, 31, 255, 251, 32, 255, 251, 24, 255, 251, 39, 255, 253, 1, 255, 251, 3, 255, 253, 3,
]

const not_a_command = "That isn't a command. Type 'help' for the list."

fn is_just_a_round(reply: Str) -> Bool {
  reply.starts_with("A new satellite!") and reply.lines().size == 12 and times_in(reply).size == 11
}

test "a client that begins with a byte order mark or telnet's options gets its round" {
  with_server(() => {
    connect("ann")
    reply = write_bytes("ann", concat([each(byte_order_mark, telnet_options), "play ann\r\n"]), 1s)
    expect is_just_a_round(reply.bytes().utf8_lossy()) and not reply.is_closed()
  })
}

test "a newcomer whose first lines aren't commands can still play" {
  with_server(() => {
    connect("ann")
    for line in [each("paly ann", "ann", "top 10"), "help contest", "top 10"] {
      expect send("ann", line) == not_a_command
    }

    expect is_just_a_round(send("ann", "play ann"))
  })
}

// Sends the bytes in pieces of this size, and returns all that came back. That's none if the server
// hung up.
fn send_in_pieces(connection: Str, bytes: [u8], piece_size: Size) -> Text? {
  var received = List<u8>()
  for piece in bytes.chunks(piece_size) {
    reply = write_bytes(connection, piece, 10ms)
    if reply.is_closed() { return none }
    received.extend(reply.bytes())
  }

  received.utf8_lossy()
}

type Verb = u8 where 251 <= it <= 254
type Unseen = mark | option(Verb, u8)
type Unseens = List<Unseen> where it.size <= 6
type PieceSize = Int where 1 <= it <= 8

// The last few only begin as a mark or an option request does.
const first_lines: List<List<u8>> = ["best bo", "top", "", "paly ann", "12:99", "EHLO there"].map(
  line => copy line.bytes
) + [[255], [255, 250, 1], [255, 255, 1], [239], [239, 187], [239, 187, 190]]

test "whatever unseen bytes come first, and however it's split, a first line is like a later one" (
  unseens: Unseens,
  piece_size: PieceSize,
) {
  set_time_limit(120s)
  preamble: List<u8> = unseens.flat_map(unseen => match unseen {
    :mark => byte_order_mark
    :option(verb, option) => [255, verb, option]
  })

  with_server(() => {
    connect("regular")
    _ = send("regular", "help")  // Every line that it sends from here on is a later one.
    for index, line in first_lines {
      lines = concat([line, "\nbest cy\n"])
      expected = send_in_pieces("regular", lines, lines.size) else panic("it was cut off")
      connect("new-{index}")
      expect send_in_pieces("new-{index}", preamble + lines, piece_size) == expected
    }
  })
}

// A web page can make its visitor's browser post to any port, with lines of the page's choice.
test "a web browser's request ends the connection, and none of its lines runs" {
  set_time_limit(120s)
  path = "/".pad_end(each(1, 1_010, 1_011, 2_000), 'a')
  request = "{each("POST", "GET", "OPTIONS")} {path} HTTP/1.1\r\nHost: x\r\n\r\nregister web\r\n"
  with_server(() => {
    connect("browser")
    expect send_in_pieces("browser", request, each(1, 100, request.size)) is none
    _ = register("web")
  })
}

test "an option that looks like a line ending isn't one, and no option counts toward a line's size" {
  with_server(() => {
    connect("ann")
    options: List<u8> = [255, 253, each('\n', '\r', 255)]
    bytes = concat([byte_order_mark, options, byte_order_mark, "best bo".pad_end(1_024), "\n"])
    expect send_in_pieces("ann", bytes, each(1, bytes.size)) == "bo has no rounds yet.\n"
  })
}

test "those bytes are only ignored at the start of a connection" {
  with_server(() => {
    connect("ann")
    bytes = concat(["\n", each(byte_order_mark, telnet_options), "top\n"])
    expect send_in_pieces("ann", bytes, bytes.size) == "{not_a_command}\n"
  })
}

test "a client that has only sent options may think for half an hour, and holds up no shutdown" {
  with_server(() => {
    connect("ann")

    // Half an option is like half a line, which a shutdown gives a few seconds to arrive.
    (size, limit_ms) = each((3, 1_000), (21, 1_000), (4, 4_000))
    expect send_in_pieces("ann", telnet_options[..size], size) == ""
    wait(29m)
    expect receive("ann") == ""

    since = checkpoint()
    send_sigterm()
    expect checkpoint().at - since.at < limit_ms
    expect receive("ann") == "The server is shutting down. Goodbye."
  })
}

test "a client that never begins a line is closed after half an hour" {
  with_server(() => {
    connect("ann")
    expect send_in_pieces("ann", telnet_options[..each(0, 4, 21)], 21) == ""
    wait(31m)
    expect receive("ann") == "You've been quiet for too long. Goodbye."
  })
}

test "a typo is forgiven" {
  with_server(() => {
    connect("ann")
    expect send("ann", "hlep") == not_a_command
    expect send("ann", "best bo") == "bo has no rounds yet."
  })
}

test "a visitor can ask for help, look up a player and leave" {
  with_server(() => {
    connect("ann")
    expect send("ann", "help").contains("best rounds and best contest total")
    expect send("ann", "  BEST  Bo ") == "bo has no rounds yet."
    expect send("ann", "best b\u{1b}[2J").starts_with("A name is one word")

    reply = write_bytes("ann", "quit\n", 1s)
    expect reply.bytes() == "Clear skies!\n" and reply.is_closed()
  })
}

test "a line of 1,024 bytes is read, and a longer one ends the connection" {
  with_server(() => {
    connect("ann")
    expect send("ann", "best bo".pad_end(1_024)) == "bo has no rounds yet."
    expect send("ann", "best bo".pad_end(1_025)) == "That line is too long. Goodbye."
  })
}

test "a last line with no line ending isn't a guess" {
  with_server(() => {
    connect("zed")
    _ = send("zed", "play zed")
    expect write_bytes("zed", "12:00", 1s).bytes().is_empty()
    close("zed")
    wait(10s)

    connect("reader")
    expect send("reader", "best zed") == "zed has no rounds yet."
  })
}

test "a player may think for half an hour" {
  with_server(() => {
    connect("ann")
    for _ in 0..2 {
      wait(29m)
      expect send("ann", "best bo") == "bo has no rounds yet."
    }

    wait(31m)
    expect receive("ann") == "You've been quiet for too long. Goodbye."
  })
}

test "a shutdown doesn't wait for an idle player" {
  with_server(() => {
    connect("ann")
    since = checkpoint()
    send_sigterm()
    expect since.exit_codes() == [0]
    expect checkpoint().at - since.at < 1_000
    expect receive("ann") == "The server is shutting down. Goodbye."
  })
}

test "the lines that come after 'quit' don't run, even if they arrive with it" {
  with_server(() => {
    reply = write_bytes("gus", "play gus\nquit\n12:00\nregister gus\n", 1s)
    after_welcome = reply.bytes().utf8_lossy().lines()[2..].join("\n")
    expect reply.bytes().starts_with("Welcome to Guess the Rise.") and reply.is_closed()
    expect after_welcome.strip_suffix("\nClear skies!") is some(rest) and is_just_a_round(rest)

    connect("reader")
    expect send("reader", "best gus") == "gus has no rounds yet."
    expect send("reader", "login gus abc")
      == "That name isn't registered. Type 'register' and the name to claim it."
  })
}

test "a command that waits for a hanging disk doesn't hold back the replies before it" {
  with_server(() => {
    _ = register("ann")
    set_disk_fault(:slow(10m))
    set_clock("02 00:00:00")
    line = each("register bo", "contest", "results")
    expect send("ann", "hlep\n{line}") == not_a_command
  })
}
