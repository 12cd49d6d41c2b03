// These tests are about the first bytes that a client sends to the real main.
import server/scenarios { write_bytes }
import ./client { connect, send, times_in, with_server }

with scenarios

const byte_order_mark: List<u8> = [239, 187, 191]

const telnet_options: List<u8> = [
  255, 251, 31, 255, 251, 32, 255, 251, 24, 255, 251, 39, 255, 253, 1, 255, 251, 3, 255, 253, 3,
]

const not_a_command = "That isn't a command. Type 'help' for the list."

fn is_just_a_round(reply: Str) -> Bool {
  reply.starts_with("A new satellite!") and reply.lines().size == 12 and times_in(reply).size == 11
}

test "a client that begins with a byte order mark or telnet's options gets its round" {
  with_server(() => {
    connect("ann")
    reply = write_bytes("ann", concat([each(byte_order_mark, telnet_options), "play ann\r\n"]), 1s)
    expect is_just_a_round(reply.bytes().utf8_lossy()) and not reply.is_closed()
  })
}

test "a newcomer whose first lines aren't commands can still play" {
  with_server(() => {
    connect("ann")
    for line in [each("paly ann", "ann", "top 10"), "help contest", "top 10"] {
      expect send("ann", line) == not_a_command
    }

    expect is_just_a_round(send("ann", "play ann"))
  })
}
