// Sends a connection's replies. A client may write a long log before it reads any, so the server
// has to go on reading while it waits to write, or each would wait for the other.
import net
import server/listener

const max_read_ahead = 64 << 20

// Reading ahead takes memory, so it's only for a client that has taken no reply for this long.
const read_ahead_after = 1s

// Short replies to lines that arrived together share a write, up to this size.
const max_held_size = 4 << 10

pub type Outbox { held: Text = "" }

pub fn Outbox.new() -> Outbox { Outbox {} }

pub fn Outbox.add(edit self, reply: Str) { @held.add("{reply}\n") }

pub fn Outbox.is_full(self) -> Bool { @held.size >= max_held_size }

pub fn Outbox.flush(edit self, edit connection: listener.Connection) {
  if @held.is_empty() { return }
  replies = replace(edit @held, "")
  (_, sent) = net.write_counted(connection.socket, replies, read_ahead_after)

  // If the connection has broken, this is the call that fails.
  if sent < replies.size {
    connection.send_while_reading(replies.bytes[sent..], max_read_ahead)
  }
}
