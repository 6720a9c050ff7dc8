// Reads a connection's lines.
import server/listener
import ./event { Numbered }
import ./protocol
import ./rejection { Rejection }

const max_line_size = 4_096
const max_batch_size = 1_000

// Waits for the next line.
pub fn read_line(edit connection: listener.Connection) -> List<u8> {
  connection.read_line(max_line_size) catch :too_long { fail Rejection.long }
}

// The next line, if all of it has arrived. It's left to be read.
pub fn peek_line(connection: listener.Connection) -> [u8]? {
  size = try connection.buffered().first_items(max_line_size).find('\n')
  connection.buffered()[..size]
}

// Returns `first` and the events that have already arrived behind it, so that a burst waits for the
// disk only once. Any other line is left for the next read.
pub fn read_batch(edit connection: listener.Connection, take first: Numbered) -> List<Numbered> {
  var batch: List<Numbered> = [first]
  while batch.size < max_batch_size {
    line = peek_line(connection) else break
    request = protocol.parse(line) catch _ { break }
    :event(next) = request else break
    batch.push(next)
    connection.skip(line.size + 1)
  }

  batch
}
