// Serves one connection: reads each line, passes its command on, and sends the reply. A write gets
// its reply only once it's on disk.
import error
import net
import server/listener
import server/rules
import ./inbox
import ./outbox { Outbox }
import ./protocol
import ./rejection { Rejection }
import ./reporting
import ./runs
import ./state { RunId, database }

pub const options: listener.Options = listener.Options {
  idle_timeout: 1h,  // A sleeping phone has nothing to say, even partway through a line.
  shutdown_timeout: 4s,
}

pub fn handle_connection(edit connection: listener.Connection) {
  // A client may still be writing, so a reply never goes out by a call that waits without reading.
  claim never uses listener.Connection.send except [listener.Connection.send_while_reading]

  var open_run: RunId? = none, outbox = Outbox()
  loop {
    if outbox.is_full() or inbox.peek_line(connection) is none { outbox.flush(edit connection) }
    connection.mark_idle()  // A shutdown doesn't wait for a connection that is between requests.
    reply = answer_next_line(edit connection, edit outbox, edit open_run) catch Rejection(reason) {
      outbox.add(reason.reply())
      if reason.closes_connection() { break }
      continue
    }

    outbox.add(reply)
  }

  outbox.flush(edit connection)
}

pub fn send_goodbye(socket: net.Conn, reason: listener.EndReason) {
  match reason {
    :full => _ = Net.write(socket, "{Rejection.busy.reply()}\n")
    :too_long | :draining | :idle | :stopped(_) | :closed | :aborted => {}
  }
}

fn answer_next_line(
  edit connection: listener.Connection,
  edit outbox: Outbox,
  edit open_run: RunId?,
) -> Text {
  line = inbox.read_line(edit connection)

  // A full listener may evict a client that hasn't sent a line yet, so this can't go in `options`.
  // After that it mustn't, or it would drop a phone whose naps in one line add up to an hour. Only
  // the first time changes anything.
  connection.evict_when_full = :never

  respond(line, edit connection, edit outbox, edit open_run) catch error.Error(failure) {
    Log.line("can't use the store: {failure}")
    fail Rejection.down
  }
}

fn respond(
  line: [u8],
  edit connection: listener.Connection,
  edit outbox: Outbox,
  edit open_run: RunId?,
) -> Text {
  // If an OPEN is rejected, the events that follow it mustn't go into the run before.
  if protocol.is_open(line) { open_run = none }

  match protocol.parse(line) {
    :define_model(name, model) => {
      database.change(rules.no_caller(), (state, _) => state.define_model(name, model))
      "OK"
    }
    :open(name) => {
      run = runs.open(name)
      open_run = RunId { name, serial: run.serial }
      "OK {run.events} {run.end}"
    }
    :event(numbered) => {
      run = open_run else fail Rejection.missing
      receipt = runs.record(run, inbox.read_batch(edit connection, numbered))
      if receipt.has_conflict { open_run = none }
      receipt.replies.join("\n")
    }
    :report(kind, run, model) => {
      outbox.flush(edit connection)  // Earlier replies needn't wait for the replay.
      reporting.answer(kind, run, model)
    }
    :list_runs => {
      all_runs = database.state().all_runs()
      protocol.listing(all_runs.map(((name, run)) => "{name} {run.events} {run.end}"))
    }
    :delete(run) => {
      runs.delete(run)
      "OK"
    }
  }
}
