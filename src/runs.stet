// Opens runs, records their events and deletes them. Each returns once its changes are on disk.
import tasks
import server/rules
import server/store
import ./event { Numbered }
import ./rejection { Rejection }
import ./state { Run, RunId, State, database }
import ./units { Name }

// A deleted run may still have pages under this name, which have to go before a new run can begin.
// Each change sweeps only a few, and returns none, so it may take many.
pub fn open(name: Name) -> Run {
  loop {
    opened = database.change(rules.no_caller(), (state, _) => state.open_run(name))
    if opened is some(run) { return run }
  }
}

// ## Recording events

// There's a reply for each event of a batch. A conflict shows that the phone is sending some other
// recording, so the run mustn't get its later events, even those whose numbers are free.
pub data Receipt { replies: List<Text>, has_conflict: Bool }

pub fn record(run: RunId, batch: [Numbered]) -> Receipt {
  database.change(rules.no_caller(), (state, _) => record_each(edit state, run, batch))
}

fn record_each(edit state: State, run: RunId, batch: [Numbered]) -> Receipt {
  claim result.replies.size == batch.size

  // An event is either refused, or else confirmed by its own number and saved under it.
  claim if (old state).is_valid() {
    every i, numbered in batch { is_honest(result.replies[i], state, run.name, numbered) }
  }

  var replies = List<Text>(), has_conflict = false
  for at, numbered in batch {
    invariant if (old state).is_valid() {
      state.is_valid() and every i in 0..at { is_honest(replies[i], state, run.name, batch[i]) }
    }

    reply = {
      if has_conflict { fail Rejection.missing }
      state.record(run, numbered)
      "OK {numbered.number}"
    } catch Rejection(reason) {
      if reason is :conflict { has_conflict = true }
      reason.reply()
    }

    replies.push(reply)
  }

  Receipt { replies, has_conflict }
}

spec fn is_honest(reply: Str, state: State, run: Name, numbered: Numbered) -> Bool {
  reply.starts_with("ERR ")
    or (reply == "OK {numbered.number}" and state.event(run, numbered.number) == numbered.event)
}

// ## Deleting

pub fn delete(name: Name) {
  database.change(rules.no_caller(), (state, _) => state.delete_run(name))
  sweep(name)
}

// Frees a deleted run's pages in many small changes, so that other writes get their turns.
fn sweep(name: Name) {
  while database.change(rules.no_caller(), (state, _) => state.sweep(name)) {}
}

// Finishes any delete that was cut short before the server started. It's isolated, so that
// running out of memory here doesn't end the server.
pub fn sweep_leftovers() {
  tasks.isolated(() => {
    for name in store.read_state(database.state(), state => state.unswept()) { sweep(name) }
  }) catch failure {
    if not tasks.is_canceled() { Log.line("can't free a deleted run's events: {failure}") }
  }
}
