// Answers SHARES, SAVINGS and CAUSES from the saved events. src/turns.stet decides when a report is
// made, and src/report.stet what its lines say.
import cores
import tasks
import server/listener
import server/store
import ./bill
import ./breakdown
import ./protocol
import ./rejection { Rejection }
import ./report
import ./state { database }
import ./turns
import ./units { Name }

// Waits for the report's turn, and returns the whole reply. A report that runs out of memory is
// tried once more, and if that runs out too, this fails with `Rejection.memory`.
pub fn answer(kind: report.Kind, run: Name, model: Name) -> Text {
  turns.run_report(run, database.state().run(run).weight, () => {
    // It's isolated, so that running out of memory ends this try and not the connection.
    tasks.isolated(() => protocol.listing(make(kind, run, model))) catch tasks.StopReport(stop) {
      if stop.reason is :memory { fail Rejection.memory }
      fail listener.EndReason.stopped(stop.reason)
    }
  })
}

// It reads one snapshot, so the run may go on growing meanwhile.
fn make(kind: report.Kind, run: Name, model_name: Name) -> List<Text> {
  snapshot = database.state()
  model = snapshot.model(model_name)
  timeline = store.read_state(snapshot, state => state.timeline(run))
  lines = match kind {
    :ranking(ranking) =>
      cores.compute(() => report.ranking_lines(ranking, timeline, bill.replay(timeline, model)))
    :causes(app) => {
      index = timeline.apps.find(app) else fail Rejection.missing
      causes = store.read_state(snapshot, state => state.causes(run, app))
      cores.compute(() => {
        report.cause_lines(timeline, app, causes, breakdown.replay(timeline, model, index, causes))
      })
    }
  }

  lines else fail Rejection.busy
}
