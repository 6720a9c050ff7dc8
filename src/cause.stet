// Sorts the work that's charged to one app into causes, and follows each request's holds. It knows
// nothing of power.
import ./event { Deadline, Event, Work }
import ./units { Millis, Name }

// A cause is all of the app's WAKEs with one who and tag, or all of its SENTs with one who.
pub type Cause = request(by: Name, tag: Name) | sender(by: Name)

// A cause's position, in the order that they first came.
pub type CauseIndex = Size

// How often a cause happened. A sender has only a count.
pub data Tally {
  count: Size = 0,       // Its holds, or its SENTs.
  unreleased: Size = 0,  // The holds that a restart or the end of the run cut off.
  held: Millis = 0,
  longest: Millis = 0,
  longest_from: Millis = 0,
}

pub data Causes {
  list: List<(Cause, Tally)>,
  of_event: List<CauseIndex?>,  // For each of the run's events, its cause if it was for the app.
}

// One that times out stays until an event would have ended it, and then counts up to its deadline.
data Hold { since: Millis, deadline: Deadline }

// Finds an app's causes an event at a time.
pub type Tracker {
  app: Name,
  tallies: Map<Cause, Tally> = Map(),
  of_event: List<CauseIndex?> = [],
  holds: Map<CauseIndex, Hold> = Map(),  // Those that no event has ended yet.
  now: Millis = 0,
}

pub fn Tracker.new(app: Name) -> Tracker { Tracker { app } }

pub fn Tracker.add(edit self, event: Event) {
  @now = event.at
  var cause: CauseIndex? = none
  match event.action {
    :wake(work, tag) => if @is_for_app(work) {
      cause = @hold(work.by, tag, event.deadline())
    } else {
      @release(work.by, tag)
    }
    :release(by, tag) => @release(by, tag)
    :sent(work, _) => if @is_for_app(work) { cause = @send(work.by) }
    :restart => @cut_holds()
    :tick => {}
  }

  @of_event.push(cause)
}

pub fn Tracker.finish(take self) -> Causes {
  @cut_holds()
  Causes { list: @tallies.into_list(), of_event: @of_event }
}

fn Tracker.is_for_app(self, work: Work) -> Bool { work.payers().has(@app) }

// Begins a hold, or continues one that hasn't timed out.
fn Tracker.hold(edit self, by: Name, tag: Name, deadline: Deadline) -> CauseIndex {
  index = @tallies.position_or_insert(:request(by, tag), Tally {})
  var since = @now
  if @holds.get(index) is some(hold) {
    if hold.deadline.has_passed(@now) {
      @tallies.value_at(index).add_hold(hold, @now)
    } else {
      since = hold.since
    }
  }

  @holds[index] = Hold { since, deadline }
  index
}

fn Tracker.release(edit self, by: Name, tag: Name) {
  index = @tallies.position(:request(by, tag)) else return
  hold = @holds.swap_remove(index) else return
  @tallies.value_at(index).add_hold(hold, @now)
}

fn Tracker.cut_holds(edit self) {
  for index, hold in replace(edit @holds, Map()) {
    edit tally = @tallies.value_at(index)
    tally.add_hold(hold, @now)
    if not hold.deadline.has_passed(@now) { tally.unreleased += 1 }
  }
}

fn Tracker.send(edit self, by: Name) -> CauseIndex {
  index = @tallies.position_or_insert(:sender(by), Tally {})
  @tallies.value_at(index).count += 1
  index
}

fn Tally.add_hold(edit self, hold: Hold, now: Millis) {
  (from, to) = (hold.since, hold.deadline.end_by(now))
  if @count == 0 or to - from > @longest {
    @longest = to - from
    @longest_from = from
  }

  @count += 1
  @held += to - from
}
