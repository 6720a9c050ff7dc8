// What a phone tells us.
import ./units { Millis, Name }

// Who did something, and the apps that it was done for, if it wasn't for itself.
pub data Work { by: Name, on_behalf_of: List<Name> }

pub type Action =
  | wake(work: Work, tag: Name)
  | release(by: Name, tag: Name)
  // A phone knows a transmission's length only afterwards, so this has the time of its end.
  | sent(work: Work, length: Millis)
  | restart
  | tick  // Nothing happened, but time has passed.

// `timeout` is how long a WAKE's request may last. It isn't in the case `wake`, whose values are
// already saved by position.
pub data Event { at: Millis, action: Action, timeout: Millis? = none }
  where timeout is none or action is :wake(_, _)

// A wake request is known by who made it, and its tag.
pub type RequestKey = (Name, Name)

// The request that an action makes, replaces or releases.
pub spec fn request_key(action: Action) -> RequestKey? {
  match action {
    :wake(work, tag) => (work.by, tag)
    :release(by, tag) => (by, tag)
    :sent(_, _) | :restart | :tick => none
  }
}

// A phone numbers the events of a run from 1, so that it can safely send them again.
pub type EventNumber = Int where it >= 1
pub data Numbered { number: EventNumber, event: Event }

pub fn Work.payers(self) -> List<Name> {
  if @on_behalf_of.is_empty() { [@by] } else { @on_behalf_of }
}

pub fn Event.payers(self) -> List<Name> {
  match @action {
    :wake(work, _) | :sent(work, _) => work.payers()
    :release(_, _) | :restart | :tick => []
  }
}

// Whether TIMEOUT or a second FOR comes after its FOR, where it would be billed as an app.
pub fn Event.has_misplaced_keyword(self) -> Bool {
  match @action {
    :wake(work, _) | :sent(work, _) =>
      work.on_behalf_of.has("TIMEOUT") or work.on_behalf_of.has("FOR")
    :release(_, _) | :restart | :tick => false
  }
}

// When a request's time is up, if it has a timeout. That may be later than a run can last.
pub data Deadline { at: Size? }

pub fn Event.deadline(self) -> Deadline { Deadline { at: @timeout.map(length => @at + length) } }

// A request times out before any event that has the time of its deadline.
pub fn Deadline.has_passed(self, now: Millis) -> Bool { @at is some(at) and at <= now }

// When the request ends, if nothing else has ended it before `now`.
pub fn Deadline.end_by(self, now: Millis) -> Millis { min(@at else now, now) }

// An event counts once, or once for each app if it's for several.
pub fn Event.weight(self) -> Size {
  match @action {
    :wake(work, _) | :sent(work, _) => max(work.on_behalf_of.size, 1)
    :release(_, _) | :restart | :tick => 1
  }
}
