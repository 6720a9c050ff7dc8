// What a run's events mean, put as plainly as it can be. Only claims use this, and it shares no
// code with the timeline that it judges.
import ./event { Event, RequestKey, Work, request_key }
import ./units { Name }

// **On behalf.** Work is for the apps that it names, or else for whoever did it.
pub spec fn is_for(work: Work, app: Name) -> Bool {
  if work.on_behalf_of.size > 0 { work.on_behalf_of.has(app) } else { app == work.by }
}

pub spec fn charges(event: Event, app: Name) -> Bool {
  match event.action {
    :wake(work, _) | :sent(work, _) => is_for(work, app)
    :release(_, _) | :restart | :tick => false
  }
}

// ## Restarts

// The events from one start of the phone up to its next restart, or to the end of the run.
pub spec data Boot { start: Int, end: Int, events: [Event] }

pub spec fn boots(events: [Event]) -> [Boot] { past_boots(events) + [latest_boot(events)] }

pub spec fn latest_boot(events: [Event]) -> Boot {
  last = events.last() else return Boot { start: 0, end: 0, events: [] }
  if last.action is :restart { return Boot { start: last.at, end: last.at, events: [] } }
  boot = latest_boot(events[..events.size - 1])
  Boot { start: boot.start, end: last.at, events: boot.events + [last] }
}

pub spec fn past_boots(events: [Event]) -> [Boot] {
  last = events.last() else return []
  earlier = events[..events.size - 1]
  if last.action is not :restart { return past_boots(earlier) }
  past_boots(earlier) + [Boot { ..latest_boot(earlier), end: last.at }]
}

// ## Requests and transmissions

// An app used something from `from` up to, but not including, `to`.
pub spec data Use { app: Name, from: Int, to: Int }

// A request lasts from its WAKE until it's released or replaced, or else to the end of its boot.
// But it ends sooner if its time is up.
pub spec fn is_request(boot: Boot, use: Use) -> Bool {
  any i, event in boot.events {
    event.action is :wake(work, tag)
      and is_for(work, use.app)
      and use.from == event.at
      and use.to
        == sooner(time_up(event), first_mention(boot.events[i + 1..], (work.by, tag)) else boot.end)
  }
}

pub spec fn time_up(wake: Event) -> Int? { wake.at + (try wake.timeout) }

pub spec fn sooner(limit: Int?, end: Int) -> Int {
  if limit is some(time) and time < end { time } else { end }
}

// The time of the first of these events that releases or makes this request.
pub spec fn first_mention(events: [Event], key: RequestKey) -> Int? {
  events.first_where(event => request_key(event.action) == key)?.at
}

// A transmission ends at its SENT, and reaches back no further than the start of its boot.
pub spec fn is_transmission(boot: Boot, use: Use) -> Bool {
  any event in boot.events {
    event.action is :sent(work, length)
      and is_for(work, use.app)
      and use.from == max(event.at - length, boot.start)
      and use.to == event.at
  }
}
