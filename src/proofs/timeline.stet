// The terms and lemmas that connect the builder's steps to what the events mean.
part of timeline

// Whether this was a request that a later one of these events ended.
spec fn has_ended(events: [Event], use: Use) -> Bool {
  any i, event in events {
    event.action is :wake(work, tag)
      and history.is_for(work, use.app)
      and use.from == event.at
      and history.first_mention(events[i + 1..], (work.by, tag)) is some(end)
      and use.to == history.sooner(history.time_up(event), end)
  }
}

// Whether there's a request that none of these events has ended, and that would come to this use if
// one ended it at `end`. Its time may already be up.
spec fn is_pending(events: [Event], key: RequestKey, use: Use, end: Int) -> Bool {
  any i, event in events {
    event.action is :wake(work, tag)
      and (work.by, tag) == key
      and history.is_for(work, use.app)
      and use.from == event.at
      and use.to == history.sooner(history.time_up(event), end)
      and history.first_mention(events[i + 1..], key) is none
  }
}

spec fn names_app(indexes: [AppIndex], apps: [Name], app: Name) -> Bool {
  any index in indexes { apps.get(index) == app }
}

spec fn Builder.holds(self, key: RequestKey, use: Use, end: Int) -> Bool {
  @requests.get(key) is some(request)
    and use.from == request.since
    and use.to == history.sooner(request.deadline.at, end)
    and names_app(request.payers, @apps.names, use.app)
}

// Whether the session that's under way is this one, so far.
spec fn Builder.is_in(self, boot: Boot) -> Bool {
  @start == boot.start
    and @now == boot.end
    and (every use: Use {
      shows(@sends, @apps.names, use) == history.is_transmission(boot, use)
    })
    and (every use: Use {
      shows(@wakes, @apps.names, use) == has_ended(boot.events, use)
    })
    and every key: RequestKey {
      every use: Use {
        every end: Int {
          @holds(key, use, end) == is_pending(boot.events, key, use, end)
        }
      }
    }
}

// Whether its spans keep their WAKEs' timeouts, and its requests will.
spec fn Builder.keeps_timeouts(self, events: [Event]) -> Bool {
  @position == events.size
    and end_in_time(@wakes, events)
    and (every session in @finished { end_in_time(session.wakes, events) })
    and every _, request in @requests {
      events.get(request.origin) is some(event)
        and event.action is :wake(_, _)
        and request.since == event.at
        and request.deadline.at == history.time_up(event)
    }
}

// Whether one more session has ended, at this time, and the next has no spans yet.
spec fn has_restarted(at: Millis, before: Builder, after: Builder) -> Bool {
  after.wakes.is_empty()
    and after.sends.is_empty()
    and after.finished.size == before.finished.size + 1
    and after.finished.last() is some(last)
    and last.end == at
}

proof fn one_more_event(events: [Event], next: Event) {
  claim every use: Use {
    has_ended(events + [next], use)
      == (has_ended(events, use)
        or (request_key(next.action) is some(key) and is_pending(events, key, use, next.at)))
  }

  claim every key: RequestKey {
    every use: Use {
      every end: Int {
        is_pending(events + [next], key, use, end)
          == if request_key(next.action) == key {
            next.action is :wake(work, _)
              and history.is_for(work, use.app)
              and use.from == next.at
              and use.to == history.sooner(history.time_up(next), end)
          } else {
            is_pending(events, key, use, end)
          }
      }
    }
  }
}

proof fn closed_session_matches(builder: Builder, boot: Boot, session: Session) {
  require builder.is_in(boot) and closes(session, builder) and session.start == boot.start
  claim matches_boot(session, builder.apps.names, Boot { ..boot, end: session.end })

  spec apps = builder.apps.names
  prove every key: RequestKey {
    every use: Use {
      if builder.holds(key, use, session.end) { shows(session.wakes, apps, use) }
    }
  } by {
    if builder.requests.get(key) is some(request)
        and request.payers.first_where(app => apps.get(app) == use.app) is some(app) {
      prove session.wakes.has(Span {
        app,
        from: request.since,
        to: request.end(session.end),
        origin: request.origin,
      })
    }
  }

  prove every use: Use {
    shows(session.wakes, apps, use)
      == (shows(builder.wakes, apps, use)
        or any key: RequestKey { builder.holds(key, use, session.end) })
  }

  prove every use: Use {
    shows(session.wakes, apps, use) == history.is_request(Boot { ..boot, end: session.end }, use)
  }
}
