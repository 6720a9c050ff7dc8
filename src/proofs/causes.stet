// The lemmas that show that what the causes owe adds up, and that their savings are real.
part of breakdown

// Whether each of the app's spans is from a cause that uses this resource.
spec fn are_explained(
  spans: [Span],
  subject: Subject,
  resources: [Resource],
  resource: Resource,
) -> Bool {
  resources.size == subject.causes
    and 0 <= subject.app < subject.apps
    and are_known(spans, subject)
    and every span in spans {
      span.app != subject.app
        or any cause, used in resources { is_from(span, subject, cause) and used == resource }
    }
}

spec fn all_explained(sessions: [Session], subject: Subject, resources: [Resource]) -> Bool {
  every session in sessions {
    are_explained(session.wakes, subject, resources, :processor)
      and are_explained(session.sends, subject, resources, :radio)
  }
}

// ## Savings

// A cause is a layer's only member, in the only app that needs it, just when it'd be off without
// it.
proof fn alone_is_missed(
  spans: [Span],
  layer: Layer,
  subject: Subject,
  resources: [Resource],
  cause: Int,
  moment: Int,
) {
  require are_explained(spans, subject, resources, layer.resource) and 0 <= cause < subject.causes
  claim Int(is_alone(spans, layer.linger, subject, cause, moment))
    == Int(bill.is_needed(spans, layer.linger, bill.nobody, moment))
      - Int(bill.is_needed(spans_without(spans, subject, cause), layer.linger, bill.nobody, moment))

  if cause_needs(spans, layer.linger, subject, cause, moment) {
    only_one(
      subject.causes,
      cause,
      other => cause_needs(spans, layer.linger, subject, other, moment),
    )
    only_one(subject.apps, subject.app, app => bill.needs(spans, layer.linger, app, moment))
    prove every span in spans {
      if span.from <= moment < span.to + layer.linger
          and is_alone(spans, layer.linger, subject, cause, moment) {
        is_from(span, subject, cause)
      }
    } by {
      prove bill.needs(spans, layer.linger, span.app, moment)
    }
  }
}

proof fn only_one(size: Int, one: Int, passes: fn(Int) -> Bool) {
  require 0 <= one < size and passes(one)
  claim (range_list(0, size).count(passes) == 1) == every i in 0..size { i == one or not passes(i) }
}

proof fn saving_is_real(
  sessions: [Session],
  layers: [Layer],
  subject: Subject,
  resources: [Resource],
  cause: Int,
) {
  require all_explained(sessions, subject, resources) and 0 <= cause < subject.causes
  claim total_due(sessions, layers, subject, :saving(cause))
    == bill.energy_above_idle(sessions, layers, bill.nobody)
      - energy_without(sessions, layers, subject, cause)

  prove every layer in layers {
    layer_due(sessions, layer, subject, :saving(cause))
      == bill.layer_energy(sessions, layer, bill.nobody)
        - sessions.sum(session => session_without(session, layer, subject, cause))
  } by {
    prove every session in sessions {
      session_due(session, layer, subject, :saving(cause))
        == bill.session_energy(session, layer, bill.nobody)
          - session_without(session, layer, subject, cause)
    } by {
      saved_time(
        bill.layer_spans(session, layer),
        layer,
        subject,
        resources,
        cause,
        session.start,
        session.end,
      )
    }
  }
}

proof fn saved_time(
  spans: [Span],
  layer: Layer,
  subject: Subject,
  resources: [Resource],
  cause: Int,
  from: Int,
  to: Int,
) {
  require are_explained(spans, subject, resources, layer.resource) and 0 <= cause < subject.causes
  claim due(spans, layer, subject, :saving(cause), from, to)
    == layer.power * bill.time_needed(spans, layer.linger, bill.nobody, from, to)
      - layer.power * bill.time_needed(
        spans_without(spans, subject, cause),
        layer.linger,
        bill.nobody,
        from,
        to,
      )
  decreases to - from

  if from < to {
    saved_time(spans, layer, subject, resources, cause, from, to - 1)
    alone_is_missed(spans, layer, subject, resources, cause, to - 1)
  }
}

proof fn saving_is_within_energy(
  sessions: [Session],
  layers: [Layer],
  subject: Subject,
  cause: Int,
) {
  require 0 <= subject.app < subject.apps and 0 <= cause < subject.causes
  claim 0
    <= total_due(sessions, layers, subject, :saving(cause))
    <= total_due(sessions, layers, subject, :energy(cause))

  prove every layer in layers {
    0
      <= layer_due(sessions, layer, subject, :saving(cause))
      <= layer_due(sessions, layer, subject, :energy(cause))
  } by {
    prove every session in sessions {
      0
        <= session_due(session, layer, subject, :saving(cause))
        <= session_due(session, layer, subject, :energy(cause))
    } by {
      spec spans = bill.layer_spans(session, layer)
      prove every moment in session.start..session.end {
        0
          <= power_due(spans, layer, subject, :saving(cause), moment)
          <= power_due(spans, layer, subject, :energy(cause), moment)
      }
    }
  }
}

// ## Adding up

// The portions of the first `causes` causes.
proof fn portions_so_far(spans: [Span], layer: Layer, subject: Subject, causes: Int, moment: Int) {
  spec count = members(spans, layer.linger, subject, subject.causes, moment)
  spec done = members(spans, layer.linger, subject, causes, moment)
  spec power = app_power(spans, layer, subject, moment)

  require count > 0 and causes >= 0 and power >= 0

  claim range_list(0, causes).sum(cause => cause_power(spans, layer, subject, cause, moment))
    == power / count * done + min(done, power % count)

  decreases causes

  if causes > 0 { portions_so_far(spans, layer, subject, causes - 1, moment) }
}

// The app's figures under the headings that are about this resource.
spec fn share_of(resource: Resource, figure: fn(Heading) -> Int) -> Int {
  if resource is :processor { figure(:awake) } else { figure(:sending) + figure(:tail) }
}

proof fn moment_adds_up(
  spans: [Span],
  layer: Layer,
  subject: Subject,
  resources: [Resource],
  resource: Resource,
  moment: Int,
) {
  require are_explained(spans, subject, resources, layer.resource)
  claim sum_using(
    resources,
    resource,
    cause => power_due(spans, layer, subject, :energy(cause), moment),
  ) == share_of(resource, heading => power_due(spans, layer, subject, :share(heading), moment))

  prove every cause, used in resources {
    used == layer.resource or not cause_needs(spans, layer.linger, subject, cause, moment)
  }

  if resource == layer.resource and bill.needs(spans, layer.linger, subject.app, moment) {
    portions_so_far(spans, layer, subject, subject.causes, moment)
    prove sum_using(
      resources,
      resource,
      cause => power_due(spans, layer, subject, :energy(cause), moment),
    )
      == range_list(0, subject.causes)
        .sum(cause => cause_power(spans, layer, subject, cause, moment))
  }
}

proof fn time_adds_up(
  spans: [Span],
  layer: Layer,
  subject: Subject,
  resources: [Resource],
  resource: Resource,
  from: Int,
  to: Int,
) {
  require are_explained(spans, subject, resources, layer.resource)
  claim sum_using(
    resources,
    resource,
    cause => due(spans, layer, subject, :energy(cause), from, to),
  ) == share_of(resource, heading => due(spans, layer, subject, :share(heading), from, to))
  decreases to - from

  if from < to {
    time_adds_up(spans, layer, subject, resources, resource, from, to - 1)
    moment_adds_up(spans, layer, subject, resources, resource, to - 1)
  }
}

proof fn layer_adds_up(
  sessions: [Session],
  layer: Layer,
  subject: Subject,
  resources: [Resource],
  resource: Resource,
) {
  require all_explained(sessions, subject, resources)
  claim sum_using(resources, resource, cause => layer_due(sessions, layer, subject, :energy(cause)))
    == share_of(resource, heading => layer_due(sessions, layer, subject, :share(heading)))
  decreases sessions.size

  if sessions.last() is some(last) {
    layer_adds_up(sessions[..sessions.size - 1], layer, subject, resources, resource)
    time_adds_up(
      bill.layer_spans(last, layer),
      layer,
      subject,
      resources,
      resource,
      last.start,
      last.end,
    )
  }
}

proof fn causes_add_up(
  sessions: [Session],
  layers: [Layer],
  subject: Subject,
  resources: [Resource],
  resource: Resource,
) {
  require all_explained(sessions, subject, resources)
  claim sum_using(
    resources,
    resource,
    cause => total_due(sessions, layers, subject, :energy(cause)),
  ) == share_of(resource, heading => total_due(sessions, layers, subject, :share(heading)))
  decreases layers.size

  if layers.last() is some(last) {
    causes_add_up(sessions, layers[..layers.size - 1], subject, resources, resource)
    layer_adds_up(sessions, last, subject, resources, resource)
  }
}
