// Checks the timeline, the bill and the breakdown against a plain phone that is stepped a
// millisecond at a time. It's written from the spec and README.md, knows nothing of layers or
// spans, and finds a saving by running again without the app or the cause.
import ./bill
import ./helpers { AppInRun, app_in, model_of, ranking_report, timeline_of }
import ./model { Model }
import ./report

type App = a | b | c | d | e
type Tag = x | y
type Small = Int where 0 <= it <= 6
type Timeout = Int where 0 <= it <= 12
type Apps = List<App> where it.size <= 5

type Deed =
  | wake(by: App, tag: Tag, timeout: Timeout?, on_behalf_of: Apps)
  | release(by: App, tag: Tag)
  | sent(by: App, length: Small, on_behalf_of: Apps)
  | restart
  | tick

data Step { pause: Small, deed: Deed }
type Steps = List<Step> where it.size <= 24

// Each stage of the tail is given as how far the power drops, and how long it then stays there.
type Drops = List<(Small, Small)> where it.size <= 4
data Phone { idle: Small, awake: Small, last_drop: Small, drops: Drops }

// The radio's power once `stage` of the drops have happened.
fn Phone.radio(self, stage: Int) -> Int { @last_drop + @drops[stage..].sum(drop => drop.0) }

// What the phone draws above idle. The radio's stage is 0 while it sends, and none once it's off.
data Draw { processor: Int, radio: Int, stage: Int? }

fn Draw.is_sending(self) -> Bool { @stage == 0 }

// What the phone would draw during the millisecond `now`, if only these apps did anything.
fn Phone.draw(self, steps: [Step], active: [App], now: Int) -> Draw {
  var time = 0, held = Set<(App, Tag)>(), is_sending = false
  var last_send: Int? = none
  for step in steps {
    time += step.pause
    if time > now and step.deed is :restart { break }
    match step.deed {
      :wake(by, tag, timeout, others) => if time <= now {
        is_up = timeout is some(length) and time + length <= now
        if is_wanted(by, others, active) and not is_up {
          _ = held.add((by, tag))
        } else {
          held.swap_remove((by, tag))
        }
      }
      :release(by, tag) => if time <= now { held.swap_remove((by, tag)) }
      :sent(by, length, others) => if is_wanted(by, others, active) {
        if time <= now { last_send = time } else if time - length <= now { is_sending = true }
      }
      :restart => {
        held = Set()
        last_send = none
      }
      :tick => {}
    }
  }

  stage: Int? = if is_sending {
    0
  } else if last_send is some(end) {
    @tail_stage(now - end)
  } else {
    none
  }

  radio = stage.map(drops => @radio(drops)) else 0
  Draw { processor: if held.is_empty() { 0 } else { @awake }, radio, stage }
}

fn Phone.tail_stage(self, since_send: Int) -> Int? {
  var left = since_send
  for stage, (_, length) in @drops {
    if left < length { return stage + 1 }
    left -= length
  }

  none
}

fn is_wanted(by: App, on_behalf_of: [App], active: [App]) -> Bool {
  if on_behalf_of.is_empty() { active.has(by) } else { on_behalf_of.any(app => active.has(app)) }
}

fn Phone.energy(self, steps: [Step], active: [App]) -> Int {
  var energy = 0
  for now in 0..steps.sum(step => step.pause) {
    draw = @draw(steps, active, now)
    energy += @idle + draw.processor + draw.radio
  }

  energy
}

data Share { awake: Int = 0, sending: Int = 0, tail: Int = 0 }

fn Share.add_radio(edit self, energy: Int, is_sending: Bool) {
  if is_sending { @sending += energy } else { @tail += energy }
}

// The number of orders in which the five apps can be switched on.
const orders = 120

fn factorial(n: Int) -> Int {
  if n <= 1 { 1 } else { n * factorial(n - 1) }
}

// Each app's fair share, times `orders`. That share is what the app adds to the draw, averaged over
// those orders. A group of apps is a number with a bit for each of them.
fn Phone.fair_shares(self, steps: [Step]) -> List<Share> {
  groups = List.filled_by(32, group => App.all.filter(app => ((group >> Int(app)) & 1) == 1))
  var shares = List.filled(5, Share {})
  for now in 0..steps.sum(step => step.pause) {
    draws = groups.map(active => @draw(steps, active, now))
    for app in App.all {
      alone = 1 << Int(app)
      for group, earlier in groups {
        if earlier.has(app) { continue }
        times = factorial(earlier.size) * factorial(4 - earlier.size)
        (before, after) = (draws[group], draws[group + alone])
        edit share = shares[Int(app)]
        share.awake += times * (after.processor - before.processor)
        share.add_radio(times * (after.radio - before.radio), draws[alone].is_sending())
      }
    }
  }

  shares
}

// Each app's share in whole nanojoules, as NOTES.md has it. Each cost is dealt out like cards.
fn Phone.dealt_shares(self, steps: [Step]) -> List<Share> {
  order = charged_apps(steps)
  radio_costs = @drops.map(drop => Int(drop.0)) + [@last_drop]
  var shares = List.filled(5, Share {})
  for now in 0..steps.sum(step => step.pause) {
    alone = App.all.map(app => @draw(steps, [app], now))
    awake = order.filter(app => alone[Int(app)].processor > 0)
    for app in deal(@awake, awake) { shares[Int(app)].awake += 1 }

    for drop, cost in radio_costs {
      needing = order.filter(app => alone[Int(app)].stage is some(stage) and stage <= drop)
      for app in deal(cost, needing) { shares[Int(app)].add_radio(1, alone[Int(app)].is_sending()) }
    }
  }

  shares
}

// Returns who pays each nanojoule.
fn deal(cost: Int, apps: [App]) -> List<App> {
  if apps.is_empty() { [] } else { List.filled_by(cost, i => apps[i % apps.size]) }
}

// In the order that the run first charged them.
fn charged_apps(steps: [Step]) -> List<App> {
  var apps = List<App>()
  for step in steps {
    match step.deed {
      :wake(by, _, _, others) | :sent(by, _, others) => {
        if others.is_empty() { _ = apps.push_unique(by) }
        for app in others { _ = apps.push_unique(app) }
      }
      :release(_, _) | :restart | :tick => {}
    }
  }

  apps
}

// ## Timeouts

// The same run with no timeouts, from a phone that counts each one down and sends a RELEASE at
// zero.
fn with_releases(steps: [Step]) -> List<Step> {
  var plain = List<Step>(), timers = Map<(App, Tag), Int>()
  for step in steps {
    for _ in 0..step.pause {
      plain.push(Step { pause: 1, deed: :tick })
      for _, edit left in timers { left -= 1 }
      plain.append(ring(edit timers))
    }

    var deed = step.deed
    match step.deed {
      :wake(by, tag, timeout, others) => {
        timers.swap_remove((by, tag))
        if timeout is some(length) { timers[(by, tag)] = length }
        deed = :wake(by, tag, none, others)
      }
      :release(by, tag) => timers.swap_remove((by, tag))
      :restart => timers = Map()
      :sent(_, _, _) | :tick => {}
    }

    plain.push(Step { pause: 0, deed })
    plain.append(ring(edit timers))
  }

  plain
}

// Releases the requests whose timers have run out.
fn ring(edit timers: Map<(App, Tag), Int>) -> List<Step> {
  due = timers.filter((_, left) => left == 0).keys()
  timers.retain((_, left) => left > 0)
  due.map(((by, tag)) => Step { pause: 0, deed: :release(by, tag) })
}

// ## An app's causes

data Cause { by: App, tag: Tag? }  // A sender has no tag.

fn cause_of(deed: Deed, app: App) -> Cause? {
  match deed {
    :wake(by, tag, _, others) if is_wanted(by, others, [app]) => Cause { by, tag }
    :sent(by, _, others) if is_wanted(by, others, [app]) => Cause { by, tag: none }
    else => none
  }
}

// In the order that they first came.
fn plain_causes(steps: [Step], app: App) -> List<Cause> {
  Set.of(steps.filter_map(step => cause_of(step.deed, app))).keys()
}

// The run as it would have been without some of the app's causes. Their work is still done for any
// other apps, and a request that one of them replaced still ends there.
fn without(steps: [Step], app: App, dropped: [Cause]) -> List<Step> {
  steps.map(step => {
    if not dropped.any(cause => cause_of(step.deed, app) == cause) { return step }
    deed: Deed = match step.deed {
      :wake(by, tag, _, apps) if apps.all(each => each == app) => :release(by, tag)
      :wake(by, tag, timeout, apps) => :wake(by, tag, timeout, apps.filter(each => each != app))
      :sent(_, _, apps) if apps.all(each => each == app) => :tick
      :sent(by, length, apps) => :sent(by, length, apps.filter(each => each != app))
      else => step.deed
    }

    Step { ..step, deed }
  })
}

// Whether a phone that draws this needs each cost: staying awake, and then each of the radio's
// drops.
fn Draw.needs(self, cost: Int) -> Bool {
  if cost == 0 { @processor > 0 } else { @stage is some(stage) and stage < cost }
}

// Each cost is dealt out to the apps, and what this one gets is dealt out to its causes.
fn Phone.dealt_causes(self, steps: [Step], app: App) -> List<Int> {
  causes = plain_causes(steps, app)
  runs_alone = causes.map(kept => without(steps, app, causes.filter(cause => cause != kept)))
  powers = [Int(@awake)] + @drops.map(drop => Int(drop.0)) + [@last_drop]
  var energies = List.filled(causes.size, 0)
  for now in 0..steps.sum(step => step.pause) {
    apps_alone = App.all.map(each => @draw(steps, [each], now))
    causes_alone = runs_alone.map(run => @draw(run, [app], now))
    for cost, power in powers {
      apps = charged_apps(steps).filter(each => apps_alone[Int(each)].needs(cost))
      portion = deal(power, apps).count(payer => payer == app)
      needing = List.filled_by(causes.size, i => i).filter(i => causes_alone[i].needs(cost))
      for dealt in 0..portion { energies[needing[dealt % needing.size]] += 1 }
    }
  }

  energies
}

fn Phone.saved_without(self, steps: [Step], app: App, cause: Cause) -> Int {
  @energy(steps, App.all) - @energy(without(steps, app, [cause]), App.all)
}

data Hold { from: Int, length: Int, is_released: Bool }

fn holds_of(steps: [Step], app: App, request: Cause) -> List<Hold> {
  var time = 0, holds = List<Hold>()
  var since: Int? = none
  for step in with_releases(steps) {
    time += step.pause
    if cause_of(step.deed, app) == request {
      since = since else time
    } else if since is some(from) {
      is_released = match step.deed {
        :wake(by, tag, _, _) | :release(by, tag) => Cause { by, tag } == request
        else => false
      }

      if is_released or step.deed is :restart {
        holds.push(Hold { from, length: time - from, is_released })
        since = none
      }
    }
  }

  if since is some(from) {
    holds.push(Hold { from, length: time - from, is_released: false })
  }

  holds
}

// ## The same run, through the real code

// Every power is multiplied by `scale`.
fn Phone.real_model(self, scale: Int) -> Model {
  var text = "IDLE {milliwatts(@idle * scale)} AWAKE {milliwatts(@awake * scale)}"
  text.add(" SEND {milliwatts(@radio(0) * scale)}")
  for stage, (_, length) in @drops {
    text.add(" TAIL {milliwatts(@radio(stage + 1) * scale)} {length}")
  }

  model_of(text)
}

fn milliwatts(microwatts: Int) -> Text { "{microwatts / 1000}.{(microwatts % 1000).zero_pad(3)}" }

fn lines_of(steps: [Step]) -> List<Text> {
  var time = 0, lines = List<Text>()
  for step in steps {
    time += step.pause
    lines.push(match step.deed {
      :wake(by, tag, timeout, others) =>
        "{time} WAKE {by.name} {tag.name}{timeout_clause(timeout)}{for_clause(others)}"
      :release(by, tag) => "{time} RELEASE {by.name} {tag.name}"
      :sent(by, length, others) => "{time} SENT {by.name} {length}{for_clause(others)}"
      :restart => "{time} RESTART"
      :tick => "{time} TICK"
    })
  }

  lines
}

fn timeout_clause(timeout: Timeout?) -> Text { timeout.map(length => " TIMEOUT {length}") else "" }

fn for_clause(apps: [App]) -> Text {
  if apps.is_empty() { "" } else { " FOR " + apps.map(app => app.name).join(" ") }
}

// Returns the bill with every power multiplied by `scale`, and an account for each of `App.all`.
fn real_bill(phone: Phone, steps: [Step], scale: Int) -> (bill.Bill, List<bill.Account>) {
  timeline = timeline_of(lines_of(steps))
  real = bill.replay(timeline, phone.real_model(scale))
  accounts = App.all.map(app => {
    if timeline.apps.find(app.name) is some(at) { real.accounts[at] } else { bill.Account {} }
  })

  (real, accounts)
}

fn real_ranking(ranking: report.Ranking, phone: Phone, steps: [Step]) -> List<Text> {
  ranking_report(ranking, timeline_of(lines_of(steps)), phone.real_model(1))
}

fn real_app(steps: [Step], app: App) -> AppInRun { app_in(lines_of(steps), app.name) }

test "the shares and the baseline add up to what a plain phone draws" (phone: Phone, steps: Steps) {
  (real, accounts) = real_bill(phone, steps, 1)
  expect real.total == phone.energy(steps, App.all)
  expect real.idle == phone.energy(steps, [])
  expect real.idle + accounts.sum(account => account.share()) == real.total
}

test "a saving is what a plain phone saves without the app" (phone: Phone, steps: Steps) {
  (_, accounts) = real_bill(phone, steps, 1)
  for at, app in App.all {
    without = phone.energy(steps, App.all.filter(other => other != app))
    expect accounts[at].saving == phone.energy(steps, App.all) - without
  }
}

fn share_of(account: bill.Account) -> Share {
  Share { awake: account.awake, sending: account.sending, tail: account.tail }
}

// At `orders` times the power, nothing is rounded.
test "a share is what the app adds, averaged over every order" (phone: Phone, steps: Steps) {
  (_, accounts) = real_bill(phone, steps, orders)
  expect accounts.map(share_of) == phone.fair_shares(steps)
}

test "each cost's odd nanojoules go to the apps that were charged first" (
  phone: Phone,
  steps: Steps,
) {
  (_, accounts) = real_bill(phone, steps, 1)
  expect accounts.map(share_of) == phone.dealt_shares(steps)
}

test "rounding moves a share by under a nanojoule for each cost, each millisecond" (
  phone: Phone,
  steps: Steps,
) {
  (_, accounts) = real_bill(phone, steps, 1)
  for at, fair in phone.fair_shares(steps) {
    var awake_ms = 0, radio_ms = 0
    for now in 0..steps.sum(step => step.pause) {
      alone = phone.draw(steps, [App.all[at]], now)
      if alone.processor > 0 { awake_ms += 1 }
      if alone.radio > 0 { radio_ms += 1 }
    }

    account = accounts[at]
    awake_error = orders * account.awake - fair.awake
    radio_error = orders * (account.sending + account.tail) - (fair.sending + fair.tail)
    expect awake_error.abs() <= (orders - 1) * awake_ms
    expect radio_error.abs() <= (orders - 1) * radio_ms * (phone.drops.size + 1)
  }
}

test "an app's portion is dealt out to the causes that need it" (phone: Phone, steps: Steps) {
  for app in charged_apps(steps) {
    costs = real_app(steps, app).breakdown(phone.real_model(1)).costs
    expect costs.map(cost => cost.energy) == phone.dealt_causes(steps, app)
  }
}

test "a cause's saving is what a plain phone saves without it" (phone: Phone, steps: Steps) {
  for app in charged_apps(steps) {
    costs = real_app(steps, app).breakdown(phone.real_model(1)).costs
    expect costs.map(cost => cost.saving)
      == plain_causes(steps, app).map(cause => phone.saved_without(steps, app, cause))
  }
}

test "an app's causes add up to its bill, and none would save more than it costs" (
  phone: Phone,
  steps: Steps,
  scale: u8,
) {
  (_, accounts) = real_bill(phone, steps, scale)
  for app in charged_apps(steps) {
    real = real_app(steps, app).breakdown(phone.real_model(scale))
    var requests = 0, senders = 0
    for at, cause in plain_causes(steps, app) {
      cost = real.costs[at]
      expect 0 <= cost.saving <= cost.energy
      if cause.tag is none { senders += cost.energy } else { requests += cost.energy }
    }

    account = accounts[Int(app)]
    expect real.account == account
    expect requests == account.awake and senders == account.sending + account.tail
  }
}

// Every energy here is less than a joule.
fn joules(nanojoules: Int) -> Text {
  var text = "0.{nanojoules.zero_pad(9)}"
  while text.ends_with("0") { _ = text.pop() }
  text.trim_suffix(".")
}

test "each report prints a plain phone's figures, in a row for each charged app" (
  phone: Phone,
  steps: Steps,
) {
  total = phone.energy(steps, App.all)
  dealt = phone.dealt_shares(steps)
  var shares = List<(Int, Text)>(), savings = List<(Int, Text)>()
  for app in charged_apps(steps) {
    Share { awake, sending, tail } = dealt[Int(app)]
    share = awake + sending + tail
    parts = "awake={joules(awake)} sending={joules(sending)} tail={joules(tail)}"
    shares.push((-share, "SHARE {app.name} {joules(share)} {parts}"))
    saving = total - phone.energy(steps, App.all.filter(other => other != app))
    savings.push((-saving, "SAVING {app.name} {joules(saving)}"))
  }

  expect real_ranking(:shares, phone, steps)[1..]
    == ["TOTAL {joules(total)}", "IDLE {joules(phone.energy(steps, []))}"]
      + shares.sorted().map(row => row.1)
  expect real_ranking(:savings, phone, steps)[1..]
    == ["TOTAL {joules(total)}"] + savings.sorted().map(row => row.1)
}

fn cause_row(steps: [Step], app: App, cause: Cause, energy: Int, saving: Int) -> Text {
  figures = "{joules(energy)} saving={joules(saving)}"
  count = steps.count(step => cause_of(step.deed, app) == cause)
  tag = cause.tag else return "SENT {cause.by.name} {figures} count={count}"
  holds = holds_of(steps, app, cause)
  longest = holds.sorted_by(hold => (-hold.length, hold.from))[0]
  "WAKE {cause.by.name} {tag.name} {figures} holds={holds.size}"
    + " unreleased={holds.count(hold => not hold.is_released)} held={holds.sum(hold => hold.length)}"
    + " longest={longest.length} from={longest.from}"
}

test "CAUSES prints the lines that SHARES does, and a plain phone's row for each cause" (
  phone: Phone,
  steps: Steps,
) {
  shares = real_ranking(:shares, phone, steps)
  for app in charged_apps(steps) {
    energies = phone.dealt_causes(steps, app)
    var rows = List<(Int, Int, Text)>()
    for at, cause in plain_causes(steps, app) {
      saving = phone.saved_without(steps, app, cause)
      rows.push((-energies[at], at, cause_row(steps, app, cause, energies[at], saving)))
    }

    headings =
      shares.filter(line => line.starts_with("RUN") or line.starts_with("SHARE {app.name}"))
    expect real_app(steps, app).causes_report(phone.real_model(1))
      == headings + rows.sorted().map(row => row.2)
  }
}

// SHARES, SAVINGS, and CAUSES for each app.
fn all_reports(phone: Phone, steps: [Step]) -> List<List<Text>> {
  report.Ranking.all.map(ranking => real_ranking(ranking, phone, steps))
    + charged_apps(steps).map(app => real_app(steps, app).causes_report(phone.real_model(1)))
}

// With only one who, a request is often released or replaced around the time that it's up.
fn by_one(steps: [Step]) -> List<Step> {
  steps.map(step => {
    deed: Deed = match step.deed {
      :wake(_, tag, timeout, others) => :wake(:a, tag, timeout, others)
      :release(_, tag) => :release(:a, tag)
      else => step.deed
    }

    Step { ..step, deed }
  })
}

test "every report is just as if each request was released when its time was up" (
  phone: Phone,
  steps: Steps,
) {
  expect all_reports(phone, steps) == all_reports(phone, with_releases(steps))
  expect all_reports(phone, by_one(steps)) == all_reports(phone, with_releases(by_one(steps)))
}
