// Checks the timeline and the bill against a plain phone that is stepped a millisecond at a time.
// It's written from the spec and README.md, knows nothing of layers or spans, and finds a saving by
// running again without the app.
import ./bill
import ./helpers { model_of, timeline_of }

type App = a | b | c
type Tag = x | y
type Small = Int where 0 <= it <= 6
type Apps = List<App> where it.size <= 3

type Deed =
  | wake(by: App, tag: Tag, on_behalf_of: Apps)
  | release(by: App, tag: Tag)
  | sent(by: App, length: Small, on_behalf_of: Apps)
  | restart

data Step { pause: Small, deed: Deed }
type Steps = List<Step> where it.size <= 24

// Each stage of the tail is given as how far the power drops, and how long it then stays there.
type Drops = List<(Small, Small)> where it.size <= 4
data Phone { idle: Small, awake: Small, last_drop: Small, drops: Drops }

// The radio's power once `stage` of the drops have happened.
fn Phone.radio(self, stage: Int) -> Int { @last_drop + @drops[stage..].sum(drop => drop.0) }

// What the phone draws above idle.
data Draw { processor: Int, radio: Int, is_sending: Bool }

// What the phone would draw during the millisecond `now`, if only these apps did anything.
fn Phone.draw(self, steps: [Step], active: [App], now: Int) -> Draw {
  var time = 0, held = Set<(App, Tag)>(), is_sending = false
  var last_send: Int? = none
  for step in steps {
    time += step.pause
    if time > now and step.deed is :restart { break }
    match step.deed {
      :wake(by, tag, others) => if time <= now {
        if is_wanted(by, others, active) {
          _ = held.add((by, tag))
        } else {
          held.swap_remove((by, tag))
        }
      }
      :release(by, tag) => if time <= now { held.swap_remove((by, tag)) }
      :sent(by, length, others) => if is_wanted(by, others, active) {
        if time <= now { last_send = time } else if time - length <= now { is_sending = true }
      }
      :restart => {
        held = Set()
        last_send = none
      }
    }
  }

  radio = if is_sending {
    @radio(0)
  } else if last_send is some(end) {
    @lingering(now - end)
  } else {
    0
  }

  Draw { processor: if held.is_empty() { 0 } else { @awake }, radio, is_sending }
}

fn Phone.lingering(self, since_send: Int) -> Int {
  var left = since_send
  for stage, (_, length) in @drops {
    if left < length { return @radio(stage + 1) }
    left -= length
  }

  0
}

fn is_wanted(by: App, on_behalf_of: [App], active: [App]) -> Bool {
  if on_behalf_of.is_empty() { active.has(by) } else { on_behalf_of.any(app => active.has(app)) }
}

fn Phone.energy(self, steps: [Step], active: [App]) -> Int {
  var energy = 0
  for now in 0..steps.sum(step => step.pause) {
    draw = @draw(steps, active, now)
    energy += @idle + draw.processor + draw.radio
  }

  energy
}

// Six times the app's fair share, as (awake, sending, tail). That share is what the app adds to the
// draw, averaged over the six orders in which three apps can be switched on.
fn Phone.six_shares(self, steps: [Step], app: App) -> (Int, Int, Int) {
  [first, second] = App.all.filter(other => other != app) else panic("there are three apps")
  earlier_apps: List<List<App>> = [[], [], [first], [second], [first, second], [second, first]]
  var awake = 0, sending = 0, tail = 0
  for now in 0..steps.sum(step => step.pause) {
    is_sending = @draw(steps, [app], now).is_sending
    for earlier in earlier_apps {
      before = @draw(steps, earlier, now)
      after = @draw(steps, earlier + [app], now)
      awake += after.processor - before.processor
      if is_sending {
        sending += after.radio - before.radio
      } else {
        tail += after.radio - before.radio
      }
    }
  }

  (awake, sending, tail)
}

// ## The same run, through the real code

fn Phone.model_text(self, scale: Int) -> Text {
  var text = "IDLE {milliwatts(@idle * scale)} AWAKE {milliwatts(@awake * scale)}"
  text.add(" SEND {milliwatts(@radio(0) * scale)}")
  for stage, (_, length) in @drops {
    text.add(" TAIL {milliwatts(@radio(stage + 1) * scale)} {length}")
  }

  text
}

fn milliwatts(microwatts: Int) -> Text { "0.{microwatts.zero_pad(3)}" }

fn lines_of(steps: [Step]) -> List<Text> {
  var time = 0, lines = List<Text>()
  for step in steps {
    time += step.pause
    lines.push(match step.deed {
      :wake(by, tag, others) => "{time} WAKE {by.name} {tag.name}{for_clause(others)}"
      :release(by, tag) => "{time} RELEASE {by.name} {tag.name}"
      :sent(by, length, others) => "{time} SENT {by.name} {length}{for_clause(others)}"
      :restart => "{time} RESTART"
    })
  }

  lines
}

fn for_clause(apps: [App]) -> Text {
  if apps.is_empty() { "" } else { " FOR " + apps.map(app => app.name).join(" ") }
}

// Returns the bill with every power multiplied by `scale`, and an account for each of `App.all`.
fn real_bill(phone: Phone, steps: [Step], scale: Int) -> (bill.Bill, List<bill.Account>) {
  lines = lines_of(steps)
  timeline = timeline_of(lines.map(line => line[..]))
  real = bill.replay(timeline, model_of(phone.model_text(scale)))
  accounts = App.all.map(app => {
    if timeline.apps.find(app.name) is some(at) { real.accounts[at] } else { bill.Account {} }
  })

  (real, accounts)
}

test "the shares and the baseline add up to what a plain phone draws" (phone: Phone, steps: Steps) {
  (real, accounts) = real_bill(phone, steps, 1)
  expect real.total == phone.energy(steps, App.all)
  expect real.idle == phone.energy(steps, [])
  expect real.idle + accounts.sum(account => account.share()) == real.total
}

test "a saving is what a plain phone saves without the app" (phone: Phone, steps: Steps) {
  (_, accounts) = real_bill(phone, steps, 1)
  for at, app in App.all {
    without = phone.energy(steps, App.all.filter(other => other != app))
    expect accounts[at].saving == phone.energy(steps, App.all) - without
  }
}

// At six times the power, nothing is rounded.
test "a share is what the app adds, averaged over every order" (phone: Phone, steps: Steps) {
  (_, accounts) = real_bill(phone, steps, 6)
  for at, app in App.all {
    account = accounts[at]
    expect (account.awake, account.sending, account.tail) == phone.six_shares(steps, app)
  }
}
