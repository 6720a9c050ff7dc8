// What the platform team reads. Savings have a report of their own, since they don't add up to
// anything, and mustn't be mistaken for shares.
import ./bill { Account, Bill }
import ./breakdown { Breakdown }
import ./cause { Cause, CauseIndex, Causes, Tally }
import ./pool { Cost }
import ./timeline { Timeline }
import ./units { Name, Nanojoules }

type Joules = Decimal(9)

// Every report is either a ranking of a run's apps, or one app's causes.
pub type Kind = ranking(Ranking) | causes(app: Name)

// ## Rankings of the apps

pub type Ranking = shares | savings

data Row { app: Name, account: Account }

pub fn ranking_lines(ranking: Ranking, timeline: Timeline, bill: Bill) -> List<Text> {
  proved require bill.accounts.size == timeline.apps.size

  // After the headings, there's a line for each row and no more.
  spec headings = if ranking is :shares { 3 } else { 2 }
  claim result.size == headings + timeline.apps.size
  claim result[1] == "TOTAL {joules(bill.total)}"
  claim if ranking is :shares { result[2] == "IDLE {joules(bill.idle)}" }
  claim every i, row in rows(ranking, timeline.apps, bill.accounts) {
    result[headings + i] == row_line(ranking, row)
  }

  var lines: List<Text> = [run_line(timeline), "TOTAL {joules(bill.total)}"]
  if ranking is :shares { lines.push("IDLE {joules(bill.idle)}") }
  for row in rows(ranking, timeline.apps, bill.accounts) { lines.push(row_line(ranking, row)) }
  lines
}

fn run_line(timeline: Timeline) -> Text {
  restarts = timeline.sessions.size - 1
  "RUN ms={timeline.end} restarts={restarts} stray_releases={timeline.stray_releases}"
}

fn rows(ranking: Ranking, apps: [Name], accounts: [Account]) -> List<Row> {
  proved require accounts.size == apps.size

  // Each app has one row, with its own account.
  claim is_permutation(result, range_list(0, apps.size)
    .map(i => Row { app: apps[i], account: accounts[i] }))

  // The costliest is first.
  claim every i in 1..result.size {
    figure(ranking, result[i - 1].account) >= figure(ranking, result[i].account)
  }

  var rows = List.filled_by(apps.size, i => Row { app: apps[i], account: accounts[i] })
  match ranking {
    :shares => rows.sort_by(row => (-row.account.share(), row.app[..]))
    :savings => rows.sort_by(row => (-row.account.saving, row.app[..]))
  }

  rows
}

spec fn figure(ranking: Ranking, account: Account) -> Int {
  if ranking is :shares { account.awake + account.sending + account.tail } else { account.saving }
}

fn row_line(ranking: Ranking, row: Row) -> Text {
  claim if ranking is :savings { result == "SAVING {row.app} {joules(row.account.saving)}" }
  claim if ranking is :shares {
    result
      == "SHARE {row.app} {joules(row.account.share())} awake={joules(row.account.awake)}"
        + " sending={joules(row.account.sending)} tail={joules(row.account.tail)}"
  }

  Row { app, account } = row
  match ranking {
    :shares => "SHARE {app} {joules(account.share())} awake={joules(account.awake)}"
      + " sending={joules(account.sending)} tail={joules(account.tail)}"
    :savings => "SAVING {app} {joules(account.saving)}"
  }
}

// ## One app's causes

const max_cause_rows = 1_000

pub fn cause_lines(
  timeline: Timeline,
  app: Name,
  causes: Causes,
  breakdown: Breakdown,
) -> List<Text> {
  // After the headings, there's a row for each of the costliest causes, with its own figures.
  spec ranked = costliest_first(breakdown.costs)
  spec shown = min(ranked.size, 1000)
  claim result.size == 2 + shown + if ranked.size > 1000 { 1 } else { 0 }
  claim result[0] == run_line(timeline)
  claim result[1] == row_line(:shares, Row { app, account: breakdown.account })
  claim every i, index in ranked[..shown] {
    result[2 + i] == cause_line(causes.list[index].0, causes.list[index].1, breakdown.costs[index])
  }

  // **Adding up.** REST has all the energy that those rows don't.
  spec left_over =
    breakdown.costs.sum(cost => cost.energy) - energy_of(breakdown.costs, ranked[..shown])
  claim if ranked.size > 1000 {
    result[1002] == "REST {joules(left_over)} causes={ranked.size - 1000}"
  } else {
    left_over == 0
  }

  Breakdown { account, costs } = breakdown
  order = costliest_first(costs)
  listed = order.first_items(max_cause_rows)
  rest = order[listed.size..]

  var lines: List<Text> = [run_line(timeline), row_line(:shares, Row { app, account })]
  for index in listed {
    (cause, tally) = causes.list[index]
    lines.push(cause_line(cause, tally, costs[index]))
  }

  if rest.size > 0 {
    lines.push("REST {joules(rest.sum(index => costs[index].energy))} causes={rest.size}")
  }

  lines
}

spec fn energy_of(costs: [Cost], indexes: [Int]) -> Int {
  indexes.sum(index => costs.get(index)?.energy else 0)
}

// A tie goes to the cause that came first.
fn costliest_first(costs: [Cost]) -> List<CauseIndex> {
  claim is_permutation(result, range_list(0, costs.size))
  claim energy_of(costs, result) == costs.sum(cost => cost.energy)
  claim every i in 1..result.size { costs[result[i - 1]].energy >= costs[result[i]].energy }
  claim every i in 1..result.size {
    costs[result[i - 1]].energy != costs[result[i]].energy or result[i - 1] < result[i]
  }

  var ranks = List.filled_by(costs.size, index => (-costs[index].energy, index))
  ranks.sort()
  ranks.map(rank => rank.1)
}

fn cause_line(cause: Cause, tally: Tally, cost: Cost) -> Text {
  figures = "{joules(cost.energy)} saving={joules(cost.saving)}"
  match cause {
    :request(by, tag) =>
      "WAKE {by} {tag} {figures} holds={tally.count} unreleased={tally.unreleased}"
        + " held={tally.held} longest={tally.longest} from={tally.longest_from}"
    :sender(by) => "SENT {by} {figures} count={tally.count}"
  }
}

// ## Energy

// Nothing is rounded, so the printed numbers add up too.
fn joules(energy: Nanojoules) -> Text { Joules.units(energy).text().without_trailing_zeros() }
