// What the platform team reads. Savings have a report of their own, since they don't add up to
// anything, and mustn't be mistaken for shares.
import ./bill { Account, Bill }
import ./timeline { Timeline }
import ./units { Name, Nanojoules }

type Joules = Decimal(9)

pub type Kind = shares | savings

data Row { app: Name, account: Account }

pub fn lines(kind: Kind, timeline: Timeline, bill: Bill) -> List<Text> {
  proved require bill.accounts.size == timeline.apps.size

  // After the headings, there's a line for each row and no more.
  spec headings = if kind is :shares { 3 } else { 2 }
  claim result.size == headings + timeline.apps.size
  claim result[1] == "TOTAL {joules(bill.total)}"
  claim if kind is :shares { result[2] == "IDLE {joules(bill.idle)}" }
  claim every i, row in rows(kind, timeline.apps, bill.accounts) {
    result[headings + i] == row_line(kind, row)
  }

  var lines: List<Text> = [
    "RUN ms={timeline.end} restarts={timeline.sessions.size - 1} stray_releases={timeline.stray_releases}",
    "TOTAL {joules(bill.total)}",
  ]

  if kind is :shares { lines.push("IDLE {joules(bill.idle)}") }
  for row in rows(kind, timeline.apps, bill.accounts) { lines.push(row_line(kind, row)) }
  lines
}

fn rows(kind: Kind, apps: [Name], accounts: [Account]) -> List<Row> {
  proved require accounts.size == apps.size

  // Each app has one row, with its own account.
  claim is_permutation(result, range_list(0, apps.size)
    .map(i => Row { app: apps[i], account: accounts[i] }))

  // The costliest is first.
  claim every i in 1..result.size {
    figure(kind, result[i - 1].account) >= figure(kind, result[i].account)
  }

  var rows = List.filled_by(apps.size, i => Row { app: apps[i], account: accounts[i] })
  match kind {
    :shares => rows.sort_by(row => (-row.account.share(), row.app[..]))
    :savings => rows.sort_by(row => (-row.account.saving, row.app[..]))
  }

  rows
}

spec fn figure(kind: Kind, account: Account) -> Int {
  if kind is :shares { account.awake + account.sending + account.tail } else { account.saving }
}

fn row_line(kind: Kind, row: Row) -> Text {
  claim if kind is :savings { result == "SAVING {row.app} {joules(row.account.saving)}" }
  claim if kind is :shares {
    result
      == "SHARE {row.app} {joules(row.account.share())} awake={joules(row.account.awake)}"
        + " sending={joules(row.account.sending)} tail={joules(row.account.tail)}"
  }

  Row { app, account } = row
  match kind {
    :shares => "SHARE {app} {joules(account.share())} awake={joules(account.awake)}"
      + " sending={joules(account.sending)} tail={joules(account.tail)}"
    :savings => "SAVING {app} {joules(account.saving)}"
  }
}

// Nothing is rounded, so the printed numbers add up too.
fn joules(energy: Nanojoules) -> Text { Joules.units(energy).text().without_trailing_zeros() }
