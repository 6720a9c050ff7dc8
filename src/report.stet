// What the platform team reads. Savings have a report of their own, since they don't add up to
// anything, and mustn't be mistaken for shares.
import ./bill { Account, Bill }
import ./timeline { Timeline }
import ./units { Name, Nanojoules }

type Joules = Decimal(9)

pub type Kind = shares | savings

data Row { app: Name, account: Account }

pub fn lines(kind: Kind, timeline: Timeline, bill: Bill) -> List<Text> {
  var lines: List<Text> = [
    "RUN ms={timeline.end} restarts={timeline.sessions.size - 1} stray_releases={timeline.stray_releases}",
    "TOTAL {joules(bill.total)}",
  ]

  var rows = List.filled_by(timeline.apps.size, i => Row {
    app: timeline.apps[i],
    account: bill.accounts[i],
  })

  match kind {
    :shares => {
      lines.push("IDLE {joules(bill.idle)}")
      rows.sort_by(row => (-row.account.share(), row.app[..]))
      for row in rows { lines.push(share_line(row.app, row.account)) }
    }
    :savings => {
      rows.sort_by(row => (-row.account.saving, row.app[..]))
      for row in rows { lines.push("SAVING {row.app} {joules(row.account.saving)}") }
    }
  }

  lines
}

fn share_line(app: Name, account: Account) -> Text {
  "SHARE {app} {joules(account.share())} awake={joules(account.awake)}"
    + " sending={joules(account.sending)} tail={joules(account.tail)}"
}

// Nothing is rounded, so the printed numbers add up too.
fn joules(energy: Nanojoules) -> Text { Joules.units(energy).text().without_trailing_zeros() }
