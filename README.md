# Who Kept the Phone Awake

This server tells a platform team which apps drained a test phone's battery. Phones stream their
wake requests and transmissions to it over TCP. It replays them under a power model that you supply,
and divides the energy among the apps, including the *tail* in which the radio lingers after each
transmission. You can then read each app's share, what would be saved if that app did nothing, and
which requests and senders its share went on.

It makes four promises, and [each is proved](#whats-proved-and-whats-only-tested):
1. The apps' shares and the idle baseline add up exactly to the modeled energy.
2. Work that's done on an app's behalf is charged to that app.
3. A restart ends every outstanding request.
4. An app's saving is never negative.

## Try it
Build the server and start it. There's no sign-in, so anyone who can connect can write, read and
delete. Listen only where you trust them all.

```sh
stet build
tmp/main --listen 127.0.0.1:7000 --data data
```

In another terminal, paste this into bash. It connects, defines a model named pixel, and sends a
*run*, which is one recording from one phone. Each event begins with its number and its time in
milliseconds.

```sh
exec 3<>/dev/tcp/127.0.0.1/7000
cat >&3 <<END
MODEL pixel IDLE 5 AWAKE 100 SEND 1000 TAIL 600 5000 TAIL 200 10000
OPEN monday
1 0 WAKE mail sync
2 1000 SENT mail 1000
3 2000 WAKE location fix FOR maps
4 4000 RELEASE mail sync
5 4000 SENT location 500 FOR maps
6 30000 RESTART
7 60000 TICK
END
head -n 9 <&3
```

It prints `OK`, `OK 0 0`, and then `OK 1` to `OK 7`. Now ask for the three reports:

```sh
cat >&3 <<END
SHARES monday pixel
SAVINGS monday pixel
CAUSES monday pixel maps
END
head -n 16 <&3
```

They come back like this:

```
OK 5
RUN ms=60000 restarts=1 stray_releases=0
TOTAL 11.3
IDLE 0.3
SHARE maps 6.45 awake=2.7 sending=0.35 tail=3.4
SHARE mail 4.55 awake=0.3 sending=1 tail=3.25
OK 4
RUN ms=60000 restarts=1 stray_releases=0
TOTAL 11.3
SAVING maps 4.6
SAVING mail 2.7
OK 4
RUN ms=60000 restarts=1 stray_releases=0
SHARE maps 6.45 awake=2.7 sending=0.35 tail=3.4
SENT location 3.75 saving=2 count=1
WAKE location fix 2.7 saving=2.6 holds=1 unreleased=1 held=28000 longest=28000 from=2000
```

Energy is in joules, to the nanojoule. Mail's share is 4.55 J, but removing it would save only
2.7 J, since maps needed the phone and the radio for some of the same time. Of maps' share, 2.7 J
went on a request that location held for it for 28 s, and never released.

## Sending a phone's events
Each command is a line of words, and gets a reply, in order. The reply begins with `OK`, or with
`ERR` and [a word that says why](#errors). You needn't wait for it before you send the next line.

A phone opens a run, and then sends its events. Their numbers count from 1, and their times from the
start of the run. Time never goes back, even at a restart. `OK number` means that the event is on
disk.

| Line | Meaning |
|-|-|
| `OPEN run` | Begins or resumes a run. The reply has the number and the time of its last event. |
| `n ms WAKE who tag [TIMEOUT length] [FOR app…]` | Asks to stay awake, for at most `length` ms if it has a timeout. It replaces any request with the same who and tag, and that one's timeout and apps. |
| `n ms RELEASE who tag` | Ends that request, however many WAKEs made it. If there's none, it only counts in `stray_releases`. |
| `n ms SENT who length [FOR app…]` | Says that a transmission of `length` ms has just ended. Any part from before the run or the last restart is left out. |
| `n ms RESTART` | Says that the phone restarted, which ends every request and the radio's tail. |
| `n ms TICK` | Says that time has passed. |

**Finish with a TICK** that's late enough for the last tail and the last timeout. A report stops at
the run's last event, where a request that has time left is still outstanding.

**FOR names the apps that pay,** and without it the who pays. It has to name the app at the end of a
chain of services, since work isn't passed along. If gps works for location, which works for maps,
then gps sends `FOR maps`. With `FOR location`, location would be charged.

**TIMEOUT comes before FOR.** An event with the word TIMEOUT, or a second FOR, among its apps gets
`ERR bad` if the run hasn't used its number. One that's already saved can be resent, and is reported
as it always was. A who or a tag may be either word.

**When a request's time is up,** it ends just as if it had been released then, before any
later-numbered event with that time. So a RELEASE from then on is a stray one, and a WAKE begins a
new hold. Timing out isn't an event: it has no number, and uses none of the run's quota.

**After a lost connection,** open the run again and go on. It's safe to send an event twice, even
with extra spaces or leading zeros. But a different event under a used number gets `ERR conflict`,
even if only its timeout or the order of its apps differs. The events after it then get
`ERR missing` until the next OPEN.

**A refused event isn't saved.** If it had the run's next number, the events after it get `ERR gap`.
To go on, send a corrected event, or a TICK, under that number, and then resend the rest. Give it a
time between those of its neighbors. If the refusal closed the connection, open the run again first.
A malformed line under a number that's already used leaves no gap. It gets `ERR bad`, the saved
event stands, and the events after it are taken as usual.

## Reading the reports
The platform team supplies models, and can replay any run under any of them, even as it grows. A
listing is `OK n` and then n lines.

| Line | Meaning |
|-|-|
| `MODEL name IDLE mW AWAKE mW SEND mW [TAIL mW ms]…` | Defines or replaces a model. The phone always draws IDLE, and the rest are on top of it. The radio's power mustn't rise from SEND through the stages of its tail. |
| `SHARES run model` | Lists the total, the idle baseline and each app's share, largest first. |
| `SAVINGS run model` | Lists the total and each app's saving, largest first. |
| `CAUSES run model app` | Lists what one app's share went on. |
| `RUNS` | Lists each run's name, and the number and time of its last event. |
| `DELETE run` | Deletes a run. A phone that has it open gets `ERR missing` until it opens a run again. |

Apps that tie are listed in the ASCII order of their names, such as 10, 9, Mail, mail.

### How the energy is divided
At each moment, the apps that are keeping the phone awake split that cost evenly, however many
requests each has. The radio is split by level: an app needs the power that the radio would be
drawing if that app were alone, and each milliwatt is split evenly among those that need it. So an
app that sends during another's tail shares the tail, and pays alone for what it adds. (This is the
Shapley value.) A saving is the total, less the total without that app's requests and transmissions.
Work for several apps would still be done for the others, and a request that one of its WAKEs
replaced is still taken to have ended there. Totals and savings are exact. Shares are whole
nanojoules, which moves each by less than 6 nJ a millisecond, as NOTES.md describes.

### An app's causes
A *cause* is work that's charged to an app, its own or done for it: either all its WAKEs with one
who and tag, or all its SENTs with one who. An event that names the app twice counts once. CAUSES
gives the RUN line and the app's SHARE line, and then a row for each cause, even one that cost
nothing.

    WAKE who tag J saving=J holds=N unreleased=N held=ms longest=ms from=ms
    SENT who J saving=J count=N
    REST J causes=N

- **The first figure** is the cause's part of the app's share. Each millisecond, the app's portion
  of each cost (staying awake, and each drop in the radio's power) is split evenly among its causes
  that would need that cost if they were alone. Odd nanojoules go one each to those that came first,
  going by each cause's first event for this app.
- **`saving`** is how much lower the total would be without this cause. Work for several apps would
  still be done for the others.
- **A hold** begins with a WAKE for the app, and goes on through any WAKE that replaces the request
  and is still for the app. It ends at the RELEASE, when the request's time is up, at a replacing
  WAKE that isn't for the app, at a restart, or at the run's last event. `unreleased` counts those
  that ended in the last two ways. A hold of no length counts too. `held` is their total length,
  `longest` is the longest one's, and `from` is when that one began, the earliest on a tie. `count`
  is the number of SENTs.
- **The costliest cause is first,** and ties go to the one that came first. After 1,000 rows, any
  other causes make one REST row, with their energy and their number.

## Errors
A refused line changes no data, except perhaps after `ERR down`. The connection stays open unless
the table says otherwise.

| Word | What happened | What to do |
|-|-|-|
| `bad` | An argument is missing, extra, misplaced, malformed or out of range. | Correct the line, and send it again. |
| `unknown` | There's no such command, or the line is blank or isn't text. The connection is closed. | Connect again. Write commands in capitals. |
| `long` | The line has over 4,096 bytes. The connection is closed. | Connect again, and send a shorter line. |
| `missing` | There's no such run or model, or the connection has no run open. Or the run never charged the app that CAUSES names, such as a service that only worked for others. | Check the names. Before an event, send OPEN. |
| `gap` | An earlier event of the run hasn't been saved. | Send OPEN to learn the last number, and go on from the next. |
| `conflict` | The run has a different event with that number, and is no longer open on this connection. | If this is another recording, open it under a new name. If not, open the run again. |
| `past` | The event's time is before that of the one before it. | Correct its time. If the saved time is the wrong one, send the log again as a new run. |
| `rising` | A stage of the model's tail draws more than the one before it, or than SEND. | Correct the model. |
| `full` | The run has no room for more events or apps, or the server has none for another run or model. | Go on in a new run, delete an old run, or reuse a model's name. |
| `busy` | A report waited a minute for its turn. Or the server has no room for a new connection, and closes it. | Try again later. |
| `memory` | The report doesn't fit in the server's memory. | Start the server with a higher `STET_MEMORY`. |
| `down` | The store failed, so a write may or may not have been saved. The connection is closed. | Check the server's log and its disk. Then connect again and resend. |

## Running the server
`--listen` gives its address, and `--data` its folder, which is `data` by default. A backup is a
copy of that folder that's made while the server is stopped. A copy that's made while it runs may
lack confirmed events.

| Exit code | Meaning |
|-|-|
| 0 | It stopped cleanly, after SIGTERM or Ctrl-C. |
| 2 | An option or a setting is wrong, or this build can't use the data. |
| 3 | Another server is using the data folder. |
| 4 | The data is damaged. |
| 101, 102, 143 | Stet's runtime ended it, after a panic, when memory ran out, or when a shutdown interrupted a write, in that order. |
| 1 | It failed in some other way, as when its port is taken. |

**Limits.** A name or a tag is up to 200 printable ASCII characters, with no spaces. A power is up
to 50,000 mW, with three decimal places, and a tail has up to four stages. A timeout is from 0 to
366 days. A run has up to 366 days, 1,000 apps and a million events, where one for several apps
counts once for each. There's room for 10,000 runs and 10,000 models. A run that has its million
events takes no more, not even a TICK.

**Connections.** The server closes a connection after an hour's silence, whether between lines or
partway through one. A line that's never finished is never acted on. A caller that has closed only
its sending side still gets its replies.

**Long logs.** You can write up to 64 MB before you read any reply, so long as you begin to read
within a minute. If a client keeps sending and reads nothing for a minute, the server closes the
connection. The server holds what you've written in memory, and saves the rest of it as you read, so
read to the end before you hang up. A server that's limited to 128 MB has room for one such log.
When it's short of memory it takes less, and your write waits.

**Reports take turns.** At most two run at once, and no more than one of them for each run. So one
run's reports wait for each other, and don't hold up another run's. One that has waited a minute in
all gets `ERR busy`.

**Time and memory.** On a million events, SHARES and SAVINGS take 40 to 250 MB and about a second,
or up to 40 s if all 1,000 apps overlap throughout. Other apps don't slow CAUSES in that way. It
takes a tenth of a second for 100,000 outstanding requests, and up to 7 s and 400 MB for a million
causes. The upper sizes are for a million requests whose tags never repeat, such as
`*job*/com.example.mail/sync-N`. A request that timed out takes as much as an outstanding one. But
if a million of them have the longest names, the server needs about 1.3 GB for SHARES or SAVINGS,
and 1.6 GB for CAUSES.

The server keeps a quarter of its memory limit (`STET_MEMORY`) spare, so give it 512 MB for any one
report of the usual sizes. A report that doesn't fit gets `ERR memory`, and the connection goes on,
with its run still open. Before that, it gets a second try, in case another report had the memory.
That try takes turns with the reports of other runs, except those with a tenth of its events or
less.

## What's proved, and what's only tested
`stet prove --thorough` checks the proofs, and `stet test --thorough --scripts` runs the tests. The
proofs begin after a line is parsed, and end before an energy is written in joules or a reply is
sent. They trust Stet's store to give back what was saved. Those about saved events suppose that
only this server has written to the data folder, and nothing checks that as it starts. None rules
out that a command panics, or never finishes.

### Proved
**The four promises** (src/bill.stet, src/timeline.stet, src/history.stet)
1. The shares and the idle baseline add up exactly to the total.
2. A request or a transmission counts for each app after its FOR, or else for whoever did it, and
   for no other app.
3. A restart leaves no request outstanding, and no request, transmission or tail is counted across
   it.
4. An app's saving is never negative, and never more than its share.

**When work counts** (src/timeline.stet)
- A request counts from its WAKE until it's released, replaced, timed out or cut by a restart, or
  else to the last event. A transmission ends at its SENT, and reaches back by its length, but not
  past a restart or the run's start.
- No report charges for a request after its time is up. The lengths of the holds in CAUSES are
  worked out separately, and are only tested.

**Energy** (src/model.stet, src/bill.stet). A *cost* is staying awake, or one drop in the radio's
power.
- The total is the baseline plus the costs that some app needs, counted a millisecond at a time.
  While the phone or the radio is in use, and at any time after, the costs come to what the model
  says.
- An app's saving is exactly how much lower the total is without its work. Other apps' work stays as
  it is, even a request that ended because a WAKE for this app replaced it.
- An app's `awake`, `sending` and `tail` are exactly its portions of the costs that its own work
  needs in each millisecond. There are at most six costs, and a portion is less than 1 nJ from an
  even split. No app pays more than it would have cost by itself.

**Causes** (src/breakdown.stet, src/pool.stet). These suppose that each piece of work was matched
with the right cause, and that the causes were listed in the order that they came. Both are only
tested.
- The app's `awake`, `sending` and `tail` are the same as in SHARES.
- A cause's energy is exactly its part of the app's portion of each cost, in each millisecond that
  its own work needs that cost. The odd nanojoules go to the causes that came first.
- The causes add up exactly to the share: the requests to `awake`, and the senders to `sending` and
  `tail` together.
- A cause's saving is exactly how much lower the total is without its work, while other work stays
  as it is. It's never negative, and never more than the cause's energy.

**Reports** (src/report.stet)
- SHARES and SAVINGS have the total, and one row for each app that some work was for, with that
  app's own figures, largest first. SHARES has the baseline too.
- CAUSES has one row for each of the 1,000 costliest causes, in order, with ties to the one that
  came first. There's a REST row just when there are more, and it has their number and all the rest
  of the energy. That a WAKE or SENT row prints its cause's name, energy and saving is only tested.

**Saving events** (src/state.stet, src/runs.stet)
- A run accepts its next event just when the time doesn't go back, it has room, and no app after the
  event's FOR is named TIMEOUT or FOR. It accepts a saved event again, and that changes nothing. It
  refuses another with that number, and a refused event changes nothing.
- No change that the server can make adds an event with either of those words after its FOR.
- An event gets `OK number` only if the run then has it under that number. That every accepted event
  gets its `OK`, and not an `ERR`, is only tested.
- No change that the server can make alters or drops an event of a run that still exists. Deleting a
  run leaves the others, and saving a model, opening a run or adding an event deletes none.
- The times of a run's work are worked out from just its saved events, each once and in order.

### Only tested
- That the portions come to the Shapley value, and that the odd nanojoules go to the apps that were
  charged first. Both are compared with a *plain phone*, a slow simulation of five apps that goes a
  millisecond at a time. So are the printed reports.
- Finding an app's causes, counting their holds and SENTs, and printing their rows. These are
  compared with the same plain phone, which finds a cause's saving by running again without it.
- That every report, with its holds and its `stray_releases`, is just as if each request that timed
  out had been released then.
- That a run that was saved before there were timeouts, or with a TIMEOUT among an event's apps,
  reads as it did, and can be resent and continued.
- That a command reaches the run, the model and the app that it names, that a report shows one
  moment of its run, and that confirmed events survive crashes, power failures and races.
- That a phone's events are passed to the run that it opened, until that run is deleted or one of
  them conflicts, and never to a later run with the same name.
- That the replies and what's saved don't depend on where a log pauses, or on when it's read.
- That while there's memory, a report waits only for its own run's, or for those of two other runs.
- That a report that doesn't fit in memory gets `ERR memory`, and one that fits by itself doesn't.
- That a deleted run's events are all removed, in little memory.
- That the server exits with 0, 2 and 3 when it should. The other exit codes aren't tested.
- Parsing, the printing of joules, a report's RUN line, the order of apps that tie, and which `ERR`
  a refusal gets, including both kinds of `ERR busy`.
- That an app with up to a million outstanding requests is answered in seconds.
- Counting a run's apps and events for its quota, the other quotas, and that the largest numbers
  don't overflow.

### Checked at run time
Every write is also checked not to alter a saved event. Every CAUSES checks that each piece of the
app's work has a cause, and that it's a request for a WAKE and a sender for a SENT.
