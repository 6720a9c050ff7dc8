# Who Kept the Phone Awake

A TCP server that collects test phones' wake requests and transmissions, replays them under a power
model, and divides the battery drain among the apps, including the radio's lingering after each
transmission. It reports each app's share and, separately, what would be saved if it did nothing.
For any one app, it also shows which requests and senders that share went on.

    stet build
    tmp/main --listen 127.0.0.1:7000 --data data

There's no sign-in, so listen only where you trust everyone who can connect.

A backup is a copy of the data folder that's made while the server is stopped. A copy that's made
while it runs may lack confirmed events.

## An example
Connect with a tool such as `nc 127.0.0.1 7000`. You send the lines marked `>`.

    > MODEL pixel IDLE 5 AWAKE 100 SEND 1000 TAIL 600 5000 TAIL 200 10000
    OK
    > OPEN monday
    OK 0 0
    > 1 0 WAKE mail sync
    OK 1
    > 2 1000 SENT mail 1000
    OK 2
    > 3 2000 WAKE location fix FOR maps
    OK 3
    > 4 4000 RELEASE mail sync
    OK 4
    > 5 4000 SENT location 500 FOR maps
    OK 5
    > 6 30000 RESTART
    OK 6
    > 7 60000 TICK
    OK 7
    > SHARES monday pixel
    OK 5
    RUN ms=60000 restarts=1 stray_releases=0
    TOTAL 11.3
    IDLE 0.3
    SHARE maps 6.45 awake=2.7 sending=0.35 tail=3.4
    SHARE mail 4.55 awake=0.3 sending=1 tail=3.25
    > SAVINGS monday pixel
    OK 4
    RUN ms=60000 restarts=1 stray_releases=0
    TOTAL 11.3
    SAVING maps 4.6
    SAVING mail 2.7
    > CAUSES monday pixel maps
    OK 4
    RUN ms=60000 restarts=1 stray_releases=0
    SHARE maps 6.45 awake=2.7 sending=0.35 tail=3.4
    SENT location 3.75 saving=2 count=1
    WAKE location fix 2.7 saving=2.6 holds=1 unreleased=1 held=28000 longest=28000 from=2000

Energy is in joules, to the nanojoule. Mail's share is 4.55 J, but removing it would save only
2.7 J, since maps needed the phone and the radio for some of the same time. Of maps' share, 2.7 J
went on a request that location held for it for 28 s, and never released.

## How the energy is divided
At each moment, the apps that are keeping the phone awake split that cost evenly, however many
requests each has. The radio is split by level: an app needs the power that the radio would be
drawing if that app were alone, and each milliwatt is split evenly among those that need it. So an
app that sends during another's tail shares the tail, and pays alone for what it adds. (This is the
Shapley value.) A saving is the total, less the total without that app's requests and transmissions.
Work for several apps would still be done for the others, and a request that one of its WAKEs
replaced is still taken to have ended there. Totals and savings are exact. Shares are whole
nanojoules, which moves each by less than 6 nJ a millisecond, as NOTES.md describes.

## An app's causes
A *cause* is work that's charged to an app, its own or done for it: either all its WAKEs with one who
and tag, or all its SENTs with one who. An event that names the app twice counts once. CAUSES gives
the RUN line and the app's SHARE line, and then a row for each cause, even one that cost nothing.

    WAKE who tag J saving=J holds=N unreleased=N held=ms longest=ms from=ms
    SENT who J saving=J count=N
    REST J causes=N

- **The first figure** is the cause's part of the app's share. Each millisecond, the app's portion
  of each cost (staying awake, and each drop in the radio's power) is split evenly among its causes
  that would need that cost if they were alone. Odd nanojoules go one each to those that came first,
  going by each cause's first event for this app.
- **`saving`** is how much lower the total would be without this cause. Work for several apps would
  still be done for the others.
- **A hold** begins with a WAKE for the app, and goes on through any WAKE that replaces the request
  and is still for the app. It ends at the RELEASE, when the request's time is up, at a replacing
  WAKE that isn't for the app, at a restart, or at the run's last event. `unreleased` counts those
  that ended in the last two ways. A hold of no length counts too. `held` is their total length,
  `longest` is the longest one's, and `from` is when that one began, the earliest on a tie. `count`
  is the number of SENTs.
- **The costliest cause is first,** and ties go to the one that came first. After 1,000 rows, any
  other causes make one REST row, with their energy and their number.

## The protocol
A request is a line of words, and each gets a reply, in order. A listing is `OK n` and then n lines.

You needn't wait for a reply before you send the next line. You can write up to 64 MB before you read
any, so long as you begin to read within a minute. The server holds what you've written in memory,
and saves the rest of it as you read, so read to the end before you hang up. A server that's limited
to 128 MB has room for one such log. When it's short of memory it takes less, and your write waits.

**A phone** opens a *run*, which is one recording, and sends its events. Each begins with its number,
counting from 1, and its time in milliseconds since the run began. Time never goes back, even at a
restart. `OK number` means that the event is on disk.

| Line | Meaning |
|-|-|
| `OPEN run` | Begins or resumes a run. The reply has the number and the time of its last event |
| `n ms WAKE who tag [TIMEOUT length] [FOR app…]` | Asks to stay awake, for at most `length` ms if it has a timeout. It replaces any request with the same who and tag, and that one's timeout |
| `n ms RELEASE who tag` | Ends that request. If there's none, it only counts in `stray_releases` |
| `n ms SENT who length [FOR app…]` | A transmission of `length` ms has just ended. Any part from before the run or the last restart is left out |
| `n ms RESTART` | The phone restarted, which ends every request and the radio's tail |
| `n ms TICK` | Time has passed |

FOR has to name the app at the end of a chain of services, since work isn't passed along. If gps
works for location, which works for maps, then gps sends `FOR maps`. With `FOR location`, location
would be charged.

TIMEOUT comes before FOR. An event with the word TIMEOUT, or a second FOR, among its apps gets
`ERR bad` if the run hasn't used its number. One that's already saved can be resent, and is reported
as it always was. A who or a tag may be either word.

When a request's time is up, it ends just as if it had been released then, before any later-numbered
event with that time. So a RELEASE from then on is a stray one, and a WAKE begins a new hold. Timing
out isn't an event: it has no number, and uses none of the run's quota.

After a lost connection, open the run again and go on. It's safe to send an event twice. But a
different event under a used number gets `ERR conflict`, even if only its timeout differs, and the
events after it get `ERR missing` until the next OPEN. A report stops at the run's last event, where
a request that has time left is still outstanding. So finish with a TICK that's late enough for the
last tail and the last timeout.

If an event is refused, as one with a space in its tag is, the events after it get `ERR gap`. To go
on, send a corrected event, or a TICK, under the refused one's number, and then resend the rest. Give
it a time between those of its neighbors. If the refusal closed the connection, open the run again
first. A run that has its million events takes no more, not even a TICK.

**The platform team** supplies models, and can replay any run under any of them, even as it grows.

| Line | Meaning |
|-|-|
| `MODEL name IDLE mW AWAKE mW SEND mW [TAIL mW ms]…` | Defines or replaces a model. The phone always draws IDLE, and the rest are on top of it. The radio's power mustn't rise from SEND through the stages of its tail |
| `SHARES run model` | Lists the total, the idle baseline and each app's share, largest first |
| `SAVINGS run model` | Lists the total and each app's saving, largest first |
| `CAUSES run model app` | Lists what one app's share went on. An app that the run never charged, such as a service that only worked for others, gets `ERR missing` |
| `RUNS` | Lists each run's name, and the number and time of its last event |
| `DELETE run` | Deletes a run. A phone that has it open gets `ERR missing` until it opens a run again |

At most two reports run at once, and no more than one of them for each run. So one run's reports
wait for each other, and don't hold up another run's. One that has waited a minute in all gets
`ERR busy`. A caller that has closed only its sending side still gets its reply.

A rejected line changes no data, and gets `ERR` and a word that src/rejection.stet explains. The
server closes the connection after `ERR unknown`, after `ERR long` (a line of over 4,096 bytes), after
`ERR down` (the store failed, and a write may or may not have been saved), and after an hour's
silence, whether between lines or partway through one. A line that's never finished is never acted
on. The server also closes the connection if a client that keeps sending reads none of its replies
for a minute. If it has no room for a connection, it sends `ERR busy` and closes it.

**Limits.** A name or a tag is up to 200 printable ASCII characters, with no spaces. A power is up to
50,000 mW, with three decimal places, and a tail has up to four stages. A timeout is from 0 to 366
days. A run has up to 366 days, 1,000 apps and a million events, where one for several apps counts
once for each. There's room for 10,000 runs and 10,000 models.

On a million events, SHARES and SAVINGS take 40 to 250 MB and about a second, or up to 40 s if all
1,000 apps overlap throughout. Other apps don't slow CAUSES in that way. It takes a tenth of a second
for 100,000 outstanding requests, and up to 7 s and 400 MB for a million causes. The upper sizes are
for a million requests whose tags never repeat, such as `*job*/com.example.mail/sync-N`. A request
that timed out takes as much as an outstanding one. But if a million of them have the longest names,
the server needs about 1.3 GB for SHARES or SAVINGS, and 1.6 GB for CAUSES.

The server keeps a quarter of its memory limit (`STET_MEMORY`) spare, so give it 512 MB for any one
report of the usual sizes. A report that doesn't fit gets `ERR memory`, and the connection goes on,
with its run still open. Before that, it gets a second try, in case another report had the memory.
That try takes turns with the reports of other runs, except those with a tenth of its events or less.

## What's proved, and what isn't
A report turns a run's saved events into *spans*, each a stretch of time in which one app kept the
phone awake or was sending. It turns the model into *layers*, which are the costs that apps split:
staying awake, and each drop in the radio's power. The rules below are proved.

**Saving events** (src/state.stet, src/talk.stet)
- A run accepts its next event just when the time doesn't go back, it has room, and no app after the
  event's FOR is named TIMEOUT or FOR. It accepts a saved event again, and that changes nothing. It
  refuses another with that number, and a refused event changes nothing.
- No change that the server can make adds an event with either of those words after its FOR.
- An event gets `OK number` only if the run then has it under that number. That every accepted event
  gets its `OK`, and not an `ERR`, is only tested.
- No change that the server can make alters or drops an event of a run that still exists. Deleting a
  run leaves the others, and saving a model, opening a run or adding an event deletes none.
- A report's spans are built from just the run's saved events, each once and in order.

**Spans** (src/timeline.stet, against the definitions in src/history.stet)
- Work has a span for each app after its FOR, or else for whoever did it. There are no other spans.
- A request's span lasts from its WAKE until it's released, replaced, timed out or cut by a restart,
  or else to the last event. A transmission's ends at its SENT, and reaches back by its length, but
  not past a restart or the run's start.
- No span of a request goes on after its WAKE's time is up. Every report's energy comes from these
  spans, but the lengths of the holds in CAUSES don't, and are only tested.
- A restart leaves no request outstanding, and no span or tail is counted across it.

**Energy** (src/model.stet, src/bill.stet)
- The shares and the idle baseline add up exactly to the total.
- The total is the baseline plus what the layers draw, counted a millisecond at a time over the
  spans. While the phone or the radio is in use, and at any time after, the layers draw what the
  model says.
- An app's saving is exactly how much lower the total is without its spans. It's never negative,
  and never more than the app's share. Other apps' spans stay as they are, even one that ended
  because a WAKE for this app replaced it. The same goes for a cause's saving.
- An app's `awake`, `sending` and `tail` are exactly its portions of the layers that its own spans
  need in each millisecond. There are at most six layers, and a portion is less than 1 nJ from an
  even split. No app pays more than it would have cost by itself.

**Causes** (src/breakdown.stet, src/pool.stet). These suppose that each span was matched with the
right cause, and that the causes were listed in the order that they came. Both are only tested.
- The app's `awake`, `sending` and `tail` are the same as in SHARES.
- A cause's energy is exactly its part of the app's portion, in each millisecond that its own spans
  need a layer. The odd nanojoules go to the causes that came first.
- The causes add up exactly to the share: the requests to `awake`, and the senders to `sending` and
  `tail` together.
- A cause's saving is exactly how much lower the total is without its spans. It's never negative,
  and never more than the cause's energy.

**Reports** (src/report.stet)
- SHARES and SAVINGS have the total, and one row for each app that some work was for, with that
  app's own figures, largest first. SHARES has the baseline too.
- CAUSES has one row for each of the 1,000 costliest causes, in order, with ties to the one that came
  first. There's a REST row just when there are more, and it has their number and all the rest of
  the energy. That a WAKE or SENT row prints its cause's name, energy and saving is only tested.

**Where the proofs stop.** They begin after a line is parsed, and end before an energy is written in
joules or a reply is sent. They trust Stet's store to give back what was saved. Those about saved
events suppose that only this server has written to the data folder, and nothing checks that as it
starts. None rules out that a command panics, or never finishes.

**Only tested:**
- That the portions come to the Shapley value, and that the odd nanojoules go to the apps that were
  charged first. Both are compared with a *plain phone*, a slow simulation of five apps that goes a
  millisecond at a time. So are the printed reports.
- Finding an app's causes, counting their holds and SENTs, and printing their rows. These are
  compared with the same plain phone, which finds a cause's saving by running again without it.
- That every report, with its holds and its `stray_releases`, is just as if each request that timed
  out had been released then.
- That a run that was saved before there were timeouts, or with a TIMEOUT among an event's apps,
  reads as it did, and can be resent and continued.
- That a command reaches the run, the model and the app that it names, that a report shows one
  moment of its run, and that confirmed events survive crashes, power failures and races.
- That a phone's events are passed to the run that it opened, until that run is deleted or one of
  them conflicts, and never to a later run with the same name.
- That the replies and what's saved don't depend on where a log pauses, or on when it's read.
- That while there's memory, a report waits only for its own run's, or for those of two other runs.
- That a report that doesn't fit in memory gets `ERR memory`, and one that fits by itself doesn't.
- That a deleted run's events are all removed, in little memory.
- Parsing, the printing of joules, a report's RUN line, the order of apps that tie, and which `ERR` a
  refusal gets, including both kinds of `ERR busy`.
- That an app with up to a million outstanding requests is answered in seconds.
- Counting a run's apps and events for its quota, the other quotas, and that the largest numbers
  don't overflow.

**Checked at run time:** every write is also checked not to alter a saved event. Every CAUSES checks
that each of the app's spans has a cause, and that it's a request for a WAKE and a sender for a SENT.
