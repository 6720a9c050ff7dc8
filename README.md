# Who Kept the Phone Awake

A TCP server that collects test phones' wake requests and transmissions, replays them under a power
model, and divides the battery drain among the apps, including the radio's lingering after each
transmission. It reports each app's share and, separately, what would be saved if it did nothing.

    stet build
    tmp/main --listen 127.0.0.1:7000 --data data

There's no sign-in, so listen only where you trust everyone who can connect.

## An example
Connect with a tool such as `nc 127.0.0.1 7000`. You send the lines marked `>`.

    > MODEL pixel IDLE 5 AWAKE 100 SEND 1000 TAIL 600 5000 TAIL 200 10000
    OK
    > OPEN monday
    OK 0 0
    > 1 0 WAKE mail sync
    OK 1
    > 2 1000 SENT mail 1000
    OK 2
    > 3 2000 WAKE location fix FOR maps
    OK 3
    > 4 4000 RELEASE mail sync
    OK 4
    > 5 4000 SENT location 500 FOR maps
    OK 5
    > 6 30000 RESTART
    OK 6
    > 7 60000 TICK
    OK 7
    > SHARES monday pixel
    OK 5
    RUN ms=60000 restarts=1 stray_releases=0
    TOTAL 11.3
    IDLE 0.3
    SHARE maps 6.45 awake=2.7 sending=0.35 tail=3.4
    SHARE mail 4.55 awake=0.3 sending=1 tail=3.25
    > SAVINGS monday pixel
    OK 4
    RUN ms=60000 restarts=1 stray_releases=0
    TOTAL 11.3
    SAVING maps 4.6
    SAVING mail 2.7

Energy is in joules, to the nanojoule. Mail's share is 4.55 J, but removing it would save only
2.7 J, since maps needed the phone and the radio for some of the same time.

## How the energy is divided
At each moment, the apps that are keeping the phone awake split that cost evenly, however many
requests each has. The radio is split by level: an app needs the power that the radio would be
drawing if that app were alone, and each milliwatt is split evenly among those that need it. So an
app that sends during another's tail shares the tail, and pays alone for what it adds. (This is the
Shapley value.) A saving is the total, less the total without that app's requests and transmissions.
Work for several apps would still be done for the others. Totals and savings are exact. Shares are
whole nanojoules, which moves each by less than 6 nJ a millisecond, as NOTES.md describes.

## The protocol
A request is a line of words, and each gets a reply, in order. You needn't wait for one before you
send the next. A listing is `OK n` and then n lines.

**A phone** opens a *run*, which is one recording, and sends its events. Each begins with its number,
counting from 1, and its time in milliseconds since the run began. Time never goes back, even at a
restart. `OK number` means that the event is on disk.

| Line | Meaning |
|-|-|
| `OPEN run` | Begins or resumes a run. The reply has the number and the time of its last event |
| `n ms WAKE who tag [FOR app…]` | Asks to stay awake. It replaces any request with the same who and tag |
| `n ms RELEASE who tag` | Ends that request. If there's none, it only counts in `stray_releases` |
| `n ms SENT who length [FOR app…]` | A transmission of `length` ms has just ended. Any part from before the run or the last restart is left out |
| `n ms RESTART` | The phone restarted, which ends every request and the radio's tail |
| `n ms TICK` | Time has passed |

After a lost connection, open the run again and go on. It's safe to send an event twice. A report
stops at the run's last event, so finish with a TICK that's late enough for the last tail.

**The platform team** supplies models, and can replay any run under any of them, even as it grows.

| Line | Meaning |
|-|-|
| `MODEL name IDLE mW AWAKE mW SEND mW [TAIL mW ms]…` | Defines or replaces a model. The phone always draws IDLE, and the rest are on top of it. The radio's power mustn't rise from SEND through the stages of its tail |
| `SHARES run model` | Lists the total, the idle baseline and each app's share, largest first |
| `SAVINGS run model` | Lists the total and each app's saving, largest first |
| `RUNS` | Lists each run's name, and the number and time of its last event |
| `DELETE run` | Deletes a run |

A rejected line changes no data, and gets `ERR` and a word that src/rejection.stet explains. The
server closes the connection after `ERR unknown`, after `ERR long` (a line of over 4,096 bytes), after
`ERR down` (the store failed, and a write may or may not have been saved), and after an hour's
silence. If it has no room for a connection, it sends `ERR busy` and closes it.

**Limits.** A name or a tag is up to 200 printable ASCII characters, with no spaces. A power is up to
50,000 mW, with three decimal places, and a tail has up to four stages. A run has up to 366 days,
1,000 apps and a million events, where one for several apps counts once for each. There's room for
10,000 runs and 10,000 models. A report on a million events takes about a second, or 20 s if all
1,000 apps overlap throughout. If every name is of the longest size, it takes over 600 MB, and
deleting that run holds up other clients for a few seconds.

## What's proved, and what isn't
The events are first turned into *spans*, which say when each app used the phone or the radio, and
the model into *layers* of power. These are proved, for every call that returns:
- The shares and the idle baseline add up exactly to the total.
- The total is the baseline plus what the layers draw, counted a millisecond at a time over the
  spans. While the phone or the radio is in use, and at any time after, the layers draw what the
  model says.
- An app's saving is exactly how much lower that count is without its spans. It's never negative,
  and never more than the app's share.
- A request or a transmission is recorded against the apps that it was for, and no others.
- A restart leaves no request outstanding, and no span or tail is counted across it.

These are only tested: that each request becomes spans of the right length for those apps, and that
each share is the fair one (both against a plain phone that's stepped by the millisecond); that the
largest numbers don't overflow; parsing and printing; the quotas; and that confirmed events survive
crashes and count once. That a saved event is never altered is checked on every write.
