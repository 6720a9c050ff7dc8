# Notes

## Open questions about the spec
There are none.

## Rules that must always hold
1. The apps' shares and the idle baseline add up exactly to the modeled energy, and an app's causes,
   with any REST, add up exactly to its share. Where there's no REST, the WAKE rows add up to its
   `awake`, and the SENT rows to its `sending` and `tail` together.
2. Work done on an app's behalf is charged to that app, and not to the service that did it.
3. A restart ends every outstanding request, and the radio's tail. A transmission that's reported
   after a restart counts as begun no earlier than the restart, and pays its tail even if that leaves
   it no length.
4. The saving of an app or of a cause is what the phone would really have saved without it, except
   that a request that one of its WAKEs replaced is still taken to have ended there. A saving is never
   negative, and never more than that app or cause is charged.
5. A request never keeps the phone awake after its time is up, in any report.
6. An event that the server confirmed is never lost, and never changes its meaning, whichever version
   of the server saved it. It can be sent again, and never counts twice.
7. Once a connection's run is deleted, or one of its events conflicts, none of its later events is
   saved until it opens one again.
8. No new event names TIMEOUT or FOR as an app after its FOR.
9. Where a log's bytes pause, and when its replies are read, change neither what's saved nor the
   replies, within README.md's limits.
10. One run's reports never keep another run's from being answered.

## Other rules
**Events**
- Events with the same time take effect in the order of their numbers.
- Sending doesn't keep the phone awake. Only a request does.
- Names are case-sensitive, and the server doesn't know which of them are services.
- A request goes on if the server restarts, or a connection drops. Its timeout goes by the times of
  the run's events, and never by the server's clock.
- A timeout may reach past the 366 days that a run can last. `TIMEOUT 0` isn't the same as none.
- A request whose time is up at the very time of a RESTART, or of the run's last event, has timed out
  first. So its hold doesn't count in `unreleased`.
- If a run already has `WAKE gps fix FOR maps TIMEOUT 5`, that has no timeout, and is for three apps:
  maps, TIMEOUT and 5. A new one gets `ERR bad` even if it also leaves a gap or goes back in time,
  but `ERR missing` if no run is open.

**Runs**
- A phone is known only by its run's name. A second phone that opens a used name and goes on from
  the number that it's told is taken for the first, and so is one that reconnects after its run was
  deleted and begun again.
- A deleted run is gone at once, and its events are then removed a few at a time, before DELETE
  replies. If that's cut short, the next start finishes it, as does an OPEN of the same name.

**Energy**
- A model has no cost for starting the radio up, since that could make a saving negative.
- A service that did nothing would save only its own work. What it does for apps belongs to those
  apps, in the savings as in the shares.
- Each millisecond, up to six costs are divided, each by itself: staying awake, and each drop in the
  radio's power, from SEND through the stages of its tail to nothing. If one doesn't divide evenly
  among the apps that need it, its odd nanojoules go one each to those of them that the run charged
  first, even if the costs would divide evenly together. Fractions aren't carried, so the same apps
  get the odd ones every time. Of three that split 100 mW for a day, the first pays 2880.0576 J and
  the others 2879.9712 J.

**Reports**
- A report is made even if its caller has hung up, since the server can't tell that from a caller
  that has only stopped sending. Until then, it counts as one of the server's connections.
- A report's first try counts toward the minute in which its second has to begin. After that it gets
  `ERR busy`, and not `ERR memory`.
- Reports take turns by their run's name, so a new run's may wait for one of a deleted run that had
  the name.
