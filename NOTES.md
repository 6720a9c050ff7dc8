# Notes

## Open questions about the spec
1. Should two runs' reports wait for each other when they don't fit in memory together? One run's
   reports shouldn't hold up another's, but nor may they keep it from being answered. So for now, a
   report that runs out of memory is tried once more, beside no run of over a tenth of its size, and
   only then gets `ERR memory`. A small run's report doesn't wait for that.

## Rules that must always hold
1. The apps' shares and the idle baseline add up exactly to the modeled energy.
2. Work done on an app's behalf is charged to that app, and not to the service that did it.
3. A restart ends every outstanding request, and the radio's tail. A transmission that's reported
   after a restart counts as begun no earlier than the restart, and pays its tail.
4. An app's saving is what the phone would really have saved without it, and is never negative. The
   exception is a WAKE that replaced another app's request, which is still taken to have ended there.
5. An event that the server confirmed is never lost, and one that's sent again never counts twice.
6. Once a connection's run is deleted, or one of its events conflicts, none of its later events is
   saved until it opens one again.
7. An app's causes, with any REST, add up exactly to its share. Where there's no REST, the WAKE rows
   add up to its `awake`, and the SENT rows to its `sending` and `tail` together.
8. A cause's saving is what the phone would really have saved without it, with rule 4's exception.
   It's never negative, and never more than that cause's energy.
9. A request never keeps the phone awake after its time is up, in any report.
10. Runs that are already saved give the same answers as before, and a phone can still resend their
    events and go on with them.
11. No new event names TIMEOUT or FOR as an app after its FOR.
12. Where a log's bytes pause, and when its replies are read, change neither what's saved nor the
    replies, within README.md's limits.
13. One run's reports never keep another run's from being answered.

## Other rules
- A request goes on if the server restarts, or a connection drops. Its timeout goes by the times of
  the run's events, and never by the server's clock.
- A request whose time is up at the very time of a RESTART, or of the run's last event, has timed out
  first. So its hold doesn't count in `unreleased`.
- If a run already has `WAKE gps fix FOR maps TIMEOUT 5`, that has no timeout, and is for three apps:
  maps, TIMEOUT and 5. A new one gets `ERR bad` even if it also leaves a gap or goes back in time,
  but `ERR missing` if no run is open.
- A timeout may reach past the 366 days that a run can last. `TIMEOUT 0` isn't the same as none.
- A model that could make a saving negative is refused. So the radio's power never rises as it
  lingers, and there's no cost to start it up.
- A service that did nothing would save only its own work. What it does for apps belongs to those
  apps, in the savings as in the shares.
- A transmission can't straddle a restart, but it's never left out. `1500 RESTART` and then
  `1500 SENT mail 1000` charges mail nothing for sending, and a whole tail.
- A service holds one request for each tag, and requests aren't counted. `WAKE gps fix FOR a` and
  then `WAKE gps fix FOR b` ends a's part, and the first RELEASE ends b's.
- Nothing is saved in place of a refused event, so the later ones get `ERR gap`. To go on, the phone
  sends a corrected event, or a TICK, under its number, and then resends the rest.
- A phone is known only by its run's name. A second phone that opens a used name and goes on from
  the number that it's told is taken for the first, and so is one that reconnects after its run was
  deleted and begun again.
- There's no sign-in. Anyone who can reach the port can write, read and delete.
- Apps that did the same needn't pay quite the same, since fractions of a nanojoule aren't carried.
  Of three that split 100 mW for a day, the first pays 2880.0576 J and the others 2879.9712 J.
- Shares are whole nanojoules. Each millisecond, up to six costs are divided, each by itself:
  staying awake, and each drop in the radio's power, from SEND through the stages of its tail to
  nothing. If one doesn't divide evenly among the apps that need it, its odd nanojoules go one each
  to those of them that the run charged first. That's so even if the costs would divide evenly
  together, and the same apps get the odd ones every time. A share differs from the even split by
  less than 1 nJ for each cost that the app needs in each millisecond, so by less than 6 µW.
- A deleted run is gone at once, and its events are then removed a few at a time, before DELETE
  replies. If that's cut short, the next start finishes it, as does an OPEN of the same name.
- A report is made even if its caller has hung up, since the server can't tell that from a caller
  that has only stopped sending. Until then, it counts as one of the server's connections.
- A report's first try counts toward the minute in which its second has to begin. After that it gets
  `ERR busy`, and not `ERR memory`.
- Reports take turns by their run's name, so a new run's may wait for one of a deleted run that had
  the name.
- Events with the same time take effect in the order of their numbers.
- Sending doesn't keep the phone awake. Only a request does.
- Names are case-sensitive, and the server doesn't know which of them are services.
