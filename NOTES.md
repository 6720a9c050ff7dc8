# Notes

## Open questions about the spec
- **Whose restart ends the requests?** We take it to be the phone's. If the server restarts, or a
  connection drops, the phone still holds its requests, so they go on.
- **May a model make a saving negative?** If the radio could draw more as it lingers than it did
  before, or paid to start up, then removing an app could cost energy. We refuse such a model
  rather than round a negative saving up to zero, so a model has no start-up cost.
- **What does a service save by doing nothing?** Only its own work. What it does for apps belongs
  to those apps, in the savings as in the shares.
- **Can a transmission straddle a restart?** We take it that it can't. If one that's reported after
  a restart is long enough to reach back past it, we take it to have begun at the restart, and
  charge it from then, with its tail. So `1500 RESTART` and then `1500 SENT mail 1000` charges mail
  a whole tail, 5 J with README.md's model, though rule 3 could be read as charging nothing. The
  alternative is to leave such a transmission out.
- **May a service hold one tag for two apps at once?** We take it that it can't: `WAKE gps fix FOR a`
  and then `WAKE gps fix FOR b` ends a's part, and the first RELEASE ends b's. If phones count their
  requests, both apps are undercharged, and only `stray_releases` hints at it.
- **Should one refused event stop a recording?** It does, unless the phone sends something else
  under that number, since every later event gets `ERR gap`. A tag with a space or an accent is
  enough, and so is a 1,001st app. The alternative is to save a placeholder, and count those in the
  report.
- **How do we know that it's the same phone?** Only by the run's name. A second phone that opens a
  used name and goes on from the number that it's told is taken for the first, and so is one that
  reconnects after its run was deleted and begun again. The alternative is a token in OPEN.
- **Must apps that did the same pay the same?** They don't quite, since the odd nanojoules always go
  to the same apps. Of three that split 100 mW for a day, the first pays 2880.0576 J and the others
  2879.9712 J. The alternative is to carry fractions, and round once for each report.
- **Who may connect?** The spec names no sign-in, so there is none. Anyone who can reach the port
  can write, read and delete.

## Rules that must always hold
1. The apps' shares and the idle baseline add up exactly to the modeled energy.
2. Work done on an app's behalf is charged to that app, and not to the service that did it.
3. A restart ends every outstanding request. Nobody pays afterwards for what they began before it.
4. An app's saving is what the phone would really have saved without it, and is never negative.
5. An event that the server confirmed is never lost, and one that's sent again never counts twice.
6. Once a connection's run is deleted, or one of its events conflicts, none of its later events is
   saved until it opens one again.

## Other rules
- Shares are whole nanojoules. Each millisecond, up to six costs are divided, each by itself:
  staying awake, and each drop in the radio's power, from SEND through the stages of its tail to
  nothing. If one doesn't divide evenly among the apps that need it, its odd nanojoules go one each
  to those of them that the run charged first. That's so even if the costs would divide evenly
  together, and the same apps get the odd ones every time. A share differs from the even split by
  less than 1 nJ for each cost that the app needs in each millisecond, so by less than 6 µW.
- A deleted run is gone at once, and its events are then removed a few at a time, before DELETE
  replies. If that's cut short, the next start finishes it, as does an OPEN of the same name.
- Events with the same time take effect in the order of their numbers.
- Sending doesn't keep the phone awake. Only a request does.
- Names are case-sensitive, and the server doesn't know which of them are services.
