# Notes

## Open questions about the spec
- **Whose restart ends the requests?** We take it to be the phone's. If the server restarts, or a
  connection drops, the phone still holds its requests, so they go on.
- **May a model make a saving negative?** If the radio could draw more as it lingers than it did
  before, or paid to start up, then removing an app could cost energy. We refuse such a model
  rather than round a negative saving up to zero, so a model has no start-up cost.
- **What does a service save by doing nothing?** Only its own work. What it does for apps belongs
  to those apps, in the savings as in the shares.
- **Can a transmission straddle a restart?** We take it that it can't. If one that's reported after
  a restart is long enough to reach back past it, we take it to have begun at the restart, and
  charge it from then, with its tail.
- **Who may connect?** The spec names no sign-in, so there is none. Anyone who can reach the port
  can write, read and delete.

## Rules that must always hold
1. The apps' shares and the idle baseline add up exactly to the modeled energy.
2. Work done on an app's behalf is charged to that app, and not to the service that did it.
3. A restart ends every outstanding request. Nobody pays afterwards for what they began before it.
4. An app's saving is what the phone would really have saved without it, and is never negative.
5. An event that the server confirmed is never lost, and one that's sent again never counts twice.

## Other rules
- Shares are whole nanojoules. Each millisecond, up to six costs are divided, each by itself:
  staying awake, and each drop in the radio's power, from SEND through the stages of its tail to
  nothing. If one doesn't divide evenly among the apps that need it, its odd nanojoules go one each
  to those of them that the run charged first. That's so even if the costs would divide evenly
  together, and the same apps get the odd ones every time. A share differs from the even split by
  less than 1 nJ for each cost that the app needs in each millisecond, so by less than 6 µW.
- A deleted run is gone at once, and its events are then removed a few at a time, before DELETE
  replies. If that's cut short, the next start finishes it, as does an OPEN of the same name.
- Events with the same time take effect in the order of their numbers.
- Sending doesn't keep the phone awake. Only a request does.
- Names are case-sensitive, and the server doesn't know which of them are services.
