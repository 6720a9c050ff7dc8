# Reviews

## 2027-01-09, at 1abd400
**No bug found.** The examples use README.md's model, pixel.

### What I tried, on the built server
- 4,000 random runs against a model that I wrote separately, with timeouts, ties, restarts, apps named
  FOR and TIMEOUT, and the largest times and powers. All 24,514 reports matched to the nanojoule.
- The edges of numbers, names, line lengths and quotas, CRLF, bytes that aren't text, a line cut off
  by a closed connection, and the server's replies sent back to it.
- 20 phones on 10 runs, beside reports and deletes, through 40 kills and shutdowns. No confirmed event
  was lost or counted twice. Also 900 phones at once, and a run deleted during its own report.
- Nine shapes of a million events. The slowest SHARES took 34 s, the slowest CAUSES 6 s, and the
  largest report 1.2 GB. With 64 MB, large reports were dropped and a phone went on writing.
- 700,000 events saved by the build from before timeouts: the same reports, resent, and continued.
- The store's files cut short, altered or removed, and its folder linked, replaced while in use, or
  opened twice. Apart from item 3, the server refused, or gave the right answers.

### For the owner to decide
Each of these could hurt a user, though it follows the ticket or the notes, or could fairly be wanted.

1. **A TIMEOUT after FOR is accepted, and is no timeout.** `0 WAKE gps fix FOR maps TIMEOUT 10000` and
   `28800000 TICK` charge 960 J each to maps and to apps named TIMEOUT and 10000. The phone meant 1 J
   for maps. The ticket asks for this. Should an app named TIMEOUT be refused in new events?
2. **One app's timeout can end another's request, and its saving doesn't show that.** After
   `0 WAKE gps fix FOR a`, `1000 WAKE gps fix TIMEOUT 1000 FOR b` and `60000 TICK`, the total is 0.5 J
   and b's saving is 0.1 J. Without b's line, the total rises to 6.3 J. NOTES.md's last rule allows it,
   but rule 4 says "really have saved". Should rule 4 name this exception?
3. **A journal that's cut short after a crash loses confirmed events, and the server starts.** I
   confirmed 200 events, killed the server, and cut the journal's contents in half, as an unfinished
   copy would. RUNS then showed 102, and the log spoke only of 1,677 torn bytes. After a clean stop,
   the same cut is refused. This is the store's way. Should README.md say how to take a backup?
4. **A report still runs after its caller has gone.** Twelve callers each asked for a 14 s SHARES and
   hung up. A SHARES of a small run then waited a minute and got `ERR busy`. A script that retries on
   a short timeout could keep everyone from their reports. Phones weren't held up by two slow reports.
5. **A refused line under a used number doesn't stop a second recording.** A run has `1 0 TICK` and
   `2 10 WAKE a x`. Another recording under its name sends `1 0 TICK`, `2 10 WAKE b bad tag` and
   `3 20 SENT b 5`, and gets `OK 1`, `ERR bad` and `OK 3`. So its end is joined to the first, where
   README.md leads one to expect `ERR gap`. It takes a recording with no well-formed event that
   conflicts, and the same rule lets a phone resend a log whose bad line it has already replaced.
6. **A report doesn't say that it cut a tail short.** A run of just `1000 SENT mail 1000` charges mail
   1 J, where its whole tail would make that 6 J. README.md says to finish with a TICK, but a phone
   that dies can't.
