# Reviews

## 2027-01-09, at 1abd400
**No bug found.** The examples use README.md's model, pixel.

### What I tried, on the built server
- 4,000 random runs against a model that I wrote separately, with timeouts, ties, restarts, apps named
  FOR and TIMEOUT, and the largest times and powers. All 24,514 reports matched to the nanojoule.
- The edges of numbers, names, line lengths and quotas, CRLF, bytes that aren't text, a line cut off
  by a closed connection, and the server's replies sent back to it.
- 20 phones on 10 runs, beside reports and deletes, through 40 kills and shutdowns. No confirmed event
  was lost or counted twice. Also 900 phones at once, and a run deleted during its own report.
- Nine shapes of a million events. The slowest SHARES took 34 s, the slowest CAUSES 6 s, and the
  largest report 1.2 GB. With 64 MB, large reports were dropped and a phone went on writing.
- 700,000 events saved by the build from before timeouts: the same reports, resent, and continued.
- The store's files cut short, altered or removed, and its folder linked, replaced while in use, or
  opened twice. Apart from item 3, the server refused, or gave the right answers.

### For the owner to decide
Each of these could hurt a user, though it follows the ticket or the notes, or could fairly be wanted.

1. **A TIMEOUT after FOR is accepted, and is no timeout.** `0 WAKE gps fix FOR maps TIMEOUT 10000` and
   `28800000 TICK` charge 960 J each to maps and to apps named TIMEOUT and 10000. The phone meant 1 J
   for maps. The ticket asks for this. Should an app named TIMEOUT be refused in new events?
2. **One app's timeout can end another's request, and its saving doesn't show that.** After
   `0 WAKE gps fix FOR a`, `1000 WAKE gps fix TIMEOUT 1000 FOR b` and `60000 TICK`, the total is 0.5 J
   and b's saving is 0.1 J. Without b's line, the total rises to 6.3 J. NOTES.md's last rule allows it,
   but rule 4 says "really have saved". Should rule 4 name this exception?
3. **A journal that's cut short after a crash loses confirmed events, and the server starts.** I
   confirmed 200 events, killed the server, and cut the journal's contents in half, as an unfinished
   copy would. RUNS then showed 102, and the log spoke only of 1,677 torn bytes. After a clean stop,
   the same cut is refused. This is the store's way. Should README.md say how to take a backup?
4. **A report still runs after its caller has gone.** Twelve callers each asked for a 14 s SHARES and
   hung up. A SHARES of a small run then waited a minute and got `ERR busy`. A script that retries on
   a short timeout could keep everyone from their reports. Phones weren't held up by two slow reports.
5. **A refused line under a used number doesn't stop a second recording.** A run has `1 0 TICK` and
   `2 10 WAKE a x`. Another recording under its name sends `1 0 TICK`, `2 10 WAKE b bad tag` and
   `3 20 SENT b 5`, and gets `OK 1`, `ERR bad` and `OK 3`. So its end is joined to the first, where
   README.md leads one to expect `ERR gap`. It takes a recording with no well-formed event that
   conflicts, and the same rule lets a phone resend a log whose bad line it has already replaced.
6. **A report doesn't say that it cut a tail short.** A run of just `1000 SENT mail 1000` charges mail
   1 J, where its whole tail would make that 6 J. README.md says to finish with a TICK, but a phone
   that dies can't.

## 2027-01-09, a second review, at 9a799ea
**No bug found.** I looked where the review above didn't. Its six points are still open.

### What I tried, on the built server
- Disk writes that began to fail in the middle of a stream, and then worked again. The phone got
  `ERR down`, reports went on, and it resumed with no restart. All 600,000 events outlasted a kill.
- Four different recordings, two deleters and two readers, all on one run's name for 90 s. None of
  the 40,711 reports mixed two recordings, or had a wrong share.
- 10,000 runs with the longest names, killed, read and deleted. Then 40 rounds of recording, reporting
  and deleting 200,000 events, in which neither the time, the memory nor the folder kept growing.
- Eight phones writing beside large reports, under eight memory limits from 64 to 768 MB. Only
  reports were dropped. Also 96 phones that filled the listener, and wrote 40,000 events each.
- The widest events, sent one at a time and then resent, a million restarts, and tails of 1 ms that
  make 1,000 apps keep leaving and joining. The slowest SHARES took 28 s.
- Data from the build at 210b12c, two changes of format ago: the same reports, resent, continued and
  deleted. That build then refused the newer data, and left it whole.
- The time limits by the real clock, except the hour's silence. Half-closed connections, a blank or
  long line in a burst, a browser's requests, runs named like URLs, odd spellings of a power, and a
  shutdown during a slow report and a delete.

### For the owner to decide
None of these lost a confirmed event, and each follows README.md or could fairly be wanted.

7. **One wrong time spoils a run for good.** After `0 WAKE mail sync`, `1000 TICK` and
   `20000000000 TICK`, the true `3000 RELEASE mail sync` gets `ERR past`, and mail is charged
   2,000,000 J where it used 0.3 J. Correcting the third event gets `ERR conflict`, so the only way
   back is to send the whole log again as a new run. Should a report be able to stop at a given event?
8. **Work isn't passed along a chain of services.** `0 WAKE gps fix FOR location`,
   `0 WAKE location fix FOR maps` and `10000 TICK` charge location and maps 0.5 J each, and give each
   a saving of 0. If location asked gps only for maps' sake, maps cost and would save the whole 1 J.
   Should README.md say that FOR has to name the app at the end of the chain?
9. **A server can record a run that it can't report, even if no request leaked.** I sent a million of
   `WAKE com.example.mail *job*/com.example.mail/sync-N TIMEOUT 10`, a millisecond apart and each with
   its own N. With `STET_MEMORY=320M`, SHARES reset the connection with no `ERR`, and with 384M CAUSES
   still did. Both worked with 512M. README.md warns of this, but its usual 200 MB is too little for
   tags that are ordinary and never repeat.
10. **Phones are dropped for lack of memory too, which README.md says only of reports.** With 64 MB,
    400 phones each sent 139 WAKEs for 30 apps, and 2,567 of those ended in a dropped connection with
    no `ERR`. With 256 MB, 900 such phones had none. Should README.md give a least size?
11. **Two simple ways to send a log get cut off, with no `ERR`.** A phone whose output is buffered in
    blocks stops partway through a line, and is dropped if it then sleeps for 30 s. A script that
    writes a million events before it reads any reply was reset after a minute, with 42,383 saved.
    README.md gives both limits, but also says that you needn't wait for replies.
12. **A model can't be listed, read back or deleted.** So nobody can check which powers a report used,
    and once 10,000 names are taken, every new one gets `ERR full` for good. Old ones can be replaced.
