# Reviews

## 2027-01-07, at 2a28bce

### What was tried
- On the built server: odd logins and log-offs across a kill, strangers and the wrong kind of caller, repeats, 80 gateway requests at once for five places, prices, pages with ties, and patterns over changes of the clocks and in far-off years.
- At the limits: 200 hosts and 120 days of 100 shifts, with up to 200,000 absences. A report then took 0.13 s, and the whole forecast under 3 s.
- On the server with a simulated clock: late provider times, silent agents, faulty hosts, an outage, and log-offs that never finish.

Logging off did what its ticket asks in every case tried. Times below are on 2027-03-01, in UTC, and ann has a shift from 09:00 to 17:00.

### Bugs, worst first
**1. A host's first start is billed twice, if its agent stands in for a late start as README.md says to.**
- Input: oak has never run. At 08:45:00 it's told `prepare`, and its agent asks the provider. At 08:45:01 it reports `starting` with `started_at` 08:45:00 ("if it has none, give the time that it was asked to start"). At 08:46 it reports `starting` with the provider's own time, 08:45:20. It later reports a stop at 17:41:30.
- Right answer: 1 hour at 08:46, and 9 for the day. The machine was started once, and the provider was under a minute late. SPEC.md counts each hour exactly once.
- What it did: `GET /costs` had 2 hours at 08:46, and 10 for the day, with no warning. Nobody can amend that. The built server does the same with the two starts two seconds apart.

**2. A machine that's on is never charged for, if its agent goes silent before the provider gives the new start.**
- Input: at 08:45 oak reports `off`, with its last rental of 01:00 to 01:55, and is told `prepare`. At 08:46 it reports `starting` and repeats the start of 01:00, as README.md says to. Its agent then dies, and the machine runs on. At 17:00 a manager asks for the costs from 08:00.
- Right answer: 9 hours. NOTES.md says that if no start has come after ten minutes, a rental is taken to have begun when the machine was first reported on, and that a machine is charged for "even while it's silent".
- What it did: 0 hours, and no line for oak. The forecast had 1 hour, and did name oak in `silent_hosts`. The 9 hours only appeared when the agent reported again.

**3. A report within README.md's limits is refused as too large.** This one is unlikely in practice.
- Input: 500 sessions, each of three digits and 48 `ж` (99 bytes), written with `\u` escapes, as Python's `json.dumps` does by default. That's 147,654 bytes.
- Right answer: a 200 with an order. README.md allows 500 logins of 100 bytes, and gives no limit on a body. The same logins in plain UTF-8 are taken.
- What it did: 413 `too_large`, so that host gets no order.

### For the owner to decide
Each of these was seen. The first two aren't in README.md or NOTES.md, and the rest are gaps that they name.
- **A login with a domain is a different person.** The gateway sent `bo` to oak, which has one place and then listed `TAX\bo`, as in the ticket's case 6. Five minutes later oak was drained and a second host was started, and `bo` got `no_room` instead of the open session. Likewise `JOSÉ` got `no_shift` while `José` had a session, though a log-off takes them for one.
- **A host that ignores `drain` is billed for ever, and is in no list.** An empty host that went on accepting logins was never told `stop`, and so was never stuck. After four hours with no shift its bill was 5 hours, and its forecast 0.
- **A host that crashes just after it takes logins is never passed over.** One that crashed two minutes after each start was ready was billed 10 hours in two. It was in no list, and a sound host stayed off.
- **A log-off that never finishes hides a shortage** (the open question in NOTES.md). Bo's shift was under way, and Ann had oak's only place. While a manager kept asking, bo got `no_room` for all 12 minutes tried, no shift was listed as short, and a spare stayed off.
- **Bills that nobody can amend.** A stop that was never reported, between starts at 09:00 and 20:00, was billed 11 hours. A stop at 09:59:30 that the provider gave 14 minutes late was billed 2 hours for 1. An unseen restart in the first ten minutes was billed 1 hour for 2, and so was a crash and restart before the provider had given either time.
- **Just after an outage, someone can get a second session.** After two and a half minutes without reports, ann was sent to elm while her session was open on oak.
- **A host that stays off when told `prepare` is in no list,** even after two hours. Its shift is listed as short, but nothing says why.
- **The wrong shift can be listed as short.** With one place, and ann on shifts from 10:00 to 13:00 and 13:00 to 15:00, her second was listed rather than bo's at 13:00. Bo's was only listed once she had logged in.
