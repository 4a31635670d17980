# Reviews

## 2027-01-07, at 2a28bce

### What was tried
- On the built server: odd logins and log-offs across a kill, strangers and the wrong kind of caller, repeats, 80 gateway requests at once for five places, prices, pages with ties, and patterns over changes of the clocks and in far-off years.
- At the limits: 200 hosts and 120 days of 100 shifts, with up to 200,000 absences. A report then took 0.13 s, and the whole forecast under 3 s.
- On the server with a simulated clock: late provider times, silent agents, faulty hosts, an outage, and log-offs that never finish.

Logging off did what its ticket asks in every case tried. Times below are on 2027-03-01, in UTC, and ann has a shift from 09:00 to 17:00.

### Bugs, worst first
**1. A host's first start is billed twice, if its agent stands in for a late start as README.md says to.**
- Input: oak has never run. At 08:45:00 it's told `prepare`, and its agent asks the provider. At 08:45:01 it reports `starting` with `started_at` 08:45:00 ("if it has none, give the time that it was asked to start"). At 08:46 it reports `starting` with the provider's own time, 08:45:20. It later reports a stop at 17:41:30.
- Right answer: 1 hour at 08:46, and 9 for the day. The machine was started once, and the provider was under a minute late. SPEC.md counts each hour exactly once.
- What it did: `GET /costs` had 2 hours at 08:46, and 10 for the day, with no warning. Nobody can amend that. The built server does the same with the two starts two seconds apart.

**2. A machine that's on is never charged for, if its agent goes silent before the provider gives the new start.**
- Input: at 08:45 oak reports `off`, with its last rental of 01:00 to 01:55, and is told `prepare`. At 08:46 it reports `starting` and repeats the start of 01:00, as README.md says to. Its agent then dies, and the machine runs on. At 17:00 a manager asks for the costs from 08:00.
- Right answer: 9 hours. NOTES.md says that if no start has come after ten minutes, a rental is taken to have begun when the machine was first reported on, and that a machine is charged for "even while it's silent".
- What it did: 0 hours, and no line for oak. The forecast had 1 hour, and did name oak in `silent_hosts`. The 9 hours only appeared when the agent reported again.

**3. A report within README.md's limits is refused as too large.** This one is unlikely in practice.
- Input: 500 sessions, each of three digits and 48 `ж` (99 bytes), written with `\u` escapes, as Python's `json.dumps` does by default. That's 147,654 bytes.
- Right answer: a 200 with an order. README.md allows 500 logins of 100 bytes, and gives no limit on a body. The same logins in plain UTF-8 are taken.
- What it did: 413 `too_large`, so that host gets no order.

### For the owner to decide
Each of these was seen. The first two aren't in README.md or NOTES.md, and the rest are gaps that they name.
- **A login with a domain is a different person.** The gateway sent `bo` to oak, which has one place and then listed `TAX\bo`, as in the ticket's case 6. Five minutes later oak was drained and a second host was started, and `bo` got `no_room` instead of the open session. Likewise `JOSÉ` got `no_shift` while `José` had a session, though a log-off takes them for one.
- **A host that ignores `drain` is billed for ever, and is in no list.** An empty host that went on accepting logins was never told `stop`, and so was never stuck. After four hours with no shift its bill was 5 hours, and its forecast 0.
- **A host that crashes just after it takes logins is never passed over.** One that crashed two minutes after each start was ready was billed 10 hours in two. It was in no list, and a sound host stayed off.
- **A log-off that never finishes hides a shortage** (the open question in NOTES.md). Bo's shift was under way, and Ann had oak's only place. While a manager kept asking, bo got `no_room` for all 12 minutes tried, no shift was listed as short, and a spare stayed off.
- **Bills that nobody can amend.** A stop that was never reported, between starts at 09:00 and 20:00, was billed 11 hours. A stop at 09:59:30 that the provider gave 14 minutes late was billed 2 hours for 1. An unseen restart in the first ten minutes was billed 1 hour for 2, and so was a crash and restart before the provider had given either time.
- **Just after an outage, someone can get a second session.** After two and a half minutes without reports, ann was sent to elm while her session was open on oak.
- **A host that stays off when told `prepare` is in no list,** even after two hours. Its shift is listed as short, but nothing says why.
- **The wrong shift can be listed as short.** With one place, and ann on shifts from 10:00 to 13:00 and 13:00 to 15:00, her second was listed rather than bo's at 13:00. Bo's was only listed once she had logged in.

## 2027-01-07, at 84e1cce

### What was tried
The last review looked mostly at billing and logging off, so this one looked at the plan.
- About 11,000 drawn days with sound hosts and agents that obey, comparing the forecast and the shortages with what then happened. They had mixed software, sizes, prices and startups, early and late arrivals, and people with several shifts. Another 37,000 small schedules that have room for everyone were checked for shortages, and 111 had one.
- On the built server: odd zones, clock times and fields, repeats with an idempotency key, and data left by killing each of three earlier versions. With 200 hosts and 500 gateway requests at once, it placed about 50 people a second, and each report took under 0.1 s. None of that showed anything wrong.

Each bug was seen on the built server, and followed through its day on the server with a simulated clock. Below, team x needs just the software x, and likewise y and z. Startups are 10 minutes, and hosts are off at dawn.

### Bugs, worst first
**1. Someone gets no desktop all day, while a host that would have made room is never started.**
- Input: three hosts of one place each. Oak has x and y (price 1), elm has x and z (price 2), and ash has z (price 1). Team w needs z, as team z does. The shifts are ann (x) from 08:00 to 17:00, bo (y) from 09:00 to 17:00, cy (z) from 09:00 to 12:00, and di (w) from 13:00 to 17:00. Everyone comes and goes on time.
- Right answer: ann on elm, bo on oak, and cy and then di on ash, with no shortage. Only oak has y, and NOTES.md says that "a shift leaves room on the hosts that an overlapping team depends on, if it has somewhere else to go". The program does just that if di's shift is entered under team z, which needs the same software.
- What it did: it sent ann to oak, and never started elm. Bo got `no_room` for all eight hours. His shift was listed as short, with `all_placed_at` null.

**2. Someone is given the ready place that another team needs, while their own host stands empty. No shortage is listed until it has happened.**
- Input: elm has x and 1 place (price 1), oak has x and y and 2 places (price 1), and ash has x and y and 2 places (price 3). Ann (x) works from 09:00 to 17:00, and bo and cy (y) from 09:00 to 16:00. The service starts elm and oak, and leaves ash off. Bo asks for a session at 09:00:10, ann at 09:00:20 and cy at 09:00:30.
- Right answer: ann gets elm, and bo and cy get oak, at the forecast's cost of 17. Oak is the only ready host with y, so the same rule applies, and NOTES.md also books people "where they wait least". The program does just that if ash doesn't exist, so owning a spare made things worse.
- What it did: it sent ann to oak. Cy got `no_room` for 11 minutes while ash was started, or 31 if ash's startup is 30. Elm was paid for and never used, and the day cost 31. At 08:59:30 no shift was listed as short.

**3. Someone who reconnects just after their shift is sent to an old session, and not the one that they're working in.**
- Input: elm has only y, and oak only x. Ann works for y from 09:00 to 13:00, and leaves that session open on elm. She works for x from 13:00 to 17:00, for which the gateway gives her a session on oak. She reconnects at 17:01, with both still open.
- Right answer: a 200 for oak, as she got at 16:59:30. Her open work is there, and elm lacks its software. NOTES.md says that people go back to their session "even on a draining host or after their shift". It doesn't say which of two, but with the hosts' names swapped she does get the afternoon's, and no owner would want the names to decide.
- What it did: a 200 for elm, so she can't reach her work until she has logged off there. If a manager has just asked to log off the forgotten session on elm, she's still sent there, which ends that request.

### For the owner to decide
Each of these was seen, and follows from a rule or a gap that README.md or NOTES.md gives.
- **One lost reply can close a sound host for the day.** Oak was drained, with a forgotten session. The reply that first said `accept` was lost, and its next report came four minutes later, as after a short outage. It was then closed, and was told `drain` from then on, so an agent that obeys could never reopen it. It was the only host, and ann got `no_room` from 09:00 to 17:00 beside three free places. It was listed in `closed_hosts`.
- **The order in which people log in can undo the grouping.** There were two like hosts of 2 places. Ann and bo each had a shift of their own from 09:00 to 17:00, and cy and di shared one from 09:00 to 12:00. The forecast was 13 hours. When they came in the order cy, ann, bo, di, each host got one person who stays until 17:00, and the bill was 18. A third of all orders do that. With 60 people on six hosts, 17 of 20 days were billed 44 hours for a forecast of 39.
- **A shift for each person can cost five times as much.** Twenty people work from 09:00 to 17:00. There's one host of 20 places at a price of 2, and ten of 2 places at 1. As one shift, the day cost 18. As twenty, which a pattern for each person would make, it cost 90.
- **The plan doesn't look past the shifts that overlap.** Elm has x, and oak has x and y, with one place each. Ann (x) works from 08:00 to 12:00, bo (x) from 09:00 to 17:00, and cy (y) from 13:00 to 17:00. Ann got elm, so bo got oak, and cy had no place for her whole shift, which was listed as short. With ann on oak, all three fit.
- **Marking someone sick just after their shift starts saves nothing.** Ann never came for 09:00, and was marked away from 09:05. Her empty host was billed for 9 hours. The absence has to be dated back to the shift's start.
- **A mistyped price can't be corrected for a host that's on.** A price of 376 was changed to 0.376 just after the first report. That hour stayed at 376, and the next eight were forecast at 3,008.
