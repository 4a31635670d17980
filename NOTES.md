# Notes

## Rules that must always hold
1. A host is never told to stop while it has an open session, or while someone is on their way to it.
2. A new session goes only to a ready host that has the team's software and a free place.
3. Every started billing hour is counted exactly once in the cost report.
4. Nobody is refused while they have a session on a host that isn't silent, or while they're on a shift and an accepting host that suits them has a free place.
5. Nobody is given a place that an overlapping shift depends on, if they could have one as soon that no such shift needs.
6. A host that nobody needs stays on for the hour that's been paid for, and stops before the next.
7. Nobody goes on waiting for a closed host without their shift being listed as short, or while a suitable host that could serve them is left off.
8. A closed host in service is never told to drain while it has a session that isn't being logged off.
9. A failing host is never told to start within 30 minutes of its latest failure.
10. A host that's failing or stuck, and isn't silent, is named to the managers.
11. Only a manager changes the schedule or sees the costs, and a host reports only for itself.
12. Saving or deleting a pattern never undoes what a manager did to one shift, or alters a shift that has started.
13. Nobody is on two shifts at once, however those were entered.
14. An agent is only told to log someone off while a manager's request for that login on that host stands.

## Other rules
Patterns
- A shift belongs to the local day on which its pattern started it, even after a manager has moved it. Any `PUT` of it that succeeds counts as a change by hand, even if it changes nothing.
- A shift that hasn't started is removed if the pattern's new times for its day would already have ended. A day that's dropped and taken up again gets a new id.
- A save is judged by the schedule that it would leave, so a day that's over or left alone can't be at fault. `unknown_team` comes before any day's fault, even for a pattern that makes no shift. One that would make a shift after 2099 is a 400.
- A pattern that's deleted and saved again under the same name is a new one. Its holidays have to be entered again, and a shift that outlived the old pattern may make the save `double_booked`.

Absences
- An absence may be for any name, even one that's on no shift. One that begins during a shift doesn't take anyone off it.
- A shift that all of its people are away from is still listed, and counts toward the 100 a day. For plans and the gateway, it's as if it had been deleted.
- Someone who is marked away, or taken off a shift, keeps a session or a held place that they already have.

Planning
- People are booked where they wait least, then where they add least cost, then beside those who finish closest to them.
- Overlapping shifts depend on a place if, at some moment, fewer of their people could be at work without it, or could have begun on time. So a spare that can't be ready in time isn't room for them. The gateway also allows two minutes for a host to open once it's ready.
- People are planned to wait up to 15 minutes so as not to leave another team without a place, but never just to save it a wait for a start. When there's no room for both, the shift that starts first is booked first.
- A place is kept for someone who hasn't come, or who was logged off, until their shift ends or a manager takes them off it or marks them away.
- Someone who stays past their shift is expected to stay as long again, up to an hour. Any other session that no shift explains is expected to last another hour.
- Someone who is expected to still be logged in when their next shift starts keeps their place for it. A session on a host that lacks a shift's software is no place for that shift. Someone who isn't logged in yet is booked afresh for each shift, so a shortage that they'll cause by staying on is only listed once they're placed.
- A start that's overdue is expected to take as long again, so another host is prepared once that would be quicker. For the shifts that a host has kept waiting, that counts all its tries since it last took logins or was left alone for an hour. Such a host is still tried again if the only other choice is to wait for someone to leave.

Orders
- A host is told to prepare its startup time plus five minutes before it's needed. One that's stopped or fails while it's starting is only started again if the plan needs it.
- A host whose people have all finished their shifts, or are being logged off, is drained, unless the plan has more for it or rule 8 applies.
- A machine that's shutting down is never called back for a shift, even if it's stuck, since the stop may yet arrive.

Silent hosts and outages
- The people on a silent host can get a session elsewhere. The forecast leaves out what it goes on to cost after its known sessions should have ended.
- A retired host that has been reported off needn't report again, and isn't listed as silent. Until then it's listed if it's silent, closed or stuck.
- When reports resume after all hosts have been silent, plans count on every host for three minutes, so that an outage of the service starts no extra ones. For a shorter outage, they leave out of a host's silence the latest time that no host was heard, apart from its first minute.
- While plans count on a host because of an outage, people go back to their sessions on it, unless it was already silent at the last report before the outage. That includes one that didn't report between two outages. A session on a host that has since reported comes first. New sessions still need a report within three minutes.

Closed, failing and stuck hosts
- Their three, 30 and ten minutes go by each report's `at`. So a slow delivery doesn't close a host, and a gap in the reports doesn't end the count.
- `suitable_places` leaves out closed and stuck hosts, but not failing ones.
- A host's refusals only close it if each of them before the latest was answered `accept`. It then stays closed whatever it's told.
- Someone who has a session on a closed host counts as placed. Someone who only has a place held there doesn't, though the hold keeps the host on.
- A start has failed if the host was told `prepare`, and its machine ran and is off again without having reported that it's ready and accepts logins. That includes a closed host that's stopped, a run that's only known from the provider's times, and one that's only known to be over because a new rental has begun. Each counts once, as of the report that shows it.
- The plan counts on no start of a failing host before its 30 minutes are up, and until then it isn't a host that could serve anyone. If it's started by hand, it gets its orders as any host does.
- A stuck host's ten minutes run from the first report in a row that had it on and was answered `stop`. It's stuck until it reports off or gets another order, and is left out of the forecast's cost.

Sessions
- Someone needs the software of the shift that they're on, or else of one that starts within 15 minutes. Until it starts they only get a place that was planned for that shift, and isn't kept for anyone who is due sooner.
- Someone who has a session goes back to it, even on a draining or closed host, or after their shift.
- A held place is only given up on a report: that the session has begun, that five minutes have passed without it, or that the machine is off.
- Every session takes a place, whoever's it is. A manager may lower a host's places below its sessions. They all stay, and it takes nobody new until it has a free place.

Logging off
- A request ignores the case of any letter, so `josé` covers `JOSÉ`. Accents and a domain still count.
- Its five minutes go by the service's clock. It may be made on a host that's silent or retired. A report that's refused doesn't end it, and nor does sending its person to another host.
- A drained host isn't opened for someone whose planned place is still being logged off. They get a free place on any host that's accepting, and otherwise `no_room` until the agent reports the log-off, or the request runs out and the plan turns to another host.
- Someone is only sent back once the end of their request has been saved. So while the disk takes no writes at all, the gateway gets a 5xx for them until the request runs out.

Costs
- A rental keeps the price that its host had when it was first reported. One that's presumed during a silence has the host's current price until the agent is heard.
- A machine is charged for until it's reported off, even while it's silent or retired. If the report then gives an earlier stop, the cost report goes down to match, but to no more than ten minutes before the machine was last seen on. A stop that the provider has given is never moved earlier.
- A stop that's reported without a time, or with an earlier rental's times, is guessed to be at that report until the provider gives the time. Once reports in a row that the machine is off have spanned more than ten minutes, by their `at`, that stop is real, just as if the provider had given it.
- A start that moves by up to ten minutes is the same rental, and keeps its first start, if it moves to a time when the machine was reported on, or if the report before had that rental `starting`. That start hasn't failed.
- A machine that's on again under its last start isn't charged for until the provider gives the new one. If none has come after ten minutes, a new rental is presumed from when it was first reported on. But if the stop was never given or taken as real, the last rental is taken to have gone on throughout.
- That wait also ends while the agent is silent. The cost report is then what it would be had the agent just repeated its last report, and the forecast leaves those hours out. If the agent comes back with the provider's times, the bill goes by those, even if a much later start drops the presumed rental from it.
- A start that the service has never heard of is taken for such a last start if the machine was reported off more than ten minutes after it. It's billed as a rental of one hour, unless the provider gives its stop, or no new start comes and it had been reported off for ten minutes at most.
- A provider's time is only refused as being in the future if it's so by both the agent's clock and the service's.
- Hosts and teams are never deleted. A host that's no longer used is retired, and stays in the cost report.
