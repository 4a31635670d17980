# Notes

## Rules that must always hold
1. A host is never told to stop while it has an open session, or while someone is on their way to it.
2. A new session goes only to a ready host that has the team's software and a free place.
3. Every started billing hour is counted exactly once in the cost report.
4. Nobody on a shift is turned away while a host that suits them has a free place.
5. A host that nobody needs stays on for the hour that's been paid for, and stops before the next.
6. Only a manager changes the schedule or sees the costs, and a host reports only for itself.
7. Nobody goes on waiting for a closed host while a suitable host that could serve them is left off.
8. A shift whose people lack a place because a host is closed is listed as short.
9. A failing host is never told to start within 30 minutes of its latest failure.
10. Nobody is refused while they have a session on a host that isn't silent.
11. A host that's failing or stuck, and isn't silent, is named to the managers.
12. Saving or deleting a pattern never undoes what a manager did to one shift, or alters a shift that has started.
13. Nobody is on two shifts at once, however those were entered.
14. An agent is only told to log someone off while a manager's request for that login on that host stands.
15. A closed host in service is never told to drain while it has a session that isn't being logged off.
16. Nobody is given a place that an overlapping shift depends on, if they could have one as soon that no such shift needs.

## Other rules
Agents and the gateway
- The service calls nobody. Each host has an agent, which runs outside the rented machine, reports at least once a minute even while the machine is off, and gets its order in the reply.
- The gateway asks for each new session, and knows only a person's login. So a shift lists its people, and someone who is on no shift gets no new session.

Patterns
- A shift belongs to the local day on which its pattern started it, even after a manager has moved it. Any `PUT` of it that succeeds counts as a change by hand, even if it changes nothing.
- A shift that hasn't started is removed if the pattern's new times for its day would already have ended. A day that's dropped and taken up again gets a new id.
- A save is judged by the schedule that it would leave, so a day that's over or left alone can't be at fault. `unknown_team` comes first, even for a pattern that makes no shift. Otherwise the earliest local day at fault decides the refusal, whatever is wrong with later ones.
- A pattern that would make a shift after 2099 is a 400, as that shift would be.
- A pattern that's deleted and saved again under the same name is a new one. Its holidays have to be entered again, and a shift that outlived the old pattern is a single one, which may make the save `double_booked`.

Absences
- Being away goes only by when a shift starts. So an absence that begins during a shift doesn't take anyone off it.
- A shift that all of its people are away from is still listed, and still counts toward the 100 a day. For plans and the gateway, it's as if it had been deleted.
- Someone who is away keeps a session or a held place that they already have, as when a manager takes them off a shift.
- An absence may be for any name, even one that's on no shift.

Planning
- A host is told to prepare its startup time plus five minutes before it's needed.
- People are booked where they wait least, then where they add least cost, then beside those who finish closest to them. So a slow logout at a change of shift can cost more than was forecast.
- A shift leaves room on the hosts that an overlapping team depends on, if it has somewhere else to go. They depend on a place if, at some moment in that shift, fewer people could be at work without it, or could have begun on time. When there's no room for both, the one that starts first is booked first.
- People are planned to wait up to 15 minutes so as not to leave another team without a place, but never just to save it a wait for a start.
- The gateway also leaves room, among the hosts that are open. It allows two minutes for any other to open once it's ready. Someone on a shift still gets a free place that another team depends on, if it's the only kind.
- Someone who stays past their shift is expected to stay as long again, up to an hour. Any other session that no shift explains is expected to last another hour. A session that's being logged off counts as over.
- A place is kept for someone who hasn't come, until their shift ends or a manager takes them off it or marks them away.
- Someone who is expected to still be logged in when their next shift starts keeps their place for it, if that host has its software. Someone who isn't logged in yet is booked afresh for each shift, so a shortage that they'll cause by staying on is only listed once they're placed.
- A start that's overdue is expected to take as long again, so another host is prepared once that would be quicker. For the shifts that a host has kept waiting, that counts all its tries since it last took logins or was left alone for an hour. Such a host is still tried again if the only other choice is to wait for someone to leave.
- No host is given up on until a manager retires it. Each later shift tries it again, even if it's failing, and may lose a quarter of an hour or so and a paid hour. One that stays off or never finishes starting is in no list, and one that takes logins for a moment before it fails isn't passed over at all.
- A host that's stopped or fails while it's starting is only started again if the plan needs it.
- A host whose people have all finished their shifts is drained, unless the plan has more for it or it's closed.
- A host that hasn't reported for three minutes is silent. The plan does without it, its people can get a session elsewhere, and forecasts list it in `silent_hosts`.
- When reports resume after all hosts have been silent, plans count on every host for three minutes, so that an outage of the service starts no extra ones. For a shorter outage, they leave out of a host's silence the latest time that no host was heard, apart from its first minute.

Closed hosts
- A host is closed once it has reported for more than three minutes that it's ready and not accepting logins, and each of those reports before the latest was answered `accept`. That goes by each report's `at`, so a slow delivery doesn't close a host, and a gap in the reports doesn't end the wait.
- It stays closed, whatever it's told next, until it reports that it accepts logins, is starting, or is off.
- The plan books nobody new on it, and `suitable_places` leaves it out. People who have a session there are still sent back to it, and count as placed unless it's being logged off.
- Someone who only has a place held there doesn't count as placed. The hold still keeps the host on until it's given up.
- While it has a session that isn't being logged off, it's told `accept` so that it can open again, unless it's retired. Otherwise it gets its orders as any host does on which nobody new is booked, so an empty one keeps its paid hour and then stops.
- The forecast and the shortages list it in `closed_hosts`, even if it's retired. A silent host is listed only in `silent_hosts`.

Failing hosts
- A start has failed if the host was told `prepare`, and its machine ran and is off again without having reported that it's ready and accepts logins. That includes a closed host that's stopped, a run that's only known from the provider's times, and one that's only known to be over because a new rental has begun. Each counts once.
- After three in a row, the host is failing, until it reports that it accepts logins or a manager saves its settings, even unchanged. Its count then begins again.
- While it's off, it isn't told `prepare` until 30 minutes after the report of its latest failure, going by each report's `at`. If it's started by hand, it gets its orders as any host does.
- The plan counts on no earlier start, and until then it isn't a host that could serve anyone. Its places stay in `suitable_places`.

Stuck hosts
- A host is stuck once a report that has it on is answered `stop` more than ten minutes after the first such report in a row, going by each report's `at`. That ends when it reports off, or gets another order.
- It's still taken to be shutting down, since the stop may yet arrive. So it's billed, is never called back for a shift, and is left out of the forecast's cost.
- The plan books nobody on it, and `suitable_places` leaves it out. It's listed in `stuck_hosts` even if it's retired.

Sessions
- Someone may ask for a session 15 minutes before their shift, but until it starts they only get a place that was planned for that shift, and isn't kept for anyone who is due sooner.
- Someone who has a session goes back to it, even on a draining host or after their shift. If that host lacks their current team's software, they count as lacking a place, and get a new one if they ask when one is free. Until then they still go back.
- While plans count on a host because of an outage, its sessions are treated as those of a host that isn't silent, unless it was already silent at the last report before the outage. A session on a host that has since reported comes first. New sessions still need a report within three minutes.
- An outage only counts from the first report after it. Until then, someone whose host is silent gets `no_room`, or after an outage of two to three minutes may get a second session on a host that isn't silent yet. A host that doesn't report between two outages counts as silent before the second.
- A held place is only given up on a report: that the session has begun, that five minutes have passed without it, or that the machine is off.
- Logins are matched to the names on shifts whatever their case. Every session takes a place, whoever's it is.
- A session that doesn't come through the gateway is only known from the next report, so until then its place may be given to someone else.

Logging off
- A request ignores the case of any letter, so `josé` covers `JOSÉ`. Accents and a domain still count.
- Its five minutes go by the service's clock. A report that's refused doesn't end it, and it may be made on a host that's silent or retired.
- Only plans count the session as over. Until a report no longer lists it, it takes a place that the gateway gives to nobody else, and its host is drained rather than stopped.
- A drained host isn't opened for someone whose planned place is still being logged off. They get a free place on any host that's accepting, and otherwise `no_room` until the agent reports the log-off, or the request runs out and the plan turns to another host. Rule 4 is about hosts that are accepting.
- Someone who is logged off during their shift is planned for again, as if they hadn't come yet.
- A request stands if the gateway sends its person to another host.
- Someone is only sent back once the end of their request has been saved. So while the disk takes no writes at all, the gateway gets a 5xx for them until the request runs out.

Costs
- A billing hour begins when the machine is started, and every 60 minutes after that until it's stopped.
- A provider's times may be ten minutes late. Within that, the bill goes by them and not by what the agent saw. A provider that's later still, a machine that's stopped and started again before either time is told, or a host whose very first report has an old start can be billed wrongly, in the ways below.
- Nobody amends a bill.
- A rental keeps the price that its host had when it was first reported. One that's presumed during a silence has the host's current price until the agent is heard.
- A machine is charged for until it's reported off, even while it's silent. If the report then gives an earlier stop, the cost report goes down to match, but to no more than ten minutes before the machine was last seen on. A stop that the provider has given is never moved earlier.
- If a stop is never reported, the rental is taken to have lasted until the next start. If it's reported without a time, or with an earlier rental's times, it's taken to be at that report until the provider gives the time. Once reports in a row that the machine is off have spanned more than ten minutes, by their `at`, that stop is real, just as if the provider had given it.
- So a provider that's over ten minutes late can't lower a bill. If a billing hour began between the true stop and the first report that the machine was off, that hour stays on it.
- A start that moves by up to ten minutes, to a time when the machine was reported on, is the same rental and keeps its first start.
- So is one that's up to ten minutes after a running rental's first start, if the report before said `starting`. That start hasn't failed.
- A machine that's on again under its last start isn't charged for until the provider gives the new one. If none has come after ten minutes, a new rental is taken to have begun when it was first reported on. But if the stop was never given or taken as real, the last rental is taken to have gone on throughout.
- That wait also ends while the agent is silent. The cost report is then what it would be had the agent just repeated its last report, and the forecast leaves those hours out. If the agent comes back with the provider's times, the bill goes by those, even if a much later start drops the presumed rental from it. If it reports the machine off without them, the presumed start is kept, and the stop is guessed as usual.
- A start that the service has never heard of is taken for such a last start if the machine was reported off more than ten minutes after it. It's billed as a rental of one hour, unless the provider gives its stop, or no new start comes and it had been reported off for ten minutes at most.
- A provider's time is only refused as being in the future if it's so by both the agent's clock and the service's.
- A forecast leaves out whatever a silent host goes on to cost after its known sessions should have ended.
- Hosts and teams are never deleted. A host that's no longer used is retired, and stays in the cost report.
- The limit on shifts a day counts those that start in one day in UTC.
