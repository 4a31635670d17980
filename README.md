# Seasonal Desktop Host Planner

An HTTP service, written in Stet, that starts and drains rented remote desktop hosts around a tax office's shifts. It groups people who finish at similar times, uses each hour that's been paid for, and leaves open sessions alone.

It has three kinds of caller, each with a bearer token:
- **Managers** enter teams, shifts, weekly patterns, absences and hosts, read costs, forecasts and shortages, and have forgotten sessions logged off.
- **Each host's agent** reports on its machine, and gets an order in the reply. It runs outside the machine, since it's what starts it.
- **The gateway** asks which host to send each person to.

## Running it

    stet build
    MANAGER_TOKENS=mia:a-long-random-manager-token GATEWAY_TOKENS=gate:a-long-random-gateway-token tmp/main

Each setting is a list of `name:token` pairs, separated by commas. It listens on `HOST` and `PORT` (127.0.0.1:8080), and keeps its data in the folder `DATA` (data/).

This sets up a shift that's just starting, reports a ready host, and places someone on it. It then enters the next 100 days as a pattern, and a week's leave. It needs GNU `date`.

```sh
api() { token=$1 method=$2 path=$3; shift 3; curl -s -w '\n' -X $method "127.0.0.1:8080$path" -H "Authorization: Bearer $token" "$@"; }
at() { date -u -d "$1" +%FT%TZ; }
mia=a-long-random-manager-token

api $mia PUT /teams/returns --json '{"software": ["lacerte-2026"]}'
api $mia POST /shifts --json '{"team": "returns", "people": ["ann", "bo", "cy"],
  "starts": "'$(at now)'", "ends": "'$(at '8 hours')'"}'
api $mia PUT /hosts/oak --json '{"places": 2, "hourly_price": 0.376, "startup_minutes": 10}'
oak=$(api $mia POST /hosts/oak/key | sed 's/.*"key":"\([^"]*\)".*/\1/')

api $oak POST /reports --json '{"at": "'$(at now)'", "phase": "ready", "started_at": "'$(at '15 minutes ago')'",
  "accepts_logins": true, "software": ["lacerte-2026"], "sessions": []}'     # {"order":"accept"}
api a-long-random-gateway-token POST /sessions --json '{"person": "ann"}'    # {"host":"oak",…}

api $mia GET "/costs?from=$(at yesterday)&to=$(at now)"   # 1 hour
api $mia GET /forecast                                    # 8 more
api $mia GET /shortages                                   # short by 1

day() { date -u -d "$1" +%F; }
api $mia PUT /patterns/days --json '{"team": "returns", "people": ["ann", "bo"],
  "weekdays": ["mon", "tue", "wed", "thu", "fri"], "starts": "09:00", "ends": "17:00", "zone": "America/Chicago",
  "first_day": "'$(day '2 days')'", "last_day": "'$(day '101 days')'"}'      # {…,"kept_days":[]}
api $mia POST /absences --json '{"person": "bo", "starts": "'$(at '7 days')'", "ends": "'$(at '14 days')'"}'
api $mia GET "/shifts?from=$(at '7 days')&limit=1"        # {…,"away":["bo"],"pattern":"days"}
```

## The API
Times are RFC 3339, and a period includes its start but not its end. Names are 1 to 64 of a-z, 0-9, `.`, `_`, `@` and `-`. Prices have up to four decimal places. A refusal is `{"error": CODE, "message": …}`.

| Managers | |
|-|-|
| `PUT /teams/NAME`, `GET /teams` | `software`, with any version in its name |
| `POST /shifts`, `PUT /shifts/ID`, `DELETE /shifts/ID` | `team`, `starts`, `ends` and `people`. It's refused with `bad_length`, `unknown_team`, `double_booked` or `too_many_shifts` |
| `GET /shifts?from=&limit=&cursor=` | Shifts by their start. Pass a page's `next` as the `cursor`. Each also has its `pattern`, or null, and those of its people who are `away` |
| `PUT /patterns/NAME` | `team`, `people`, `weekdays` (`mon` to `sun`), `starts` and `ends` (`00:00` to `23:59`), `zone` (an IANA name), and `first_day` and `last_day`, which are both included and cover 1 to 180 days |
| `GET /patterns`, `DELETE /patterns/NAME` | Patterns by name. Deleting one removes its shifts, but those that have started or were changed by hand stay as single ones |
| `POST /absences`, `DELETE /absences/ID` | `person`, `starts` and `ends`. It's `bad_length` unless that's over zero and at most 180 days. Absences may overlap |
| `GET /absences?from=&limit=&cursor=` | The absences that end after `from`, by their start |
| `PUT /hosts/NAME` | `places`, `hourly_price`, `startup_minutes` and `retired`. A retired host gets nobody new, and stops once it's empty |
| `POST /hosts/NAME/key` | A `key` for the host's agent. It's shown once, and replaces the last |
| `POST /hosts/NAME/log_off` | `login`, whatever its case. It's a 204 if the host's latest report lists it, and otherwise a 409 `no_session` |
| `GET /hosts` | Each host's settings, order, held places, `log_off` list and latest report |
| `GET /costs?from=&to=` | The billing hours that started in that period, and their cost, by host and in all |
| `GET /forecast?to=` | The same for the hours still to start. `to` is two weeks ahead by default, and 120 days at most |
| `GET /shortages?to=` | Shifts likely to lack room. `short_by` people have no place at the start, `all_placed_at` is when they all will or null, and `suitable_places` counts the places that have the team's software |

**A shift leaves room** on the hosts that an overlapping team depends on, if it has somewhere else to go. A spare that can't be ready in time for that team doesn't count as room for it. But the plan doesn't find room in every schedule that has it. It books one shift at a time, doesn't look past the shifts that overlap that one, and can miss a place that's only needed because people can't change hosts during a shift. So a shift may be listed as short, and go short, although some other arrangement would have fitted everyone in.

**A pattern** makes one shift on each of its weekdays, unless that shift would already have ended. Its times are local, and if `ends` isn't later it's on the next day. A time that the clocks repeat means the first, and one that they skip moves forward by the jump. The zones' rules are built into the program, so if a country changes its rules, build it with newer ones and save its patterns again.

Saving a pattern again adds, changes and removes its shifts to match, and a day that stays keeps its id. It leaves a day alone if its shift has started, or a manager has changed or deleted it by its id, which is how to enter a holiday or a late night. The reply's `kept_days` lists those days whose shift hasn't ended. A save is all or nothing. It's refused as a single shift is, with the earliest day at fault in the message, or with `too_many_patterns`.

**Someone is away** from each shift of theirs that starts during one of their absences. Plans, forecasts, shortages and the gateway do without them, but they stay in its `people` and still count for `double_booked`.

**A request to log someone off** covers all of that login's sessions on that host, and none elsewhere. While it stands, the host's agent is told to log them off, `GET /hosts` shows the same `log_off` list, and plans, forecasts and shortages count those sessions as over. The host still isn't stopped, nor the place given to anyone else, until a report shows that they've gone. A request outlasts a restart. It ends when a report doesn't list the login, when the gateway sends that person back to that host, or five minutes after a manager last asked. Renewing a request keeps the plan counting on that place. So if a log-off never finishes, stop renewing it: until it runs out, someone may get `no_room` with no shortage listed and no spare started.

The forecast and the shortages both name, in order, the hosts that something is wrong with. `silent_hosts` have stopped reporting, and are in no other list. `closed_hosts` are up, but went on refusing logins for more than three minutes while they were told to accept. Such a host is used again once it reports that it accepts logins, is starting or is off. Unless it's retired, it goes on being told to accept while it has a session that isn't being logged off. `failing_hosts` have had three starts in a row that ended before they took logins. Each is only tried again 30 minutes after its latest failure, until it takes logins or a manager saves its settings, even unchanged. `stuck_hosts` are still on, and being billed, after more than ten minutes of being told to stop. The plan books nobody on a silent, closed or stuck host.

**The gateway** sends `POST /sessions` with a `person`. A 201 names the `host` on which a place is held for five minutes, and a 200 names the one where they already have a session. If that host lacks some of their team's software, they get a 201 instead if they ask when a suitable place is free. A 409 is `no_shift`, or `no_room`, which is worth trying again in a minute.

**An agent** sends `POST /reports` at least once a minute, one at a time, and at once when anything changes. If it gets no order, it carries on as it was and sends a fresh report.

| Field | |
|-|-|
| `at` | When it looked. It has to be later than the last report's, and within two minutes of the service's clock |
| `phase` | `off`, `starting` or `ready` |
| `started_at`, `stopped_at` | The provider's times. A machine that's on has only `started_at`. One that's off should have both, for its last rental. They may be up to ten minutes late: until then, repeat the last start for a machine that's on (or, if it has none, give the time that it was asked to start), and give neither time for one that's off |
| `progress` | While it's starting, 0 to 100. This is optional |
| `accepts_logins` | Whether a new session could begin. Close logins before listing the sessions |
| `software` | What's installed on its disk, even while it's off. That's at most 100 names, spelled as the teams spell them, so leave out what no team needs |
| `sessions` | The login of each open session, including disconnected ones. There may be 500, of up to 100 bytes each |

| `order` | The agent should |
|-|-|
| `prepare` | Start the machine, or go on starting it |
| `accept` | Allow logins |
| `drain` | Refuse new logins, and let open sessions carry on and reconnect |
| `stop` | Stop the machine, or leave it off |

A reply may also have `log_off`, as in `{"order":"drain","log_off":["Ann"]}`. Whatever the order, the agent should then log off every session of those logins, including disconnected ones, and go on listing each until it has gone. They're spelled and ordered as in its report, with each spelling once. It should act at once, and never keep a list for later, since the person may come back. The field is repeated while the request stands, and left out if there's none.

Nobody can amend a bill, and it has two known limits even with a prompt provider. A restart that no report saw, in a rental's first ten minutes, is billed an hour short, since reports can't tell it from a correction of the start. And if an agent goes silent before it has given a rental's start, and the machine is restarted before it's back, that rental drops off the bill. NOTES.md says what happens if the provider's times are later than ten minutes.

There may be 100 teams, 200 patterns, 200 hosts in service with up to 100 places each, and 100 shifts a day of up to 200 people and 24 hours each. At that size a report took 15 to 25 ms, even with 5,000 absences, and saving a 180-day pattern took about 0.5 s, which reports wait for. A 120-day forecast took 1 to 5 s, and with the longest names the server then needed 700 MB. The worst schedule that we could devise took about 15 s to forecast, and up to 0.3 s for a report. With 500 sessions on every host a report took about 80 ms, or 100 ms when 76,000 of them were being logged off.

## What's proved, and what's tested
The numbers are those of the rules in NOTES.md. The proofs take the agents' reports and the store's library on trust, and some assume that the service's clock is between 2020 and 2099. Reading a request, signing in and writing the reply are only tested. So is matching a login to a person, which ignores only the case of A to Z: `Bo` is bo, but `TAX\bo` is someone else. In the rules on sessions and plans, a shift's people are those who aren't away from it.

**Stopping (1)**
- A host's order is never `stop` while its latest report has a session, or while a place is held on it. A machine that's on also has to have reported that it refuses logins. This covers closed hosts too. A place is held for five minutes, unless the session begins or the machine goes off.

**Sessions (2, 4, 10 and 16)**
- A new place is only held on a host that's ready, accepting, not retired, heard from within three minutes, has a place free, and has the software of the person's own team. That's the team of the shift that they're on, or else of one that starts within 15 minutes.
- Someone whose shift is under way is only refused if there's no such host. A free place on a drained host doesn't count.
- Anyone who is sent back to a host has a session there.
- Nobody is refused while they have a session on a host that isn't silent. Once reports resume after an outage, that briefly includes the hosts that only the outage silenced.
- If that host has their team's software, they get no second session. If it doesn't, and their shift is under way, they're only sent back when no suitable place is free.
- No route can hold a place on a host that can't take it, or for someone who isn't due with that team.
- Only tested: which of several hosts or sessions is chosen, that nobody is booked or given a place that another shift depends on when they could have another, that someone early gets a place and doesn't take one that's kept for others, and when an outage is taken to begin and end.

**Costs (3)**
- A report is taken if its times are possible, its clock is within two minutes and it's newer than the last.
- A rental, which is one run of a machine, goes from the reported `started_at` to the reported `stopped_at`, whatever the agent's clock says. NOTES.md has the exceptions, for times that are late or missing.
- The same start, reported again, isn't a new rental. Nor is one that's up to ten minutes after a running rental's first start, if the report before said `starting`. Any other start that's later than a running machine's last report is a new rental.
- A machine that's reported on is being charged for, unless it has come back on and its new start hasn't been given. That wait ends after ten minutes, even if the agent is silent. A new rental is then charged from when it was first reported on, unless the last may have gone on throughout. It's only stored at the next report, whose times may replace it.
- A stop is real once the provider gives it, or the machine has been reported off for more than ten minutes. That rental then never runs again, unless the machine was reported back on by the time of its stop.
- The report that a machine has come on never charges it from more than ten minutes before it was last reported off. A later report may, if no newer start comes within ten minutes and the stop wasn't real.
- No route loses a stored rental, keeps one twice, or starts one before the last has ended. None takes back more than a guessed stop and the last ten minutes that a machine was seen on.
- The cost report has each rental once, including one whose start is overdue, under its own host and at its own price. Its started hours are counted exactly, each in the period that it starts in.
- Only tested: the time that's guessed for a stop, the end of a rental that no report saw, the price of a rental whose start is overdue and that the forecast leaves its hours out, and that a whole run of late or lost reports ends in the provider's bill.

**Paid hours (5)**
- A host in service that has no session is kept on for the first 55 minutes of each billing hour, whatever the plan says. One that's already shutting down isn't called back.
- In the last five minutes, the plan only keeps an empty host if it has booked people there for a shift that's near. That means under way, or starting within the host's startup time and ten minutes.
- If no shift that it has the software for is near, it's told to drain, and then to stop once it reports that it refuses logins. One whose sessions are all being logged off is drained too.
- A host that's off, and hasn't been told to prepare, is likewise only started for a shift that's near.
- Only tested: that people who have a place aren't booked another, for this shift or their next, that an outage of the service starts no spare, when a host that has other sessions is drained, and the paid hour of a machine that's started by hand or whose start the provider has yet to give.

**Closed hosts and shortages (7, 8 and 15)**
- A host is closed just when its reports have refused logins for more than three minutes while it was told to accept, and have refused them ever since.
- A closed host that isn't retired is told to accept while it has a session that isn't being logged off.
- The plan books nobody on a closed, stuck or retired host, or on one without the team's software. It only books a silent host for three minutes after a gap in all reports.
- It never books one place for two people at once. When a place that's in use will be free is a guess, and one whose session is being logged off is taken to be free now.
- If the plan has no place for some of a shift's people, even a late one, it leaves no suitable host off that could be ready before the shift ends. It may start that host for another shift. This leaves out hosts that are retired, silent, or failing and waiting for their next try.
- A shift is listed as short unless each of its people has a place now, or is booked one on time. Having a place means a session that isn't being logged off, or a hold on a host that isn't closed.
- Only tested: that a shift is still listed when someone's place lacks its software or won't last until it starts, that the plan picks the shortest wait, that hosts which keep failing to start give way to a sound one, that a host it picks is told to prepare in time, and the lists of closed and silent hosts.

**Failing and stuck hosts (9 and 11)**
- Once three failures in a row have been counted, a host that's off is never told `prepare` within 30 minutes of the latest, by its reports' own times. Saving its settings begins the count again.
- A host that has been found to be failing or stuck, and isn't silent, is in that list.
- Only tested: counting the failures, that a corrected start isn't one, finding that a host is stuck, that no other host is in those lists, and that the plan counts on no earlier start.

**Patterns and absences (12 and 13)**
- No route can put someone on two shifts at once, even if they're away from one.
- Saving a pattern never alters or removes a shift that has started, that's marked as changed by hand, or that isn't its own. It adds no shift on the day of one of its own that has started or is so marked, even if that one was deleted.
- Deleting a pattern removes just its shifts that haven't started and aren't so marked, and alters no other.
- The shifts that plans and the gateway read leave someone out just when the shift starts during one of their absences.
- Only tested: that changing or deleting a shift marks it, which shifts a pattern makes and at what times, that ids are kept, `kept_days`, a refusal's code and day, a shift's `away` list, and that the plan books no place for someone who is away.

**Logging off (14)**
- A host's `log_off` list has a login just when its latest report lists it, and a request for it on that host is under five minutes old and hasn't been ended.
- A request is taken just when that report lists the login, and it changes nothing for any other login.
- A report never adds or renews a request. If the report is taken and doesn't list the login, it ends the request.
- Someone whom the gateway sends back to a host then has no request standing there.
- Only tested: the list's order and that each spelling is in it once, which spellings are the same login, that the gateway ends no other request, that a request outlasts a restart, and that the plan is what it would be had the session gone.

**Checked at run time (6, 12 and 14)**
- On every change, it's checked that only a manager edits teams, shifts, patterns, absences, hosts' settings and keys, that a host reports only for itself, and that every shift has a team.
- It's also checked that a pattern's shift that has started is only changed along with a mark that it was by hand, and that such a mark lasts as long as its pattern.
- A request to log off is only made or renewed by a manager, and only with the time of that change.

The rest is only tested: who may call each route and so who sees the costs, how the plan groups people, and the forecast. The plan is greedy, so it isn't always the cheapest possible. The tests include whole simulated days with lost reports, wrong clocks, providers that lag and machines that are slow, fail to start or won't take logins, and drawn runs of failed starts, ignored stops, outages and log-offs, and of patterns and exceptions over a change of the clocks. Drawn offices with mixed software are checked against every way of seating their people. They also have requests that race, crashes and disk faults, and the built server at its limits (test/largest.py, and slow/whole_season.sh for all 120 days, the longest patterns and 500 sessions on every host).
