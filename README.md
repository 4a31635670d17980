# Seasonal Desktop Host Planner

A tax office that triples its staff each spring rents machines by the hour for their remote desktops. This HTTP service, written in Stet, decides when each of those machines, called hosts, should start and stop, and which one each person should use. It groups people who finish at similar times, uses each hour that has been paid for, and leaves open sessions alone. It also tells managers what the hosts have cost, what they will cost, and which shifts are likely to lack room.

The service calls nobody. It has three kinds of caller, each with a bearer token:
- **Managers** enter the teams, their shifts and the hosts. A team needs certain software, and a host has a number of places, each of which holds one session.
- **Each host's agent** reports on its machine, and gets an order in the reply. It runs outside the machine, since it's what asks the rental provider to start it.
- **The remote desktop gateway** asks which host to send each person to.

You supply the agents and the gateway.

## Running it
This example needs `curl` and GNU `date`. Run it from the top of the project. It starts the service on empty data, and plays all three callers for a shift that's just beginning.

```sh
stet build
mia=a-long-random-manager-token gate=a-long-random-gateway-token
DATA=$(mktemp -d) MANAGER_TOKENS=mia:$mia GATEWAY_TOKENS=gate:$gate tmp/main >tmp/example.log 2>&1 &
server=$!
curl -s -o /dev/null --retry 5 --retry-connrefused 127.0.0.1:8080/healthz

api() { token=$1 method=$2 route=$3; shift 3; curl -s -w '\n' -X $method "127.0.0.1:8080$route" -H "Authorization: Bearer $token" "$@"; }
at() { date -u -d "$1" +%FT%TZ; }

# A manager enters a team, a shift of three people and a host with two places.
api $mia PUT /teams/returns --json '{"software": ["lacerte-2026"]}'
api $mia POST /shifts --json '{"team": "returns", "people": ["ann", "bo", "cy"],
  "starts": "'$(at now)'", "ends": "'$(at '8 hours')'"}'
api $mia PUT /hosts/oak --json '{"places": 2, "hourly_price": 0.376, "startup_minutes": 10}'
oak=$(api $mia POST /hosts/oak/key | sed 's/.*"key":"\([^"]*\)".*/\1/')

# The host's agent reports that it's ready, and the gateway asks where ann should go.
api $oak POST /reports --json '{"at": "'$(at now)'", "phase": "ready", "started_at": "'$(at '15 minutes ago')'",
  "accepts_logins": true, "software": ["lacerte-2026"], "sessions": []}'   # {"order":"accept"}
api $gate POST /sessions --json '{"person": "ann"}'                        # {"host":"oak",…}

# The manager reads the costs, the forecast and the shortages.
api $mia GET "/costs?from=$(at yesterday)&to=$(at now)"   # 1 hour so far
api $mia GET /forecast                                    # 8 more to come
api $mia GET /shortages                                   # The shift is short by 1.

# The next 100 days go in as a weekly pattern, with a week's leave for bo.
day() { date -u -d "$1" +%F; }
api $mia PUT /patterns/days --json '{"team": "returns", "people": ["ann", "bo"],
  "weekdays": ["mon", "tue", "wed", "thu", "fri"], "starts": "09:00", "ends": "17:00", "zone": "America/Chicago",
  "first_day": "'$(day '2 days')'", "last_day": "'$(day '101 days')'"}'    # {…,"kept_days":[]}
api $mia POST /absences --json '{"person": "bo", "starts": "'$(at '7 days')'", "ends": "'$(at '14 days')'"}'
api $mia GET "/shifts?from=$(at '7 days')&limit=1"        # {…,"away":["bo"],"pattern":"days"}

kill $server
```

`MANAGER_TOKENS` and `GATEWAY_TOKENS` are each a list of `name:token` pairs, separated by commas. The service listens on `HOST` and `PORT` (127.0.0.1:8080 by default), and keeps its data in the folder `DATA` (data/ by default).

## The API
Times are RFC 3339, and a period includes its start but not its end. A refusal is `{"error": CODE, "message": …}`.

### Managers

| Route | What it takes or gives |
|-|-|
| `PUT /teams/NAME`, `GET /teams` | `software`, with any version in its name |
| `POST /shifts`, `PUT /shifts/ID`, `DELETE /shifts/ID` | `team`, `starts`, `ends` and `people`. It's refused with `bad_length`, `unknown_team`, `double_booked` or `too_many_shifts` |
| `GET /shifts?from=&limit=&cursor=` | Shifts by their start. Pass a page's `next` as the `cursor`. Each also has its `pattern`, or null, and those of its people who are `away` |
| `PUT /patterns/NAME` | `team`, `people`, `weekdays` (`mon` to `sun`), `starts` and `ends` (`00:00` to `23:59`), `zone` (an IANA name), and `first_day` and `last_day`, which are both included |
| `GET /patterns`, `DELETE /patterns/NAME` | Patterns by name. Deleting one removes its shifts, but those that have started or were changed by hand stay as single ones |
| `POST /absences`, `DELETE /absences/ID` | `person`, `starts` and `ends`. It's `bad_length` if that's no time at all, or too long. Absences may overlap |
| `GET /absences?from=&limit=&cursor=` | The absences that end after `from`, by their start |
| `PUT /hosts/NAME` | `places`, `hourly_price`, `startup_minutes` and `retired`. A retired host gets nobody new, and stops once it's empty |
| `POST /hosts/NAME/key` | A `key` for the host's agent. It's shown once, and replaces the last |
| `POST /hosts/NAME/log_off` | `login`, whatever its case. It's a 204 if the host's latest report lists it, and otherwise a 409 `no_session` |
| `GET /hosts` | Each host's settings, order, held places, `log_off` list and latest report |
| `GET /costs?from=&to=` | The billing hours that started in that period, and their cost, by host and in all |
| `GET /forecast?to=` | The same for the hours still to start. `to` is two weeks ahead by default |
| `GET /shortages?to=` | Shifts likely to lack room. `short_by` people have no place at the start, `all_placed_at` is when they all will or null, and `suitable_places` counts the places that have the team's software |

**A pattern** makes one shift on each of its weekdays, unless that shift would already have ended. Its times are local, and if `ends` isn't later it's on the next day. A time that the clocks repeat means the first, and one that they skip moves forward by the jump.

Saving a pattern again adds, changes and removes its shifts to match, and a day that stays keeps its id. It leaves a day alone if its shift has started, or a manager has changed or deleted it by its id, which is how to enter a holiday or a late night. The reply's `kept_days` lists those days whose shift hasn't ended. A save is all or nothing. It's refused as a single shift is, with the earliest day at fault in the message, or with `too_many_patterns`.

**Someone is away** from each shift of theirs that starts during one of their absences. Plans, forecasts, shortages and the gateway do without them, but they stay in its `people` and still count for `double_booked`.

**A request to log someone off** covers all of that login's sessions on that host, and none elsewhere. While it stands, the host's agent is told to log them off, `GET /hosts` shows the same `log_off` list, and plans, forecasts and shortages count those sessions as over. The host still isn't stopped, nor the place given to anyone else, until a report shows that they've gone. A request outlasts a restart. It ends when a report doesn't list the login, when the gateway sends that person back to that host, or five minutes after a manager last asked.

**Hosts that something is wrong with** are named, in order, in both the forecast and the shortages. The plan, which is how the service means to seat each shift, books nobody on a silent, closed or stuck host.
- `silent_hosts` haven't reported for three minutes, and are in no other list.
- `closed_hosts` are up, but went on refusing logins for more than three minutes while they were told to accept. Such a host is used again once it reports that it accepts logins, is starting or is off. Unless it's retired, it goes on being told to accept while it has a session that isn't being logged off.
- `failing_hosts` have had three starts in a row that ended before they took logins. Each is only tried again 30 minutes after its latest failure, until it takes logins or a manager saves its settings, even unchanged. Its count then begins again.
- `stuck_hosts` are still on, and being billed, after more than ten minutes of being told to stop.

### The gateway
The gateway sends `POST /sessions` with a `person`. A 201 names the `host` on which a place is held for five minutes, and a 200 names the one where they already have a session. If that host lacks some of their team's software, they get a 201 instead if they ask when a suitable place is free. A 409 is `no_shift`, or `no_room`, which is worth trying again in a minute.

### Agents
An agent sends `POST /reports` at least once a minute, even while its machine is off, and at once when anything changes. It sends one at a time. If it gets no order, it carries on as it was and sends a fresh report.

| Field | |
|-|-|
| `at` | When it looked. It has to be later than the last report's, and within two minutes of the service's clock |
| `phase` | `off`, `starting` or `ready` |
| `started_at`, `stopped_at` | The provider's times. A machine that's on has only `started_at`. One that's off should have both, for its last rental. They may be up to ten minutes late: until then, repeat the last start for a machine that's on (or, if it has none, give the time that it was asked to start), and give neither time for one that's off |
| `progress` | While it's starting, 0 to 100. This is optional |
| `accepts_logins` | Whether a new session could begin. Close logins before listing the sessions |
| `software` | What's installed on its disk, even while it's off. Spell the names as the teams do, and leave out what no team needs |
| `sessions` | The login of each open session, including disconnected ones |

| `order` | The agent should |
|-|-|
| `prepare` | Start the machine, or go on starting it |
| `accept` | Allow logins |
| `drain` | Refuse new logins, and let open sessions carry on and reconnect |
| `stop` | Stop the machine, or leave it off |

A reply may also have `log_off`, as in `{"order":"drain","log_off":["Ann"]}`. Whatever the order, the agent should then log off every session of those logins, including disconnected ones, and go on listing each until it has gone. They're spelled and ordered as in its report, with each spelling once. It should act at once, and never keep a list for later, since the person may come back. The field is repeated while the request stands, and left out if there's none.

## Limits

### Sizes and speed
- There may be 100 teams, 200 patterns, and 200 hosts in service with up to 100 places each.
- Up to 100 shifts may start in one day in UTC, each with up to 200 people and lasting up to 24 hours.
- A pattern or an absence covers at most 180 days. The forecast and the shortages look at most 120 days ahead. Times have to be from 2020 to 2099.
- Names are 1 to 64 of a-z, 0-9, `.`, `_`, `@` and `-`. Prices have up to four decimal places.
- A team or a report may list 100 pieces of software. A report may list 500 sessions, with logins of up to 100 bytes.
- A body may have 65,536 bytes. 500 long logins exceed that if they're written in `\u` escapes, so send them as plain UTF-8.

At those sizes a report took 15 to 25 ms, even with 5,000 absences, and saving a 180-day pattern took about 0.5 s, which reports wait for. A 120-day forecast took 1 to 5 s, and with the longest names the server then needed 700 MB. The worst schedule that we could devise took about 15 s to forecast, and up to 0.3 s for a report. With 500 sessions on every host a report took about 80 ms, or 100 ms when 76,000 of them were being logged off.

### Bills
A billing hour begins when a machine is started, and every 60 minutes after that until it's stopped. One such run is a rental. The bill goes by the provider's times, which may come up to ten minutes late. If a machine's new start hasn't come by then, a rental is presumed. Nobody can amend a bill, and it can be wrong in these ways:
- A restart that no report saw, in a rental's first ten minutes, is billed an hour short. Reports can't tell it from a correction of the start.
- If an agent goes silent before it has given a rental's start, and the machine is restarted before it's back, that rental drops off the bill.
- A rental that was presumed during a silence, and then reported off with no times, keeps its presumed start. It can be billed an hour short.
- If a stop is never reported, the rental is taken to have lasted until the next start.
- A provider that's over ten minutes late with a stop can't lower the bill. So an hour that began between the true stop and the first report that the machine was off stays on it.
- A machine that's stopped and started again before either time is told can be billed wrongly, and so can a host whose very first report has an old start.

### Plans
- The plan books one shift at a time, so it isn't always the cheapest possible. A shift for each person can cost far more than one shift for all of them.
- The order in which people log in can undo the grouping. That, or a slow logout at a change of shift, can cost more than was forecast.
- The plan doesn't find room in every schedule that has it. It doesn't look past the shifts that overlap the one that it's booking, and can miss a place that's only needed because people can't change hosts during a shift. So a shift may be listed as short, and go short, although another arrangement would have fitted everyone in.
- Renewing a request to log off keeps the plan counting on that place. So if a log-off never finishes, stop renewing it. Until it runs out, someone may get `no_room` with no shortage listed and no other host started.
- The time zones' rules are built into the program. If a country changes its rules, build the program with newer ones and save its patterns again.

### Hosts and sessions
- A host that ignores `drain` is billed, and is in no list.
- A host that stays off or never finishes starting is in no list either. One that takes logins for a moment before it fails isn't even passed over for a sound one.
- No host is given up on until a manager retires it. Each later shift tries it again, even if it's failing, and may lose a quarter of an hour or so and a paid hour.
- Agents and the gateway have to give logins without a domain. Matching a login to a person ignores only the case of A to Z, so `Bo` is bo, but `TAX\bo` is someone else.
- After their shift, someone with two sessions goes back to the host whose name comes first.
- A session that doesn't come through the gateway is only known from the next report, so until then its place may be given to someone else.
- The service only knows of its own outage from the first report after it. Until then, someone whose host seems silent gets `no_room`, or after an outage of two to three minutes may get a second session on another host.

## What's proved, and what's only tested
`stet prove --thorough` checks the proofs, which hold for every input, and `stet test --thorough --scripts` runs the tests. The proofs take the agents' reports and the store's library on trust, and some assume that the clock is between 2020 and 2099.

### Proved
- **Open sessions are left alone.** A host is never told to stop while its latest report has a session, or while a place is held on it. A machine that's on must also have reported that it refuses logins.
- **New sessions go to suitable hosts.** A new place is only held for someone whose shift is under way or starts within 15 minutes, and who isn't away from it. The host is ready, accepting, not retired and not silent, and has a free place and their team's software.
- **People aren't turned away needlessly.** Someone whose shift is under way, and who isn't away, is only refused if there's no such host. Nobody is refused while they have a session on a host that isn't silent, or given a second one if that host has their software.
- **Each started hour is counted once.** A rental has the provider's times, unless they're late, missing or only correct a start that was already given. No request loses a stored rental, keeps one twice or makes two overlap. The cost report counts each started hour of each rental exactly once, at that rental's price and in the period that the hour starts in.
- **Paid hours are used.** An empty host in service is kept on for the first 55 minutes of each billing hour, once its start is known, unless it was already told to stop. In the last five it's drained, and then stopped once it refuses logins, unless a place is held on it or it has the software for a shift that's near. That means under way, or starting within the host's startup time and ten minutes.
- **Plans use only real places.** The plan never books one place for two people at once, or books a host that's closed, stuck, retired or without the software. When a place that's in use will come free is only a guess. A shift is listed as short unless each of its people already has a place or is booked one on time.
- **Faulty hosts are dealt with.** A host is closed just when it refused logins for more than three minutes while it was told to accept, and has refused them ever since. Unless it's retired, it's told to accept while it has a session that isn't being logged off. Once a host has been found to be failing, it isn't told to start again within 30 minutes of its latest failure. One that has been found to be failing or stuck is listed, unless it's silent.
- **The schedule stays sound.** Nobody is on two shifts at once. Saving or deleting a pattern never alters a shift that has started, or that's marked as changed by hand.
- **Log-offs need a request.** A host's `log_off` list has a login just when its latest report lists it, and a request for it there is under five minutes old and hasn't been ended. A report without that login ends the request, and so does sending the person back.

### Checked on every change
Before anything is saved, the service checks that only a manager has changed the schedule, set up a host or asked for a log-off, and that a host has reported only for itself. It also checks that every shift has a team, and that no pattern forgets a change by hand.

### Only tested
- Reading requests, signing in, who may call each route, matching logins to people and writing replies are only tested.
- In the plan, so are the grouping, the forecast, starting hosts in time, passing over slow ones, and leaving room for an overlapping shift. So is whether a place that someone already has will serve their next shift.
- At the gateway, so are the choice among several hosts or sessions, and what someone gets if they come early.
- On the bill, so are the time that's guessed for a missing stop, the price of a presumed rental, and that a whole run of late or lost reports ends in the provider's bill.
- Counting failed starts, finding that a host is stuck, listing the silent and closed hosts, and telling an outage of the service from a host's silence are only tested.
- So are which shifts a pattern makes, and that changing or deleting one marks it as changed by hand.

Anything that isn't listed as proved or checked is only tested. The tests include whole simulated days with lost reports, wrong clocks, late providers and faulty machines, as well as racing requests, crashes and disk faults. Small offices are checked against every way of seating their people. test/largest.py runs the built server at its limits, and slow/whole_season.sh does so for a whole season.
