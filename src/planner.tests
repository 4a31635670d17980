import ./billing { Price }
import ./samples { at }

fn host_off(name: Str, places: Size, price: Price = 1) -> Supply {
  midnight: Moment = at("00:00")
  free_at = List.filled(places, midnight)
  Supply { name, price, startup: 10m, free_at, earliest_start: midnight }
}

fn shift(name: Str, starts: Str, ends: Str, people: Size) -> Demand {
  Demand { shift: name, team: "returns", starts: at(starts), ends: at(ends), people }
}

fn plan_day(hosts: List<Supply>, demands: [Demand]) -> Plan {
  everywhere = List.filled_by(hosts.size, i => Size(i))
  plan(hosts, Map.of_pairs([("returns", everywhere)]), demands, at("00:00"), at("23:59"))
}

fn Plan.hosts_of(self, shift_name: Str) -> List<Text> {
  @bookings_of(shift_name).map(booking => "{booking.people} on {@hosts[booking.host].name}")
}

fn paid_for(host: Supply) -> List<(Moment, Moment)> {
  host.runs.map(run => (run.started, run.paid_until))
}

test "the cheapest hosts are started, in time for the shift" {
  hosts = [host_off("dear", 4, price: 3), host_off("oak", 4), host_off("elm", 4, price: 2)]
  day = plan_day(hosts, [shift("day", "09:00", "17:00", 6)])
  expect day.hosts_of("day") == ["4 on oak", "2 on elm"]
  expect paid_for(day.hosts[1]) == [(at("08:45"), at("17:45"))] and day.hosts[0].runs.is_empty()
}

test "one large host is started where that's cheaper than two small ones" {
  hosts = [host_off("oak", 10), host_off("elm", 10), host_off("large", 20, price: 1.5)]
  expect plan_day(hosts, [shift("day", "09:00", "17:00", 10)]).hosts_of("day") == ["10 on oak"]
  expect plan_day(hosts, [shift("day", "09:00", "17:00", 11)]).hosts_of("day") == ["11 on large"]
}

test "people go with those who finish when they do" {
  day = plan_day(
    [host_off("oak", 4), host_off("elm", 4)],
    [
      shift("morning", "08:00", "12:00", 3),
      shift("day", "08:00", "17:00", 2),
      shift("early", "07:00", "12:00", 1),
    ],
  )

  expect day.hosts_of("early") == ["1 on oak"]
  expect day.hosts_of("day") == ["2 on oak"]  // Five more hours of oak cost less than nine of elm.
  expect day.hosts_of("morning") == ["1 on oak", "2 on elm"]
}

test "a newcomer joins the group that finishes closest to them" {
  day = plan_day(
    [host_off("oak", 4), host_off("elm", 4)],
    [
      shift("dawn", "05:00", "08:30", 2),
      shift("day", "05:00", "17:00", 2),
      shift("morning", "08:00", "12:00", 2),
      shift("brief", "09:00", "11:30", 1),
      shift("late", "09:30", "17:00", 1),
    ],
  )

  expect day.hosts_of("day") == ["2 on oak"] and day.hosts_of("morning") == ["2 on elm"]
  expect day.hosts_of("brief") == ["1 on elm"] and day.hosts_of("late") == ["1 on oak"]
}

test "a host stays on through a gap that's paid for, and stops for a longer one" {
  day = plan_day(
    [host_off("oak", 1)],
    [
      shift("first", "09:00", "10:00", 1),
      shift("second", "10:50", "11:30", 1),
      shift("third", "15:00", "15:30", 1),
    ],
  )

  expect paid_for(day.hosts[0]) == [(at("08:45"), at("11:45")), (at("14:45"), at("15:45"))]
}

test "a place passes straight on to the next shift, and those who don't fit wait for one" {
  day = plan_day(
    [host_off("oak", 2)],
    [
      shift("morning", "09:00", "13:00", 2),
      shift("noon", "12:00", "12:30", 1),
      shift("early", "12:00", "17:00", 1),
      shift("afternoon", "13:00", "17:00", 2),
    ],
  )

  one_at_one = [Booking { host: 0, from: at("13:00"), until: at("17:00"), people: 1 }]
  expect day.hosts_of("noon") == []
  expect day.bookings.get("early") == some(one_at_one)
  expect day.bookings.get("afternoon") == some(one_at_one)
}

// Only the first host has the payroll team's software.
fn plan_with_payroll(hosts: List<Supply>, returns: Demand, payroll: [Demand]) -> Plan {
  pools: Pools =
    Map.of_pairs([("returns", List.filled_by(hosts.size, i => Size(i))), ("payroll", [0])])
  demands = [returns] + payroll.map(demand => Demand { ..demand, team: "payroll" })
  plan(hosts, pools, demands, at("00:00"), at("23:59"))
}

test "the only host with a team's software is left room for it, however cheap that host is" {
  hosts: List<Supply> = [host_off("oak", 4), host_off("elm", 4, price: 5)]
  payroll = [shift("first", "10:00", "12:00", 3), shift("second", "12:00", "15:00", 3)]
  day = plan_with_payroll(hosts, shift("day", "09:00", "17:00", 4), payroll)
  expect day.hosts_of("day") == ["4 on elm"] and day.hosts_of("first") == ["3 on oak"]

  shared = plan_with_payroll(hosts, shift("day", "09:00", "17:00", 1), payroll)
  expect shared.hosts_of("day") == ["1 on oak"] and shared.hosts_of("second") == ["3 on oak"]
}

test "when there's no room for both teams, the one that starts first isn't kept waiting" {
  hosts: List<Supply> = [host_off("oak", 2), host_off("elm", 1)]
  day = plan_with_payroll(hosts, shift("day", "09:00", "17:00", 2), [
    shift("pay", "10:00", "12:00", 2),
  ])
  expect day.hosts_of("day") == ["1 on elm", "1 on oak"] and day.hosts_of("pay") == ["1 on oak"]
}

// Without ash there would be room at each moment, but only if "y" moved from yew to elm at 13:00.
test "a place is set aside that's only needed because people can't change hosts" {
  hosts: List<Supply> = [host_off("ash", 1), host_off("elm", 1), host_off("yew", 1, price: 3)]
  pools: Pools = Map.of_pairs([("x", [0, 1]), ("y", [1, 2]), ("z", [0, 2])])
  demands = [
    Demand { ..shift("x", "08:00", "16:00", 1), team: "x" },
    Demand { ..shift("y", "10:00", "15:00", 1), team: "y" },
    Demand { ..shift("noon", "12:00", "13:00", 1), team: "x" },
    Demand { ..shift("z", "14:00", "19:00", 1), team: "z" },
  ]

  day = plan(hosts, pools, demands, at("00:00"), at("23:59"))
  expect demands.flat_map(demand => day.hosts_of(demand.shift))
    == ["1 on elm", "1 on yew", "1 on ash", "1 on ash"]
}

type Few = Int where 1 <= it <= 5
type Quarters = Int where 0 <= it <= 40
data AnyHost { places: Few, price: Few, has_payroll: Bool }
data AnyShift { starts: Quarters, length: Quarters, people: Few, is_payroll: Bool }

test "no plan overfills a host, or books one that isn't on" (
  fleet: List<AnyHost>,
  shifts: List<AnyShift>,
) {
  hosts = fleet.map(it => host_off("host", it.places, price: Price.units(it.price)))
  demands = List.filled_by(shifts.size, i => {
    starts = at("00:00") + shifts[i].starts * 15m
    ends = starts + (shifts[i].length + 1) * 15m
    team = if shifts[i].is_payroll { "payroll" } else { "returns" }
    Demand { shift: "{i}", team, starts, ends, people: shifts[i].people }
  })

  everywhere = List.filled_by(hosts.size, i => Size(i))
  pools: Pools = Map.of_pairs([
    ("returns", everywhere),
    ("payroll", everywhere.filter(i => fleet[i].has_payroll)),
  ])
  day = plan(hosts, pools, demands, at("00:00"), at("23:59"))
  var stays = List<(Booking, Moment)>()
  for demand in demands {
    made = day.bookings_of(demand.shift)
    expect made.sum(booking => booking.people) <= demand.people
    for booking in made {
      expect demand.starts <= booking.from < demand.ends
      expect demand.team == "returns" or fleet[booking.host].has_payroll
      stays.push((booking, demand.ends))
    }
  }

  for (booking, ends) in stays {
    beside = stays.filter(
      ((other, leaves)) => other.host == booking.host and other.from <= booking.from < leaves
    )
    expect beside.sum(((other, _)) => other.people) <= fleet[booking.host].places
    expect day.hosts[booking.host].runs.any(
      run => run.started + 10m <= booking.from and ends <= run.paid_until
    )
  }

  for supply in day.hosts {
    for i in 1..supply.runs.size {
      expect supply.runs[i - 1].paid_until <= supply.runs[i].started
    }
  }
}
