import ./samples { at }

fn stopped(name: Str, places: Size, price: Price = 1) -> Supply {
  midnight: Moment = at("00:00")
  free_at = List.filled(places, midnight)
  Supply { name, price, startup: 10m, free_at, earliest_start: midnight }
}

fn shift(name: Str, starts: Str, ends: Str, people: Size) -> Demand {
  Demand { shift: name, team: "returns", starts: at(starts), ends: at(ends), people }
}

fn plan_day(hosts: List<Supply>, demands: [Demand]) -> Plan {
  everywhere = List.filled_by(hosts.size, i => Size(i))
  plan(hosts, Map.of_pairs([("returns", everywhere)]), demands, at("00:00"), at("23:59"))
}

fn Plan.hosts_of(self, shift_name: Str) -> List<Text> {
  @bookings_of(shift_name).map(booking => "{booking.people} on {@hosts[booking.host].name}")
}

fn Supply.paid_for(self) -> List<(Moment, Moment)> {
  @runs.map(run => (run.started, run.paid_until))
}

test "the cheapest hosts are started, in time for the shift" {
  hosts = [stopped("dear", 4, price: 3), stopped("oak", 4), stopped("elm", 4, price: 2)]
  day = plan_day(hosts, [shift("day", "09:00", "17:00", 6)])
  expect day.hosts_of("day") == ["4 on oak", "2 on elm"]
  expect day.hosts[1].paid_for() == [(at("08:45"), at("17:45"))] and day.hosts[0].runs.is_empty()
}

test "people go with those who finish when they do" {
  day = plan_day(
    [stopped("oak", 4), stopped("elm", 4)],
    [
      shift("morning", "08:00", "12:00", 3),
      shift("day", "08:00", "17:00", 2),
      shift("early", "07:00", "12:00", 1),
    ],
  )

  expect day.hosts_of("early") == ["1 on oak"]
  expect day.hosts_of("day") == ["2 on oak"]  // Five more hours of oak cost less than nine of elm.
  expect day.hosts_of("morning") == ["1 on oak", "2 on elm"]
}

test "a newcomer joins the group that finishes closest to them" {
  day = plan_day(
    [stopped("oak", 4), stopped("elm", 4)],
    [
      shift("dawn", "05:00", "08:30", 2),
      shift("day", "05:00", "17:00", 2),
      shift("morning", "08:00", "12:00", 2),
      shift("brief", "09:00", "11:30", 1),
      shift("late", "09:30", "17:00", 1),
    ],
  )

  expect day.hosts_of("day") == ["2 on oak"] and day.hosts_of("morning") == ["2 on elm"]
  expect day.hosts_of("brief") == ["1 on elm"] and day.hosts_of("late") == ["1 on oak"]
}

test "a host stays on through a gap that's paid for, and stops for a longer one" {
  day = plan_day(
    [stopped("oak", 1)],
    [
      shift("first", "09:00", "10:00", 1),
      shift("second", "10:50", "11:30", 1),
      shift("third", "15:00", "15:30", 1),
    ],
  )

  expect day.hosts[0].paid_for() == [(at("08:45"), at("11:45")), (at("14:45"), at("15:45"))]
}

test "a place passes straight on to the next shift, and those who don't fit wait for one" {
  day = plan_day(
    [stopped("oak", 2)],
    [
      shift("morning", "09:00", "13:00", 2),
      shift("noon", "12:00", "12:30", 1),
      shift("early", "12:00", "17:00", 1),
      shift("afternoon", "13:00", "17:00", 2),
    ],
  )

  one_at_one = [Booking { host: 0, from: at("13:00"), people: 1 }]
  expect day.hosts_of("noon") == []
  expect day.bookings.get("early") == some(one_at_one)
  expect day.bookings.get("afternoon") == some(one_at_one)
}

type Few = Int where 1 <= it <= 5
type Quarters = Int where 0 <= it <= 40
data AnyHost { places: Few, price: Few }
data AnyShift { starts: Quarters, length: Quarters, people: Few }

test "no plan overfills a host, or books one that isn't on" (
  fleet: List<AnyHost>,
  shifts: List<AnyShift>,
) {
  hosts = fleet.map(it => stopped("host", it.places, price: Price.units(it.price)))
  demands = List.filled_by(shifts.size, i => {
    starts = at("00:00") + shifts[i].starts * 15m
    ends = starts + (shifts[i].length + 1) * 15m
    Demand { shift: "{i}", team: "returns", starts, ends, people: shifts[i].people }
  })

  day = plan_day(hosts, demands)
  var stays = List<(Booking, Moment)>()
  for demand in demands {
    made = day.bookings_of(demand.shift)
    expect made.sum(booking => booking.people) <= demand.people
    for booking in made {
      expect demand.starts <= booking.from < demand.ends
      stays.push((booking, demand.ends))
    }
  }

  for (booking, ends) in stays {
    beside = stays.filter(
      ((other, leaves)) => other.host == booking.host and other.from <= booking.from < leaves
    )
    expect beside.sum(((other, _)) => other.people) <= fleet[booking.host].places
    expect day.hosts[booking.host].runs.any(
      run => run.started + 10m <= booking.from and ends <= run.paid_until
    )
  }

  for supply in day.hosts {
    for i in 1..supply.runs.size {
      expect supply.runs[i - 1].paid_until <= supply.runs[i].started
    }
  }
}
