// Books people onto hosts, one shift at a time in the order that they start.
//
// A plan is never stored. It's made afresh for each order, placement and forecast, so the three
// agree with each other and with the latest reports. It only proposes: host.stet decides what's
// safe.
import bitset { BitSet }
import ./room { Rival, Rivals, Wish }
import ./supply { Booking, Demand, Offer, Supply }

// The longest that people are planned to wait, so as to leave a place for another team.
const patience = 15m

// For each team, the hosts that have its software, as positions in the list of hosts.
pub type Pools = Map<Text, List<Size>>

pub data Plan { hosts: List<Supply>, bookings: Map<Text, List<Booking>> }  // by shift

pub fn Plan.bookings_of(self, shift: Str) -> [Booking] {
  @bookings.get(shift) else panic("that shift was planned")
}

// Counts the people who are booked to come to a host before `time`.
pub fn Plan.booked_before(self, host: Size, time: Moment) -> Int {
  var people = 0
  for _, made in @bookings {
    people += made.filter(it => it.host == host and it.from < time).sum(it => it.people)
  }

  people
}

// Plans the shifts that start before `until`, and leaves room for the later ones that they overlap.
// Anyone who isn't in a booking has no place.
pub fn plan(
  take hosts: List<Supply>,
  pools: Pools,
  demands: [Demand],
  now: Moment,
  until: Moment,
) -> Plan {
  proved require every host in hosts { host.free_at.is_sorted() }

  claim are_same_hosts(result.hosts, old hosts)

  // **Only places that were offered are booked,** and none for two people at once.
  claim every at, host in old hosts {
    every time: Moment { all_seated(result.bookings, at, time) <= host.free_by(time) }
  }

  // Each booking is for people who lack a place, on a host that has their software.
  claim every shift, made in result.bookings {
    every booking in made {
      booking.host < result.hosts.size
        and booking.people <= result.hosts[booking.host].free_at.size
        and any demand in demands {
          demand.shift == shift and serves(booking, demand, pools, now)
        }
    }
  }

  // **A host is only wanted now if it's booked for a shift that it has to be ready for before its
  // paid time is up.**
  claim every at, host in old hosts {
    every paid: Moment {
      if host.is_idle(now, paid) {
        result.hosts[at].is_idle(now, paid)
          or is_booked_soon(result.bookings, demands, at, host.startup, paid)
      }
    }
  }

  // **Nobody is left without a place while a host that could serve them is left off.**
  claim every demand in demands {
    demand.starts >= until or is_settled(demand, result.bookings, result.hosts, pools, now)
  }

  // Those who stay longest go first, so that shorter shifts fill the gaps that they leave.
  queue = demands.sorted_by(demand => (demand.starts, Moment.epoch() - demand.ends))
  pool_sets = as_sets(pools)
  var bookings = Map<Text, List<Booking>>()
  for turn, demand in queue {
    invariant are_same_hosts(hosts, old hosts)
    invariant every at, host in old hosts {
      every time: Moment {
        all_seated(bookings, at, time) + hosts[at].free_by(time) <= host.free_by(time)
      }
    }

    invariant every shift, made in bookings {
      every booking in made {
        booking.host < hosts.size
          and booking.people <= hosts[booking.host].free_at.size
          and any it in demands { it.shift == shift and serves(booking, it, pools, now) }
      }
    }

    invariant every at, host in old hosts {
      every paid: Moment {
        if host.is_idle(now, paid) {
          hosts[at].is_idle(now, paid) or is_booked_soon(bookings, demands, at, host.startup, paid)
        }
      }
    }

    invariant every done in queue[..turn] { is_settled(done, bookings, hosts, pools, now) }

    if demand.starts >= until { break }
    later = queue[turn + 1..]
    overlapping = later[..later.partition_point(other => other.starts < demand.ends)]
    rivals = if demand.people > 0 {
      room.rivals_of(demand.team, overlapping, pool_sets)
    } else {
      Rivals {}
    }

    made = book(edit hosts, pool_of(pools, demand.team), rivals, demand, now)
    bookings.get_or_insert(demand.shift, []).append(made)
  }

  Plan { hosts, bookings }
}

// Planning only changes a host's runs, and when its places are free.
pub spec fn are_same_hosts(hosts: [Supply], before: [Supply]) -> Bool {
  hosts.size == before.size and every at in 0..hosts.size { hosts[at].is_same(before[at]) }
}

spec fn seated(made: [Booking], host: Int, time: Moment) -> Int {
  made.sum(booking => booking.seats(host, time))
}

spec fn all_seated(bookings: Map<Text, List<Booking>>, host: Int, time: Moment) -> Int {
  bookings.values().sum(made => seated(made, host, time))
}

pub spec fn serves(booking: Booking, demand: Demand, pools: Pools, now: Moment) -> Bool {
  booking.is_for(demand, now) and pools.get(demand.team) is some(pool) and pool.has(booking.host)
}

pub spec fn is_booked_soon(
  bookings: Map<Text, List<Booking>>,
  demands: [Demand],
  host: Int,
  startup: Duration,
  paid: Moment,
) -> Bool {
  any demand in demands {
    demand.is_soon(startup, paid)
      and bookings.get(demand.shift) is some(made)
      and has_host(made, host)
  }
}

spec fn has_host(made: [Booking], host: Int) -> Bool {
  any booking in made { booking.host == host }
}

// All of its people are booked, or else no host that's left could help them.
pub spec fn is_settled(
  demand: Demand,
  bookings: Map<Text, List<Booking>>,
  hosts: [Supply],
  pools: Pools,
  now: Moment,
) -> Bool {
  bookings.get(demand.shift) is some(made)
    and pools.get(demand.team) is some(pool)
    and (made.sum(booking => booking.people) >= demand.people
      or is_used_up(pool, hosts, demand, now))
}

spec fn is_used_up(pool: [Size], hosts: [Supply], demand: Demand, now: Moment) -> Bool {
  every at in pool {
    at < hosts.size and not hosts[at].could_start_for(demand, now)
  }
}

pub fn pool_of(pools: Pools, team: Str) -> [Size] {
  pools.get(team) else panic("every team has a pool")
}

pub fn as_sets(pools: Pools) -> Map<Text, BitSet> {
  Map.of_pairs(pools.map((team, pool) => (copy team, BitSet.of(pool))))
}

// Books a shift's people on places that its rivals can do without, and on others if those run out.
// It leaves room in two steps, each of which covers what the other misses.
// 1. `places_not_set_aside` gives each rival team places of its own for the whole time, and the
//    rest are the first choice. That allows for people's not changing hosts during a shift. But
//    it's greedy, and sets too much aside for teams that could take turns, so a team may get none.
// 2. `give_way` has room.stet check the choice, and moves it if a rival depends on it. That's exact
//    at each moment, but takes it that people can change hosts from one moment to the next.
fn book(
  edit hosts: List<Supply>,
  pool: [Size],
  rivals: Rivals,
  demand: Demand,
  now: Moment,
) -> List<Booking> {
  proved require every host in hosts { host.free_at.is_sorted() }

  claim are_same_hosts(hosts, old hosts)
  claim result.sum(booking => booking.people) <= demand.people
  claim result.sum(booking => booking.people) == demand.people
    or is_used_up(pool, hosts, demand, now)
  claim every booking in result {
    booking.is_for(demand, now)
      and pool.has(booking.host)
      and booking.host < hosts.size
      and booking.people <= hosts[booking.host].free_at.size
  }

  claim every at, host in old hosts {
    every time: Moment {
      seated(result, at, time) + hosts[at].free_by(time) <= host.free_by(time)
    }
  }

  claim every at, host in old hosts {
    every paid: Moment {
      if host.is_idle(now, paid) {
        hosts[at].is_idle(now, paid)
          or (demand.is_soon(host.startup, paid) and has_host(result, at))
      }
    }
  }

  var first_choice = places_not_set_aside(hosts, pool, rivals, demand, now)
  var made = List<Booking>(), left = demand.people, hopeless_at: Moment? = none
  while left > 0 {
    invariant 0 <= left <= demand.people
      and made.sum(booking => booking.people) + left == demand.people

    wanted = next_offer(hosts, pool, first_choice, demand, left, now) else break

    // Each booking only leaves less room, so a search that has failed isn't repeated.
    is_hopeless = rivals.unplaced.is_empty() or hopeless_at == wanted.booking.from
    instead = if is_hopeless {
      none
    } else {
      give_way(wanted, hosts, pool, rivals, demand, left, now)
    }

    if instead is none { hopeless_at = wanted.booking.from }
    best = instead else wanted
    Booking { host, people, .. } = best.booking
    hosts[host].accept(best)
    first_choice[host] -= min(people, first_choice[host])
    made.push(best.booking)
    left -= people
  }

  made
}

// Returns how many places on each host a shift can take, and still leave each rival team places of
// its own throughout.
fn places_not_set_aside(
  hosts: [Supply],
  ours: [Size],
  rivals: Rivals,
  demand: Demand,
  now: Moment,
) -> List<Size> {
  var first_choice: List<Size> = hosts.map(host => host.free_at.size)
  from = rivals.by_team.map(team => max(team[0].starts, now)).min() else return first_choice
  var free = hosts.map(host => host.places_free_by(from))

  // They're given the hosts that this shift would miss least.
  var appeal = List.filled(hosts.size, 0)
  offers = ours.filter_map(at => hosts[at].offer(at, demand, demand.people, now))
  for i, offer in offers.sorted_by(offer => offer.rank()) {
    appeal[offer.booking.host] = offers.size - i
  }

  by_appeal = List.filled_by(hosts.size, at => Size(at)).sorted_by(at => appeal[at])
  for team in rivals.by_team.sorted_by(team => team[0].pool.count()) {
    var left = most_at_once(team)
    for at in by_appeal {
      if left == 0 { break }
      if not team[0].pool.has(at) { continue }
      kept = min(left, free[at])
      if kept == 0 { continue }
      free[at] -= kept
      first_choice[at] = free[at]
      left -= kept
    }
  }

  first_choice
}

fn most_at_once(shifts: [Rival]) -> Size {
  var steps = List<(Moment, Int)>(), present = 0, most = 0
  for shift in shifts {
    steps.extend([(shift.starts, shift.people), (shift.ends, -shift.people)])
  }

  for (_, change) in steps.sorted() {
    present += change
    most = max(most, present)
  }

  most
}

fn next_offer(
  hosts: [Supply],
  pool: [Size],
  first_choice: [Size],
  demand: Demand,
  left: Size,
  now: Moment,
) -> Offer? {
  proved require every host in hosts { host.free_at.is_sorted() }

  claim if result is some(offer) { offer.is_open_to(demand, left, hosts, pool, now) }
  claim if result is none and left > 0 { is_used_up(pool, hosts, demand, now) }

  var offers = pool.filter_map(at => {
    offer = try hosts[at].offer(at, demand, min(left, first_choice[at]), now)
    if hosts[at].likely_from(offer, demand, now) > max(demand.starts, now + patience) {
      return none
    }

    offer
  })

  if offers.is_empty() {
    offers = pool.filter_map(at => hosts[at].offer(at, demand, left, now))
  }

  drop_laggards(edit offers, hosts, demand, now)
  best_offer(offers, left)
}

// A host that has kept a shift waiting gives way to any that's likely to be ready sooner. It's
// still worth another try if the only other choice is to wait for someone to leave.
fn drop_laggards(edit offers: List<Offer>, hosts: [Supply], demand: Demand, now: Moment) {
  claim offers.is_empty() == (old offers).is_empty()
  claim every offer in offers { (old offers).has(offer) }

  if offers.all(offer => hosts[offer.booking.host].overdue is none) { return }
  soonest = offers
      .filter(offer => hosts[offer.booking.host].places_free_by(max(demand.starts, now)) > 0)
      .map(offer => hosts[offer.booking.host].likely_from(offer, demand, now))
      .min()
    else return
  offers.retain(offer => {
    hosts[offer.booking.host].likely_from(offer, demand, now) <= max(offer.booking.from, soonest)
  })
}

// The best value for each person may leave a few over, who need a second host. So one host for all
// of them wins if it costs less than any two could.
fn best_offer(offers: [Offer], people: Size) -> Offer? {
  claim if result is some(offer) { offers.has(offer) } else { offers.is_empty() }

  best = try offers.min_by(offer => offer.rank())
  if best.booking.people == people { return best }

  others = offers.filter(offer => {
    offer.booking.host != best.booking.host and offer.booking.from == best.booking.from
  })

  second = others.min_by(offer => offer.extra_cost) else return best
  for_all = others.filter(offer => offer.booking.people == people)
  single = for_all.min_by(offer => offer.rank()) else return best
  if single.extra_cost < best.extra_cost + second.extra_cost { single } else { best }
}

// Returns as much of the `wanted` offer as the rivals can do without, or else the best other that
// they can. It's none if they depend on every place that's worth waiting for.
fn give_way(
  wanted: Offer,
  hosts: [Supply],
  pool: [Size],
  rivals: Rivals,
  demand: Demand,
  left: Size,
  now: Moment,
) -> Offer? {
  proved require every host in hosts { host.free_at.is_sorted() }
  proved require pool.has(wanted.booking.host) and wanted.booking.people <= left

  claim if result is some(offer) { offer.is_open_to(demand, left, hosts, pool, now) }

  // The wanted offer usually does no harm, and then the others needn't be ranked.
  harmless = rivals.first_unneeded([wish_for(wanted)], hosts, :opening)
  soon = wanted.booking.from
  found = harmless else rivals.least_harmful(hosts, allowed => match allowed {
    :nothing => []  // Plans go by when a machine is ready, and leave its opening to the gateway.
    :opening => wishes_by(soon, hosts, pool, demand, left, now)
    :startup => {
      // With no later offers to try and no host still to start, this would repeat the last step.
      if soon >= now + patience and hosts.all(host => host.ready_at() <= soon) { return [] }

      // Only to save a rival from having no place is worth a wait of this shift's own.
      [wish_for(wanted)] + wishes_by(max(soon, now + patience), hosts, pool, demand, left, now)
    }
  })

  Wish { host, people, .. } = try found
  hosts[host].offer(host, demand, people, now)
}

// Returns the places that a shift is likely to be able to have by a time, best first.
fn wishes_by(
  time: Moment,
  hosts: [Supply],
  pool: [Size],
  demand: Demand,
  left: Size,
  now: Moment,
) -> List<Wish> {
  proved require every host in hosts { host.free_at.is_sorted() }

  claim every wish in result { pool.has(wish.host) and wish.people <= left }

  pool
    .filter_map(at => hosts[at].offer(at, demand, left, now))
    .filter(offer => hosts[offer.booking.host].likely_from(offer, demand, now) <= time)
    .sorted_by(offer => offer.rank())
    .map(offer => wish_for(offer))
}

fn wish_for(offer: Offer) -> Wish {
  Wish { host: offer.booking.host, from: offer.booking.from, people: offer.booking.people }
}
