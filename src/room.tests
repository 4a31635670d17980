// Offices too large to try every seating, checked against the library's maximum flow.
import graph
import random
import ./samples { at }

// Returns how many could be at work at a time, if a host had fewer places.
fn most_at_work(rivals: [Rival], hosts: [Supply], time: Moment, without: Wish) -> Int {
  (source, sink) = (hosts.size + rivals.size, hosts.size + rivals.size + 1)
  var edges = List<(Int, Int)>(), capacities = List<u32>()
  for host, supply in hosts {
    lost = if host == without.host { without.people } else { 0 }
    edges.push((host, sink))
    capacities.push(u32(supply.free_at.count(free => free <= time) - lost))
  }

  for i, rival in rivals {
    if not (rival.starts <= time < rival.ends) { continue }
    for edge in [(source, hosts.size + i)]
        + rival.pool.list().map(host => (hosts.size + i, Int(host))) {
      edges.push(edge)
      capacities.push(u32(rival.people))
    }
  }

  network = graph.Network.from_edges(sink + 1, edges) else panic("those are its nodes")
  network.max_flow(source, sink, capacities).total
}

fn plain_unneeded(wish: Wish, rivals: [Rival], hosts: [Supply]) -> Wish? {
  var people = wish.people
  for hour in 0..8 {
    time = wish.from + hour * 1h
    most = most_at_work(rivals, hosts, time, Wish { ..wish, people: 0 })
    people = min(people, wish.people - (most - most_at_work(rivals, hosts, time, wish)))
  }

  if people > 0 { Wish { ..wish, people } } else { none }
}

test "a place is unneeded just if as many could be at work without it" (seed: u64) {
  var rng = random.new(seed)
  now: Moment = at("09:00")
  hosts = List.filled_by(70, _ => {
    free_at = List.filled_by(1 + rng.below(5), _ => now + max(rng.below(6) - 3, 0) * 1h).sorted()
    Supply { name: "", price: 1, startup: 10m, free_at, earliest_start: now }
  })

  pools =
    List.filled_by(60, _ => BitSet.of(List.filled_by(1 + rng.below(6), _ => Size(rng.below(70)))))
  rivals = List.filled_by(pools.size, i => {
    starts = now + (rng.below(6) - 1) * 1h
    Rival {
      pool: pools[i],
      starts,
      ends: starts + (1 + rng.below(8)) * 1h,
      people: 1 + rng.below(9),
    }
  })

  wishes = List
    .filled_by(10, _ => {
      (host, from) = (rng.below(70), now + rng.below(3) * 1h)
      Wish { host, from, people: hosts[host].places_free_by(from) }
    })
    .filter(wish => wish.people > 0)

  unneeded = wishes.map(wish => plain_unneeded(wish, rivals, hosts))
  for first in 0..wishes.size {
    expect Rivals { unplaced: rivals }.first_unneeded(wishes[first..], hosts, :startup)
      == unneeded[first..].filter_map(it => it).first()
  }
}
