// Says which places other shifts depend on.
//
// They depend on a place if, at some moment, fewer of their people could be at work without it.
// Each moment is judged by itself, as if people could change hosts. So this misses a place that's
// only needed because they can't.
import bitset { BitSet }
import ./host { report_interval }
import ./supply { Demand, Supply }

// The people of one shift who lack a place, and the hosts that have their software.
pub data Rival { pool: read BitSet, starts: Moment, ends: Moment, people: Size }

// The shifts that compete with one team's for places.
pub data Rivals {
  by_team: List<List<Rival>> = [],
  unplaced: List<Rival> = [],  // the same, without those whose people all have places
}

// Returns those of the `overlapping` shifts that can't use all of this team's hosts. To any other,
// it makes no difference which place is taken.
pub fn rivals_of(team: Str, overlapping: [Demand], pools: Map<Text, BitSet>) -> Rivals {
  from pools, overlapping

  ours = pools.get(team) else panic("every team has a pool")
  var found = Map<Str, List<Rival>>()
  for other in overlapping {
    pool = pools.get(other.team) else panic("every team has a pool")
    if pool.has_all(ours) { continue }
    found.get_or_insert(other.team, [])
      .push(Rival { pool, starts: other.starts, ends: other.ends, people: other.people })
  }

  by_team = found.values()
  unplaced = by_team.flat_map(shifts => shifts.filter(rival => rival.people > 0))
  Rivals { by_team, unplaced }
}

// Someone would like these places from a time, until after all of the rivals have started.
pub data Wish { host: Size, from: Moment, people: Size }

pub spec fn Wish.is_part_of(self, wishes: [Wish]) -> Bool {
  any it in wishes { it.host == @host and @people <= it.people }
}

// The most that a rival may be left to wait for, so that someone else can have a place. The cases
// go from the least harm to the most.
pub type AllowedWait = nothing | opening | startup

// A host that isn't open needs a report to get its order, and another to say that it has opened.
const time_to_open = 2 * report_interval

// Returns when a host begins to count as room for a rival, or none if it always does.
fn AllowedWait.counts_from(self, host: Supply) -> Moment? {
  match self {
    :nothing => if host.is_open { none } else { host.ready_at() + time_to_open }
    :opening => host.ready_at()
    :startup => none
  }
}

// Returns the first wish that leaves the rivals the least wait, cut down to the places that do.
// It's none if each would leave one of them no place at all. `wishes_for` gives those to try at
// each step, best first.
pub fn Rivals.least_harmful(
  self,
  hosts: [Supply],
  wishes_for: fn(AllowedWait) -> List<Wish>,
) -> Wish? {
  for allowed in AllowedWait.all {
    if @first_unneeded(wishes_for(allowed), hosts, allowed) is some(wish) { return wish }
  }

  none
}

// Returns the first wish that has a place which the rivals can do without, cut down to such places.
pub fn Rivals.first_unneeded(
  self,
  take wishes: List<Wish>,
  hosts: [Supply],
  allowed: AllowedWait,
) -> Wish? {
  claim if result is some(wish) { wish.is_part_of(old wishes) }

  while wishes.first()?.from is some(from) {
    invariant every wish in wishes { wish.is_part_of(old wishes) }

    wished = wishes.size
    cut_down(edit wishes, @unplaced, hosts, from)

    // They're seated again without the hosts that they'd have to wait too long for.
    var late = List<(Size, Moment)>()
    for host, offered in hosts {
      if allowed.counts_from(offered) is some(time) and time > from { late.push((host, time)) }
    }

    if not late.is_empty() {
      var pools = @unplaced.map(rival => copy rival.pool)
      for i, rival in @unplaced {
        for (host, time) in late {
          if time > rival.starts { pools[i].remove(host) }
        }
      }

      on_time = List.filled_by(pools.size, i => Rival { ..@unplaced[i], pool: pools[i] })
      cut_down(edit wishes, on_time, hosts, from)
    }

    // Otherwise the wish that's now first has yet to be tried at every moment.
    if wishes.size == wished { return wishes[0] }
  }

  none
}

// Goes through the moments from `from` on, and cuts the first wish down to what is unneeded at
// each. If that's nothing, it's dropped, along with any others that are found to be as hopeless.
fn cut_down(edit wishes: List<Wish>, rivals: [Rival], hosts: [Supply], from: Moment) {
  claim every wish in wishes { wish.is_part_of(old wishes) }

  // As time goes on places only come free, so room is tightest just as a rival starts.
  var moments = [from] + rivals.map(rival => max(rival.starts, from)).sorted()
  moments.dedup()

  var seating = Seating(rivals, hosts)
  for time in moments {
    if wishes.is_empty() { return }
    seating.move_on_to(time)
    while wishes.first() is some(wish) and wish.from <= time {
      unneeded = seating.count_unneeded(wish.host, wish.people)
      if unneeded > 0 {
        wishes[0].people = unneeded
        break
      }

      wishes.retain(it => it.from > time or seating.hopeful.has(it.host))
    }
  }
}

data Seat { rival: Size, people: Size }

// How one host's places are used.
data Room { places: Size = 0, free: Size = 0, seats: List<Seat> = [] }

// As many as possible of the people who are at work at one moment, each on a host that suits them.
// It's a maximum matching, which is mended as people come and go rather than made afresh.
type Seating {
  rivals: [Rival],
  hosts: [Supply],
  waiting: List<Size>,  // by rival
  rooms: List<Room>,    // by host
  time: Moment = Moment.epoch(),
  with_free_place: BitSet = BitSet(),

  // A search for a place looks at each host once. If it fails, none can be freed on any of them at
  // this moment, so they're no longer hopeful.
  unsearched: BitSet = BitSet(),
  hopeful: BitSet = BitSet(),
}

fn Seating.new(rivals: [Rival], hosts: [Supply]) -> Seating {
  waiting = rivals.map(rival => rival.people)
  Seating { rivals, hosts, waiting, rooms: List.filled(hosts.size, Room {}) }
}

fn Seating.move_on_to(edit self, time: Moment) {
  for host, supply in @hosts {
    if supply.free_at.get(@rooms[host].places) is some(next) and next <= time {
      opened = supply.places_free_by(time) - @rooms[host].places
      @rooms[host].places += opened
      @change_free(host, opened)
    }
  }

  for index, rival in @rivals {
    if not (@time < rival.ends <= time) { continue }
    for host in rival.pool.iter() {
      at = @rooms[host].seats.find_where(seat => seat.rival == index) else continue
      @unseat(host, at, @rooms[host].seats[at].people)
    }
  }

  @time = time
  _ = @hopeful.add_range(0, @hosts.size)
  @unsearched.add_all(@hopeful)
  for index, rival in @rivals {
    while rival.starts <= time < rival.ends and @waiting[index] > 0 {
      seated = @find_places(index, @waiting[index])
      @end_search(seated)
      if seated == 0 { break }
      @waiting[index] -= seated
    }
  }
}

// Returns how many of a host's places could be left empty, up to `wanted`.
fn Seating.count_unneeded(edit self, host: Size, wanted: Size) -> Size {
  claim result <= wanted

  var held = 0
  loop {
    more = min(@rooms[host].free, wanted - held)
    held += more
    @change_free(host, -more)
    if held == wanted { break }
    moved = @move_off(host, wanted - held)
    @end_search(moved)
    if moved == 0 { break }
  }

  @change_free(host, held)
  held
}

fn Seating.end_search(edit self, found: Size) {
  if found > 0 { @unsearched.add_all(@hopeful) } else { @hopeful.retain_all(@unsearched) }
}

// Seats up to `wanted` of a rival's people on one host, and returns how many. Others move if need
// be.
fn Seating.find_places(edit self, rival: Size, wanted: Size) -> Size {
  pool = @rivals[rival].pool
  if first_shared(pool, @with_free_place) is some(host) {
    return @seat(host, rival, min(@rooms[host].free, wanted))
  }

  while first_shared(pool, @unsearched) is some(host) {
    // allow(may-not-terminate): each call goes on to a host that hasn't been searched.
    freed = @move_off(host, wanted)
    if freed > 0 { return @seat(host, rival, freed) }
  }

  0
}

// Moves up to `wanted` people from a full host to another, and returns how many.
fn Seating.move_off(edit self, host: Size, wanted: Size) -> Size {
  if not @unsearched.remove(host) { return 0 }
  for at in 0..@rooms[host].seats.size {
    Seat { rival, people } = @rooms[host].seats[at]
    moved = @find_places(rival, min(people, wanted))
    if moved > 0 {
      @unseat(host, at, moved)
      return moved
    }
  }

  0
}

fn Seating.seat(edit self, host: Size, rival: Size, people: Size) -> Size {
  if edit @rooms[host].seats.first_where(seat => seat.rival == rival) is some(seat) {
    seat.people += people
  } else {
    @rooms[host].seats.push(Seat { rival, people })
  }

  @change_free(host, -people)
  people
}

fn Seating.unseat(edit self, host: Size, at: Size, people: Size) {
  edit seats = @rooms[host].seats
  seats[at].people -= people
  if seats[at].people == 0 { _ = seats.swap_remove(at) }
  @change_free(host, people)
}

fn Seating.change_free(edit self, host: Size, change: Int) {
  @rooms[host].free += change
  if @rooms[host].free > 0 { @with_free_place.add(host) } else { @with_free_place.remove(host) }
}

// Searches spend most of their time here, so this takes 64 hosts at once.
fn first_shared(some_hosts: BitSet, other_hosts: BitSet) -> Size? {
  for i, word in some_hosts.key() {
    shared = word & try other_hosts.key().get(i)
    if shared != 0 { return i * 64 + shared.trailing_zeros() }
  }

  none
}

expect first_shared(BitSet.of([3, 70, 199]), BitSet.of([4, 71, 199])) == 199
expect first_shared(BitSet.of([3, 70, 199]), BitSet.of([4, 71])) is none
