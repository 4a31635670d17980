// Says which places other shifts depend on.
//
// They depend on a place if, at some moment, fewer of their people could be at work without it.
// Each moment is judged by itself, as if people could change hosts. So this misses a place that's
// only needed because they can't.
import bitset { BitSet }
import ./supply { Supply }

// The people of one shift who lack a place, and the hosts that have their software.
pub data Rival { pool: read BitSet, starts: Moment, ends: Moment, people: Size }

// Someone would like these places from a time, until after all of the rivals have started.
pub data Wish { host: Size, from: Moment, people: Size }

pub spec fn Wish.is_part_of(self, wishes: [Wish]) -> Bool {
  any it in wishes { it.host == @host and @people <= it.people }
}

// Returns the first wish that the rivals can spare a place for, cut down to what they can spare.
// None of them then has to go without, or to wait for a host's time in `usable_at`.
pub fn first_spare(
  take wishes: List<Wish>,
  rivals: [Rival],
  hosts: [Supply],
  usable_at: [Moment],
) -> Wish? {
  claim if result is some(wish) { wish.is_part_of(old wishes) }

  while wishes.first()?.from is some(from) {
    invariant every wish in wishes { wish.is_part_of(old wishes) }

    wished = wishes.size
    cut_down(edit wishes, rivals, hosts, from)

    // They're seated again without the hosts that they'd have to wait for.
    late = List.filled_by(hosts.size, host => Size(host)).filter(host => usable_at[host] > from)
    if not late.is_empty() {
      var pools = rivals.map(rival => copy rival.pool)
      for i, rival in rivals {
        for host in late {
          if usable_at[host] > rival.starts { pools[i].remove(host) }
        }
      }

      on_time = List.filled_by(rivals.size, i => Rival { ..rivals[i], pool: pools[i] })
      cut_down(edit wishes, on_time, hosts, from)
    }

    // Otherwise the wish that's now first has yet to be tried at every moment.
    if wishes.size == wished { return wishes[0] }
  }

  none
}

// Goes through the moments from `from` on, and cuts the first wish down to what can be spared at
// each. If that's nothing, it's dropped, along with any others that are found to be as hopeless.
fn cut_down(edit wishes: List<Wish>, rivals: [Rival], hosts: [Supply], from: Moment) {
  claim every wish in wishes { wish.is_part_of(old wishes) }

  // As time goes on places only come free, so room is tightest just as a rival starts.
  var moments = [from] + rivals.map(rival => max(rival.starts, from)).sorted()
  moments.dedup()

  var seating = Seating(rivals, hosts)
  for time in moments {
    if wishes.is_empty() { return }
    seating.move_on_to(time)
    while wishes.first() is some(wish) and wish.from <= time {
      spared = seating.spare(wish.host, wish.people)
      if spared > 0 {
        wishes[0].people = spared
        break
      }

      wishes.retain(it => it.from > time or seating.hopeful.has(it.host))
    }
  }
}

data Seat { rival: Size, people: Size }

// How one host's places are used.
data Room { places: Size = 0, free: Size = 0, seats: List<Seat> = [] }

// As many as possible of the people who are at work at one moment, each on a host that suits them.
// It's a maximum matching, which is mended as people come and go rather than made afresh.
type Seating {
  rivals: [Rival],
  hosts: [Supply],
  waiting: List<Size>,  // by rival
  rooms: List<Room>,    // by host
  time: Moment = Moment.epoch(),
  with_free_place: BitSet = BitSet(),

  // A search for a place looks at each host once. If it fails, none can be freed on any of them at
  // this moment, so they're no longer hopeful.
  unsearched: BitSet = BitSet(),
  hopeful: BitSet = BitSet(),
}

fn Seating.new(rivals: [Rival], hosts: [Supply]) -> Seating {
  waiting = rivals.map(rival => rival.people)
  Seating { rivals, hosts, waiting, rooms: List.filled(hosts.size, Room {}) }
}

fn Seating.move_on_to(edit self, time: Moment) {
  for host, supply in @hosts {
    if supply.free_at.get(@rooms[host].places) is some(next) and next <= time {
      opened = supply.places_free_by(time) - @rooms[host].places
      @rooms[host].places += opened
      @change_free(host, opened)
    }
  }

  for index, rival in @rivals {
    if not (@time < rival.ends <= time) { continue }
    for host in rival.pool.iter() {
      at = @rooms[host].seats.find_where(seat => seat.rival == index) else continue
      @unseat(host, at, @rooms[host].seats[at].people)
    }
  }

  @time = time
  _ = @hopeful.add_range(0, @hosts.size)
  @unsearched.add_all(@hopeful)
  for index, rival in @rivals {
    while rival.starts <= time < rival.ends and @waiting[index] > 0 {
      seated = @find_places(index, @waiting[index])
      @end_search(seated)
      if seated == 0 { break }
      @waiting[index] -= seated
    }
  }
}

// Returns how many of a host's places could be left empty, up to `wanted`.
fn Seating.spare(edit self, host: Size, wanted: Size) -> Size {
  claim result <= wanted

  var held = 0
  loop {
    more = min(@rooms[host].free, wanted - held)
    held += more
    @change_free(host, -more)
    if held == wanted { break }
    moved = @move_off(host, wanted - held)
    @end_search(moved)
    if moved == 0 { break }
  }

  @change_free(host, held)
  held
}

fn Seating.end_search(edit self, found: Size) {
  if found > 0 { @unsearched.add_all(@hopeful) } else { @hopeful.retain_all(@unsearched) }
}

// Seats up to `wanted` of a rival's people on one host, and returns how many. Others move if need
// be.
fn Seating.find_places(edit self, rival: Size, wanted: Size) -> Size {
  pool = @rivals[rival].pool
  if first_shared(pool, @with_free_place) is some(host) {
    return @seat(host, rival, min(@rooms[host].free, wanted))
  }

  while first_shared(pool, @unsearched) is some(host) {
    // allow(may-not-terminate): each call goes on to a host that hasn't been searched.
    freed = @move_off(host, wanted)
    if freed > 0 { return @seat(host, rival, freed) }
  }

  0
}

// Moves up to `wanted` people from a full host to another, and returns how many.
fn Seating.move_off(edit self, host: Size, wanted: Size) -> Size {
  if not @unsearched.remove(host) { return 0 }
  for at in 0..@rooms[host].seats.size {
    Seat { rival, people } = @rooms[host].seats[at]
    moved = @find_places(rival, min(people, wanted))
    if moved > 0 {
      @unseat(host, at, moved)
      return moved
    }
  }

  0
}

fn Seating.seat(edit self, host: Size, rival: Size, people: Size) -> Size {
  if edit @rooms[host].seats.first_where(seat => seat.rival == rival) is some(seat) {
    seat.people += people
  } else {
    @rooms[host].seats.push(Seat { rival, people })
  }

  @change_free(host, -people)
  people
}

fn Seating.unseat(edit self, host: Size, at: Size, people: Size) {
  edit seats = @rooms[host].seats
  seats[at].people -= people
  if seats[at].people == 0 { _ = seats.swap_remove(at) }
  @change_free(host, people)
}

fn Seating.change_free(edit self, host: Size, change: Int) {
  @rooms[host].free += change
  if @rooms[host].free > 0 { @with_free_place.add(host) } else { @with_free_place.remove(host) }
}

// Searches spend most of their time here, so this takes 64 hosts at once.
fn first_shared(some_hosts: BitSet, other_hosts: BitSet) -> Size? {
  for i, word in some_hosts.key() {
    shared = word & try other_hosts.key().get(i)
    if shared != 0 { return i * 64 + shared.trailing_zeros() }
  }

  none
}

expect first_shared(BitSet.of([3, 70, 199]), BitSet.of([4, 71, 199])) == 199
expect first_shared(BitSet.of([3, 70, 199]), BitSet.of([4, 71])) is none
