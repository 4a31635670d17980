// Machines that go wrong in any way. Each test keeps its own account of what really happened, and
// checks the service's orders and warnings against that.
import ./forecast
import ./samples { add_shift, at, off, office, order, starting, stopped }
import ./terms { Time }

type Delay = Int where 0 <= it <= 600
type Gap = Int where 1 <= it <= 240

// The provider starts the machine `delay` seconds after it's asked to, and tells of that `lag`
// seconds later. The machine goes off again after `seconds_on`, without ever being ready.
data SlowStart { delay: Delay, lag: Delay, seconds_on: Delay }

test "a start is billed once and fails once, though its agent first gives the time that it asked" (
  tries: [SlowStart; 3],
  gaps: [Gap; 5],
) {
  var state = office(["oak"]), news = off(at("01:00")), asked = List<Time>()
  add_shift(edit state, "01:00", "23:00", ["ann"])
  for it in tries {
    expect order(edit state, "oak", news) == :prepare
    expect forecast.faults(state, news.at).failing_hosts.is_empty()
    asked.push(news.at)
    (stand_in, started) = (news.at, news.at + it.delay * 1s)
    stop = started + it.seconds_on * 1s

    var now: Moment = news.at + 1s, sent = 0
    while sent == 0 or now < stop + it.lag * 1s {
      told = if sent > 0 and now >= started + it.lag * 1s { started } else { stand_in }
      _ = order(edit state, "oak", starting(now, told))
      now += gaps[sent % gaps.size] * 1s
      sent += 1
    }

    news = stopped(now, started, stop)
    _ = order(edit state, "oak", news)
    news.at += 1m
  }

  expect order(edit state, "oak", news) == :stop
  expect state.rentals_of("oak", news.at).map(rental => rental.started) == asked
}
