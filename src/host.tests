import ./report { Sessions }
import ./samples { at, off, ready, settings }

fn Host.hear(edit self, news: Report) { _ = @record(news, news.at) }

test "a rental ends when the agent says, or else at the report that it's off" {
  var oak = Host(settings(2))
  oak.hear(ready(at("09:10"), at("09:00")))
  oak.hear(Report { ..off(at("11:00")), started_at: at("09:00"), stopped_at: at("09:58") })
  oak.hear(off(at("11:01")))
  expect oak.rental?.until == some(at("09:58"))

  oak.hear(ready(at("12:10"), at("12:00")))
  oak.hear(off(at("12:20")))
  expect oak.rental?.until == some(at("12:20")) and oak.rental?.is_running == some(false)
}

test "a rental that began and ended between two reports is still known" {
  var oak = Host(settings(2))
  oak.hear(Report { ..off(at("11:00")), started_at: at("09:00"), stopped_at: at("09:05") })
  expect oak.rental?.started == some(at("09:00"))
}

test "a report that contradicts itself is refused" {
  var oak = Host(settings(2))
  news = each(
    Report { ..off(at("09:00")), sessions: ["ann"] },
    Report { ..off(at("09:00")), started_at: at("08:00") },
    Report { ..off(at("09:00")), started_at: at("08:30"), stopped_at: at("08:00") },
    Report { ..off(at("09:00")), phase: :ready },
    Report { ..ready(at("09:00"), at("08:00")), stopped_at: at("08:30") },
  )

  expect oak.hear(news) fails BadReport.impossible
}

fn closed(now: Str, started: Str, sessions: Sessions = []) -> Report {
  Report { ..ready(at(now), at(started), sessions), accepts_logins: false }
}

fn Host.answer(edit self, news: Report, is_needed: Bool = false) -> Order {
  @hear(news)
  @give_order(is_needed, news.at)
  @order
}

test "an idle host uses up its hour, and then drains before it stops" {
  var oak = Host(settings(2))
  expect oak.answer(ready(at("10:14:59"), at("08:20"))) == :accept
  expect oak.answer(ready(at("10:15"), at("08:20"))) == :drain
  expect oak.answer(closed("10:15:05", "08:20")) == :stop
  expect oak.answer(closed("10:21", "08:20"), is_needed: true) == :stop
  expect oak.answer(off(at("10:22"))) == :stop
  expect oak.answer(off(at("10:23")), is_needed: true) == :prepare
}

test "a session that slips in before the drain keeps the host on, even a retired one" {
  var oak = Host(Settings { ..settings(2), is_retired: each(false, true) })
  expect oak.answer(ready(at("10:15"), at("08:20"))) == :drain
  expect oak.answer(closed("10:16", "08:20", ["ann"])) == :drain
  expect oak.answer(closed("10:17", "08:20")) == :stop
  expect oak.answer(closed("10:18", "08:20", ["Administrator"])) == :drain
}

test "a host that's started by hand gets its paid hour, whatever the agent's clock says" {
  var oak = Host(settings(2))
  expect oak.answer(off(at("09:00"))) == :stop
  _ = oak.record(Report { ..closed("09:03", "09:02"), phase: :starting }, at("09:01:30"))
  oak.give_order(false, at("09:01:30"))
  expect oak.order == :prepare
}
