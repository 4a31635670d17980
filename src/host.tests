import ./samples { at, off, ready, settings }

fn Host.hear(edit self, news: Report) { _ = @record(news, news.at) }

test "a rental ends when the agent says, or else at the report that it's off" {
  var oak = Host(settings(2))
  oak.hear(ready(at("09:10"), at("09:00")))
  oak.hear(Report { ..off(at("11:00")), started_at: at("09:00"), stopped_at: at("09:58") })
  oak.hear(off(at("11:01")))
  expect oak.rental?.until == some(at("09:58"))

  oak.hear(ready(at("12:10"), at("12:00")))
  oak.hear(off(at("12:20")))
  expect oak.rental?.until == some(at("12:20")) and oak.rental?.is_running == some(false)
}

test "a rental that began and ended between two reports is still known" {
  var oak = Host(settings(2))
  oak.hear(Report { ..off(at("11:00")), started_at: at("09:00"), stopped_at: at("09:05") })
  expect oak.rental?.started == some(at("09:00"))
}

test "a report that contradicts itself is refused" {
  var oak = Host(settings(2))
  news = each(
    Report { ..off(at("09:00")), sessions: ["ann"] },
    Report { ..off(at("09:00")), started_at: at("08:00") },
    Report { ..off(at("09:00")), started_at: at("08:30"), stopped_at: at("08:00") },
    Report { ..off(at("09:00")), phase: :ready },
    Report { ..ready(at("09:00"), at("08:00")), stopped_at: at("08:30") },
  )

  expect oak.hear(news) fails BadReport.impossible
}
