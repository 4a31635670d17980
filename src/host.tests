// Setting hosts up, taking in their reports, and the orders that are safe to give them.
import server/scenarios { wait }
import ./samples { at, off, ready, refusing, settings, starting, stopped }
import ./scenes {
  add_host, hosts_listed_in, hours_billed_from, manager, office_before_nine, order_for, put_host,
  send_report, wait_until, with_server,
}

test "at most 200 hosts are in service" with scenarios {
  with_server(() => {
    for i in 0..200 { expect put_host("host-{i}", 1).status() == 200 }
    expect put_host("another", 1).text_at("error") == "too_many_hosts"
    expect put_host("host-0", 1, retired: true).status() == 200
    expect put_host("another", 1).status() == 200
  })
}

test "managers see a host's latest report, and when it has gone silent" with scenarios {
  with_server(() => {
    oak = add_host("oak", 2)
    expect manager().get("/hosts").json_at("hosts.0.silent") == "true"
    expect send_report(oak, ready(at("09:00:30"), at("08:00"), ["ann"])).status() == 200
    expect send_report(oak, ready(at("09:00:20"), at("08:00"))).text_at("error") == "stale"
    expect send_report(oak, off(at("09:10"))).text_at("error") == "wrong_clock"
    expect send_report(oak, ready(at("09:01"), at("09:02"))).text_at("error") == "impossible"
    expect send_report(manager(), off(at("09:01"))).status() == 403

    hosts = manager().get("/hosts")
    expect hosts.json_at("hosts.0.report.sessions") == `["ann"]`
    expect hosts.json_at("hosts.0.silent") == "false"
    wait(181s)
    expect manager().get("/hosts").json_at("hosts.0.silent") == "true"
  })
}

fn Host.hear(edit self, news: Report) { _ = @record(news, news.at) }

test "a report that contradicts itself is refused" {
  var oak = Host(settings(2))
  news = each(
    Report { ..off(at("09:00")), sessions: ["ann"] },
    Report { ..off(at("09:00")), started_at: at("08:00") },
    stopped(at("09:00"), at("08:30"), at("08:00")),
    Report { ..off(at("09:00")), phase: :ready },
    Report { ..ready(at("09:00"), at("08:00")), stopped_at: at("08:30") },
  )

  expect oak.hear(news) fails BadReport.impossible
}

test "a start or a stop that has just happened is heard from an agent whose clock is behind" {
  var oak = Host(settings(2))
  expect oak.record(ready(at("08:58:30"), at("09:00:31")), at("09:00:30")) fails :impossible
  _ = oak.record(ready(at("08:58:30"), at("09:00")), at("09:00:30"))
  gone_off = stopped(at("09:58"), at("09:00"), at("09:59:30"))
  _ = oak.record(gone_off, at("10:00"))
  expect oak.rental?.until == some(at("09:59:30"))
}

fn Host.answer(edit self, news: Report, is_needed: Bool = false) -> Order {
  @hear(news)
  @give_order(is_needed, news.at)
  @order
}

test "an idle host uses up its hour, and then drains before it stops" {
  var oak = Host(settings(2))
  expect oak.answer(ready(at("10:14:59"), at("08:20"))) == :accept
  expect oak.answer(ready(at("10:15"), at("08:20"))) == :drain
  expect oak.answer(refusing(at("10:15:05"), at("08:20"))) == :stop
  expect oak.answer(refusing(at("10:21"), at("08:20")), is_needed: true) == :stop
  expect oak.answer(off(at("10:22"))) == :stop
  expect oak.answer(off(at("10:23")), is_needed: true) == :prepare
}

test "a session that slips in before the drain keeps the host on, even a retired one" {
  var oak = Host(Settings { ..settings(2), is_retired: each(false, true) })
  expect oak.answer(ready(at("10:15"), at("08:20"))) == :drain
  expect oak.answer(refusing(at("10:16"), at("08:20"), ["ann"])) == :drain
  expect oak.answer(refusing(at("10:17"), at("08:20"))) == :stop
  expect oak.answer(refusing(at("10:18"), at("08:20"), ["Administrator"])) == :drain
}

test "a repeated report never gets an old order to stop" with scenarios {
  with_server(() => {
    oak = add_host("oak", 2).with_header("idempotency-key", "k")
    vacant = Report { ..ready(at("09:00"), at("08:03")), accepts_logins: false }
    expect send_report(oak, vacant).text_at("order") == "stop"
    expect send_report(oak, Report { ..vacant, at: at("09:00:01"), sessions: ["ann"] })
        .text_at("order")
      == "drain"
    expect send_report(oak, vacant).text_at("error") == "stale"
    expect manager().get("/hosts").text_at("hosts.0.order") == "drain"
  })
}

test "a host that's started by hand gets its paid hour, whatever the agent's clock says" {
  var oak = Host(settings(2))
  expect oak.answer(off(at("09:00"))) == :stop
  _ = oak.record(starting(at("09:03"), at("09:02")), at("09:01:30"))
  oak.give_order(false, at("09:01:30"))
  expect oak.order == :prepare
}

test "a host whose new start the provider hasn't given yet still gets its paid hour" {
  var oak = Host(settings(2))
  gone_off = stopped(at("09:00"), at("07:07"), at("08:05"))
  expect oak.answer(gone_off) == :stop
  expect oak.answer(ready(at("09:03"), at("07:07"))) == :accept
  expect oak.answer(ready(at("09:05"), at("09:02"))) == :accept
  expect oak.answer(ready(at("09:57"), at("09:02"))) == :drain
}

test "a host that's stopped while it starts is only started again if it's needed" {
  var oak = Host(settings(2))
  is_needed = each(false, true)
  expect oak.answer(starting(at("09:01"), at("09:00"))) == :prepare
  gone_off = stopped(at("09:03"), at("09:00"), at("09:02"))
  expect oak.answer(gone_off, is_needed) == if is_needed { :prepare } else { :stop }
}

test "a start that may have been asked for gets its paid hour" {
  var oak = Host(settings(2))
  gone_off = stopped(at("09:03"), at("08:00"), at("08:58"))
  expect oak.answer(gone_off, is_needed: true) == :prepare
  expect oak.answer(Report { ..gone_off, at: at("09:04") }) == :prepare
}

test "a retired host is only silent, and billed, if it was never reported off" with scenarios {
  (is_reported_off, silent_hosts, hours) = each((true, "[]", 1), (false, `["oak"]`, 4))
  with_server(() => {
    oak = office_before_nine(now: "08:59")
    wait_until("09:00")
    expect put_host("oak", 4, price: "1", retired: true).status() == 200
    expect order_for(oak, refusing(at("09:00"), at("08:45"))) == "stop"
    if is_reported_off {
      _ = order_for(oak, stopped(at("09:01"), at("08:45"), at("09:00:30")))
    }

    wait_until("12:00")
    expect hosts_listed_in("silent_hosts") == silent_hosts and hours_billed_from("08:00") == hours
  })
}
