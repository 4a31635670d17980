// Hosts that are up, but go on refusing logins while they're told to accept.
import server/scenarios { TestClient, kill, start }
import ./forecast
import ./outlook
import ./samples {
  add_shift, at, host_for, minutes, off, office, order, ready, refusing, settings, starting,
  stopped,
}
import ./scenes {
  add_host, ask_for_session, get_costs, has_no_shortage, hosts_listed_in, manager,
  office_before_nine, only_shortage, order_for, placement_of, post_log_off, put_host, wait_until,
  with_server,
}

test "a spare is started for a host that won't take logins, which stops after its paid hour"
    with scenarios {
  is_restarted = each(false, true)
  with_server(() => {
    (oak, elm) = (office_before_nine(), add_host("elm", 2, price: "2"))
    for now in minutes("08:55", "08:58") {
      if is_restarted and now == at("08:57") {
        kill()
        start([])
      }

      expect order_for(oak, refusing(now, at("08:45"))) == "accept"
      expect order_for(elm, off(now)) == "stop" and has_no_shortage()
      expect hosts_listed_in("closed_hosts") == "[]"
    }

    expect order_for(oak, refusing(at("08:59"), at("08:45"))) == "accept"
    expect order_for(elm, off(at("08:59"))) == "prepare"
    expect hosts_listed_in("closed_hosts") == `["oak"]`
    expect only_shortage() == (1, some(at("09:09")), 2)
    expect manager().get("/forecast").json_at("hosts")
      == `[{"host":"elm","hours":9,"cost":18.0000}]`

    for now in minutes("09:00", "09:08") {
      expect order_for(oak, refusing(now, at("08:45"))) == "accept"
      expect order_for(elm, starting(now, at("08:59"))) == "prepare"
      expect ask_for_session("ann").text_at("error") == "no_room"
    }

    expect order_for(oak, refusing(at("09:09"), at("08:45"))) == "accept"
    expect order_for(elm, ready(at("09:09"), at("08:59"))) == "accept"
    placed = ask_for_session("ann")
    expect placed.status() == 201 and placed.text_at("host") == "elm"

    for now in minutes("09:10", "09:40") {
      expect order_for(oak, refusing(now, at("08:45")))
        == if now < at("09:40") { "accept" } else { "stop" }
      expect order_for(elm, ready(now, at("08:59"), ["ann"])) == "accept"
    }

    expect hosts_listed_in("closed_hosts") == `["oak"]`
    gone_off = stopped(at("09:41"), at("08:45"), at("09:40:30"))
    expect order_for(oak, gone_off) == "stop" and hosts_listed_in("closed_hosts") == "[]"
    expect get_costs("00:00", "23:00").json_at("hosts.1")
      == `{"host":"oak","hours":1,"cost":1.0000}`
  })
}

test "a closed host's shift is short until the host takes logins" with scenarios {
  with_server(() => {
    oak = office_before_nine()
    for now in minutes("08:55", "09:04") {
      expect order_for(oak, refusing(now, at("08:45"))) == "accept"
      if now >= at("08:59") { expect only_shortage() == (1, none, 0) }
    }

    expect order_for(oak, ready(at("09:05"), at("08:45"))) == "accept" and has_no_shortage()
    expect hosts_listed_in("closed_hosts") == "[]"
    placed = ask_for_session("ann")
    expect placed.status() == 201 and placed.text_at("host") == "oak"
  })
}

test "someone with a session on a closed host keeps it, and needs no other place" with scenarios {
  with_server(() => {
    (oak, elm) = (office_before_nine(["ann", "bo"]), add_host("elm", 2, price: "2"))
    for now in minutes("08:55", "08:59") {
      expect order_for(oak, refusing(now, at("08:45"), ["bo"])) == "accept"
      expect order_for(elm, off(now)) == if now < at("08:59") { "stop" } else { "prepare" }
    }

    expect only_shortage() == (1, some(at("09:09")), 2)
    for now in minutes("09:00", "09:50") {
      expect order_for(oak, refusing(now, at("08:45"), ["bo"])) == "accept"
      back = ask_for_session("bo")
      expect back.status() == 200 and back.text_at("host") == "oak"
    }
  })
}

test "a report that accepts logins begins the wait again" with scenarios {
  with_server(() => {
    (oak, elm) = (office_before_nine(), add_host("elm", 2, price: "2"))
    for now in minutes("08:55", "09:02") {
      news = Report { ..ready(now, at("08:45")), accepts_logins: now == at("08:57") }
      expect order_for(oak, news) == "accept"
      expect order_for(elm, off(now)) == if now < at("09:02") { "stop" } else { "prepare" }
    }
  })
}

test "a host that refuses logins because it was told to drain isn't closed" with scenarios {
  with_server(() => {
    (oak, elm) = (office_before_nine(starts: "11:00"), add_host("elm", 2, price: "2"))
    for now in minutes("08:55", "09:30") {
      expect order_for(oak, refusing(now, at("08:45"), ["zed"])) == "drain"
      expect order_for(elm, off(now)) == "stop" and hosts_listed_in("closed_hosts") == "[]"
    }
  })
}

test "closed hosts are listed in order, and a silent one is only listed as silent" with scenarios {
  with_server(() => {
    (oak, elm) = (office_before_nine(), add_host("elm", 2, price: "2"))
    for now in minutes("08:55", "08:59") {
      for agent in [oak, elm] { _ = order_for(agent, refusing(now, at("08:45"))) }
    }

    expect hosts_listed_in("closed_hosts") == `["elm","oak"]`
      and hosts_listed_in("silent_hosts") == "[]"
    for now in minutes("09:00", "09:03") { _ = order_for(elm, refusing(now, at("08:45"))) }
    expect hosts_listed_in("closed_hosts") == `["elm"]`
      and hosts_listed_in("silent_hosts") == `["oak"]`

    // When reports resume after an outage, plans count on every host, but not on its being open.
    kill()
    wait_until("09:10")
    start([])
    _ = order_for(elm, refusing(at("09:11"), at("08:45")))
    expect hosts_listed_in("closed_hosts") == `["elm","oak"]`
      and hosts_listed_in("silent_hosts") == "[]"
    expect only_shortage() == (1, none, 0)
  })
}

// Oak has zed's forgotten session, and its first `accept` was lost. Returns its agent, at 08:54.
fn after_lost_accept() -> TestClient {
  oak = office_before_nine(now: "08:49")
  expect put_host("oak", 4, price: "1").status() == 200
  for now in [at("08:50"), at("08:54")] {
    expect order_for(oak, refusing(now, at("07:30"), ["zed"])) == "accept"
  }

  expect hosts_listed_in("closed_hosts") == `["oak"]`
  oak
}

test "a host with a forgotten session can open again, after a lost reply has closed it"
    with scenarios {
  with_server(() => {
    oak = after_lost_accept()
    for now in minutes("08:55", "09:00") {
      expect order_for(oak, ready(now, at("07:30"), ["zed"])) == "accept"
      expect hosts_listed_in("closed_hosts") == "[]" and has_no_shortage()
    }

    expect placement_of("ann") == (201, "oak")
  })
}

test "a closed host with a session is told to accept, and gets nobody new, until it's retired"
    with scenarios {
  with_server(() => {
    oak = after_lost_accept()
    for now in minutes("08:55", "09:10") {
      expect order_for(oak, refusing(now, at("07:30"), ["zed"])) == "accept"
    }

    expect hosts_listed_in("closed_hosts") == `["oak"]` and only_shortage() == (1, none, 0)
    expect ask_for_session("ann").text_at("error") == "no_room"
    expect put_host("oak", 4, price: "1", retired: true).status() == 200
    expect order_for(oak, refusing(at("09:11"), at("07:30"), ["zed"])) == "drain"
  })
}

test "a closed host is only drained while its last session is being logged off" with scenarios {
  with_server(() => {
    oak = after_lost_accept()
    wait_until("08:54:30")
    expect post_log_off("oak", "zed").status() == 204
    for now in minutes("08:55", "09:00") {
      expect order_for(oak, refusing(now, at("07:30"), ["zed"]))
        == if now < at("09:00") { "drain" } else { "accept" }
      expect hosts_listed_in("closed_hosts") == `["oak"]`
    }
  })
}

test "someone whose place is held on a closed host is planned for elsewhere, and keeps the hold" {
  var state = office(["elm", "oak"])
  add_shift(edit state, "09:00", "17:00", ["ann"])
  expect order(edit state, "elm", ready(at("09:37"), at("08:45"))) == :accept
  expect host_for(edit state, "ann", "09:37") == "elm"
  for now in [at("09:37:10"), at("09:39"), at("09:40:10")] {
    expect order(edit state, "elm", refusing(now, at("08:45"))) == :accept
    expect order(edit state, "oak", off(now)) == :stop
  }

  now = at("09:40:11")
  expect order(edit state, "elm", refusing(now, at("08:45"))) == :accept
  expect order(edit state, "oak", off(now)) == :prepare
  view = outlook.survey(state, now, at("23:00"))
  expect forecast.shortages(view, now, at("23:00")).map(it => it.short_by) == [1]
  expect view.plan.hosts[0].runs.map(run => run.paid_until) == [at("09:45")]
  expect order(edit state, "elm", refusing(at("09:42"), at("08:45"))) == :stop
}

test "a host is closed after more than three minutes by its reports, however late they come" {
  var oak = Host(settings(2))
  expect oak.answer(refusing(at("08:55"), at("08:45"))) == :accept
  _ = oak.record(refusing(at("08:58"), at("08:45")), at("08:59"))
  expect not oak.is_closed()
  oak.give_order(false, at("08:59"))
  _ = oak.record(refusing(at("08:58") + 1us, at("08:45")), at("08:59"))
  expect oak.is_closed()
}

// Half are refusals, so that those come in runs.
type Said = refuses | refuses_with_session | refuses_after_restart | accepts | is_starting | is_off
type HalfMinutes = Int where 1 <= it <= 8
data Exchange { after: HalfMinutes, said: Said, is_needed: Bool }

// Looks back over all the reports and their answers, for a wait that ran out and hasn't been
// undone.
fn was_closed(history: [(Report, Order)]) -> Bool {
  opened = history.find_last_where(((news, _)) => news.phase is not :ready or news.accepts_logins)
  refusals = history[(opened else -1) + 1..]
  for first in 0..refusals.size {
    for last in first..refusals.size {
      was_told = refusals[first..last].all(((_, order)) => order is :accept)
      if was_told and refusals[last].0.at - refusals[first].0.at > 180s { return true }
    }
  }

  false
}

test "a host is closed just when its whole history says so" (exchanges: List<Exchange>) {
  var oak = Host(settings(2)), history = List<(Report, Order)>()
  var started: Moment = at("08:45"), now: Moment = at("09:30")
  for it in exchanges {
    now += it.after * 30s
    if it.said is :refuses_after_restart { started = now }
    news = match it.said {
      :refuses | :refuses_after_restart => refusing(now, started)
      :refuses_with_session => refusing(now, started, ["zed"])
      :accepts => ready(now, started)
      :is_starting => starting(now, started)
      :is_off => off(now)
    }

    history.push((news, oak.answer(news, it.is_needed)))
    expect oak.is_closed() == was_closed(history)
  }
}
