// Machines that stay on while they're told to stop.
import server/scenarios { kill, start }
import ./forecast
import ./host { Order }
import ./outlook
import ./report { Report }
import ./samples { add_shift, at, minutes, off, office, order, ready, refusing, starting, stopped }
import ./scenes {
  add_host, get_costs, has_no_shortage, hosts_listed_in, office_before_nine, only_shortage,
  order_for, put_host, with_server,
}

test "a machine that ignores its order to stop is named, and not counted on until it's off"
    with scenarios {
  is_restarted = each(false, true)
  with_server(() => {
    oak = office_before_nine(starts: "12:00")
    for now in minutes("08:55", "09:29") {
      if is_restarted and now == at("09:02") {
        kill()
        start([])
      }

      expect order_for(oak, refusing(now, at("08:00"))) == "stop"
      if now <= at("09:05") {
        expect has_no_shortage() and hosts_listed_in("stuck_hosts") == "[]"
      } else {
        expect only_shortage() == (1, none, 0) and hosts_listed_in("stuck_hosts") == `["oak"]`
      }
    }

    gone_off = stopped(at("09:30"), at("08:00"), at("09:29:30"))
    expect order_for(oak, gone_off) == "stop"
    expect has_no_shortage() and hosts_listed_in("stuck_hosts") == "[]"
    expect get_costs("00:00", "23:00").int_at("hours") == 2
    for now in minutes("09:31", "11:45") {
      expect order_for(oak, Report { ..gone_off, at: now })
        == if now < at("11:45") { "stop" } else { "prepare" }
    }
  })
}

test "failing and stuck hosts are listed in order, and a silent one is only listed as silent"
    with scenarios {
  with_server(() => {
    (oak, elm) = (office_before_nine(["ann", "bo", "cy"]), add_host("elm", 2, price: "2"))
    (yew, ash) = (add_host("yew", 2), add_host("ash", 2))
    for name in ["yew", "ash"] { expect put_host(name, 2, retired: true).status() == 200 }
    for now in minutes("08:55", "09:10") {
      if now == at("09:07") {
        expect hosts_listed_in("failing_hosts") == `["elm","oak"]`
          and hosts_listed_in("stuck_hosts") == `["ash","yew"]`
      }

      last = min(now, at("08:58"))
      crashed = stopped(now, last - 50s, last - 20s)
      for (failing, stuck, until) in [(oak, yew, "09:10"), (elm, ash, "09:06")] {
        if now > at(until) { continue }
        _ = order_for(failing, crashed)
        expect order_for(stuck, refusing(now, at("08:00"))) == "stop"
      }
    }

    expect hosts_listed_in("failing_hosts") == `["oak"]`
      and hosts_listed_in("stuck_hosts") == `["yew"]`
    expect hosts_listed_in("silent_hosts") == `["ash","elm"]`
  })
}

test "a spare is started in place of a host that never stops" {
  var state = office(["elm", "oak"])
  _ = state.hosts.update("elm", elm => {
    elm.settings = host.Settings { places: 2, hourly_price: 2, startup_minutes: 15 }
  })

  add_shift(edit state, "09:30", "17:00", ["ann"])
  for minute in 0..=15 {
    now = at("08:55") + minute * 1m
    expect order(edit state, "oak", refusing(now, at("08:00"))) == :stop
    expect order(edit state, "elm", off(now)) == if now < at("09:10") { :stop } else { :prepare }
  }
}

type HalfMinutes = Int where 1 <= it <= 12
type Sequel = stops | gets_session | takes_logins | restarts | hangs_starting

// From the end of a paid hour, a machine stays on for some reports, and then does something else.
data Overstay { gaps: List<HalfMinutes>, sequel: Sequel }

// Looks back over the reports that had the machine on, and were answered `stop`, in a row.
fn was_stuck(history: [(Report, Order)]) -> Bool {
  other = history.find_last_where(((news, answer)) => news.phase is :off or answer is not :stop)
  times = history[(other else -1) + 1..].map(((news, _)) => news.at)
  times.any(time => time - times[0] > 600s)
}

// This keeps its own account of what really happened, and checks the orders and warnings by it.
test "a host's places are counted on unless it has ignored stop for over ten minutes" (
  overstays: [Overstay; 4],
) {
  var state = office(["oak"]), history = List<(Report, Order)>()
  add_shift(edit state, "22:00", "23:00", ["ann", "bo", "cy"])
  var started: Moment = at("01:00"), now: Moment = at("01:55")
  for it in overstays {
    var reports: List<Report> = [refusing(now, started)]
    for gap in it.gaps.first_items(20) {
      now += gap * 30s
      reports.push(refusing(now, started))
    }

    now += 1m
    reports.push(match it.sequel {
      :stops => stopped(now, started, now - 1s)
      :gets_session => refusing(now, started, ["zed"])
      :takes_logins => ready(now, started)
      :restarts => ready(now, now)
      :hangs_starting => starting(now, started)
    })

    for news in reports {
      history.push((news, order(edit state, "oak", news)))
      short = forecast.shortages(outlook.survey(state, news.at, at("23:00")), news.at, at("23:00"))
      is_left_out = was_stuck(history) or state.hosts.get("oak")?.is_closed() == true
      expect short.map(shortage => shortage.suitable_places) == [if is_left_out { 0 } else { 2 }]
      expect forecast.faults(state, news.at).stuck_hosts.has("oak") == was_stuck(history)
    }

    if it.sequel is :stops | :restarts { started = now }
    now = started + (now - started + 6m).round_up(1h) - 5m
  }
}
