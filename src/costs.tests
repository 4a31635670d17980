// The cost report, across changes of price and crashes. rentals.tests has what's billed and why.
import tasks
import server/scenarios { power_loss, start, wait }
import ./report { Report }
import ./samples { at, off, ready, stopped }
import ./scenes { add_host, get_costs, put_host, send_report, wait_until, with_server }

test "each started hour is charged once, at the price when its rental began" with scenarios {
  with_server(() => {
    (oak, elm) = (add_host("oak", 2, price: "0.376"), add_host("elm", 2, price: "2"))
    _ = send_report(oak, ready(at("09:00"), at("08:30")))
    _ = send_report(elm, ready(at("09:00"), at("08:59")))
    _ = put_host("oak", 2, price: "1")

    wait_until("09:40")
    gone_off = stopped(at("09:40"), at("08:30"), at("09:31"))
    for news in [gone_off, gone_off, Report { ..gone_off, at: at("09:41") }] {
      _ = send_report(oak, news)
    }

    wait_until("09:50")
    _ = send_report(oak, ready(at("09:50"), at("09:45")))
    power_loss()
    start([])

    wait_until("10:10")
    day = get_costs("00:00", "23:00")
    expect day.json_at("hosts")
      == `[{"host":"elm","hours":2,"cost":4.0000},{"host":"oak","hours":3,"cost":1.7520}]`
    expect day.int_at("hours") == 5 and day.json_at("cost") == "5.7520"
    expect get_costs("00:00", "09:30").int_at("hours") == 2
    expect get_costs("09:30", "23:00").int_at("hours") == 3
    expect get_costs("23:00", "09:30").status() == 400
    expect oak.get("/costs?from={at("00:00")}&to={at("23:00")}").status() == 403
  })
}

test "the cost report has the provider's times once they come, with a crash in between"
    with scenarios {
  clock_error = each(-110s, 110s)
  with_server(() => {
    oak = add_host("oak", 2)
    for (clock, news) in [
      ("09:28", ready(at("09:28"), at("08:30"))),
      ("09:32", off(at("09:32"))),
      ("09:33", stopped(at("09:33"), at("08:30"), at("09:29"))),
      ("12:00", ready(at("12:00"), at("08:30"))),
      ("12:04", ready(at("12:04"), at("11:59"))),
      ("13:00", stopped(at("13:00"), at("11:59"), at("12:59:30"))),
    ] {
      wait_until(clock)
      expect send_report(oak, Report { ..news, at: news.at + clock_error }).status() == 200
      power_loss()
      start([])
    }

    expect get_costs("00:00", "11:59").int_at("hours") == 1
    expect get_costs("11:59", "23:00").int_at("hours") == 2
  })
}

test "whatever fails while a restart is reported, both rentals are charged once" with scenarios {
  with_server(() => {
    oak = add_host("oak", 2)
    _ = send_report(oak, ready(at("08:59"), at("08:30")))
    _ = simulate(
      () => tasks.map_index(2, _ => send_report(oak, ready(Clock.now(), at("08:59:30"))))
    )
    wait(1s)
    expect send_report(oak, ready(Clock.now(), at("08:59:30"))).status() == 200
    expect get_costs("08:00", "09:00").int_at("hours") == 2
  })
}
