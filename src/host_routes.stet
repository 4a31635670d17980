// The routes with which managers look after hosts.
import codec
import error
import json { Json }
import server/auth
import server/http { Request, Response }
import server/verbs { Verbs }
import ./access { Manager }
import ./billing { Price }
import ./host { Host, Order, Places, Settings, StartupMinutes }
import ./report { Login, Report }
import ./state { database }
import ./terms { Name }

// This bounds the work of planning. Retired hosts don't count.
const max_hosts = 200

pub fn add_routes(edit router: http.Router<Text>) {
  router.read("GET /hosts", list)
  router.write("PUT /hosts/:name", save)
  router.write("POST /hosts/:name/key", issue_key)
  router.write("POST /hosts/:name/log_off", log_off)
}

data HostView {
  name: Text,
  places: Int,
  hourly_price: Price,
  startup_minutes: Int,
  retired: Bool,
  silent: Bool,
  order: Order,
  held_for: List<Text>,
  log_off: List<Text>,
  report: Report?,
}

HostView is Json { writes_null = true }

fn view(name: Str, machine: Host, now: Moment) -> HostView {
  Settings { places, hourly_price, startup_minutes, is_retired } = machine.settings
  HostView {
    name,
    places,
    hourly_price,
    startup_minutes,
    retired: is_retired,
    silent: machine.is_silent(now),
    order: machine.order,
    held_for: machine.holds.map(hold => hold.person),
    log_off: machine.logins_to_log_off(now),
    report: machine.report,
  }
}

data HostList is Json { hosts: List<HostView> }

fn list(_: Manager, request: Request) -> HostList {
  now = Clock.now()
  database.read(request, state => {
    HostList {
      hosts: state.hosts.all().to_list().map(((name, machine)) => view(name, machine, now)),
    }
  })
}

data HostInput is Json {
  places: Places,
  hourly_price: Price,
  startup_minutes: StartupMinutes,
  retired: Bool = false,
}

fn save(manager: Manager, request: Request, name: Name, input: HostInput) -> Response {
  HostInput { places, hourly_price, startup_minutes, retired } = input
  settings = Settings { places, hourly_price, startup_minutes, is_retired: retired }
  database.write(request, manager.by, (state, tx) => {
    var machine = state.hosts.get(name) else Host(settings)
    machine.save_settings(settings)
    state.hosts.put(name, machine)

    in_service = state.hosts.all().values().count(other => not other.settings.is_retired)
    if in_service > max_hosts { fail error.conflict(code: "too_many_hosts") }
    http.json_of(200, view(name, machine, tx.now))
  })
}

// Makes the key that the host's agent signs in with. Its earlier key stops working.
fn issue_key(manager: Manager, request: Request, name: Name) -> Response {
  database.write(request, manager.by, (state, _) => {
    if not state.hosts.has(name) { fail error.not_found() }
    key = auth.new_token()
    state.host_keys.put(name, codec.hex(key.hash))
    http.json(201, json.object().put("host", name).finish()).with_token("key", key)
  })
}

data LogOffInput is Json { login: Login }

// The host's agent is told in the replies to its reports.
fn log_off(manager: Manager, request: Request, name: Name, input: LogOffInput) -> Response {
  database.write(request, manager.by, (state, tx) => {
    var machine = error.found(state.hosts.get(name))
    machine.ask_to_log_off(input.login, tx.now) catch _ {
      fail error.conflict("That host's latest report doesn't list that login.", code: "no_session")
    }

    state.hosts.put(name, machine)
    http.empty(204)
  })
}
