// A service that starts and drains remote desktop hosts around a tax office's shifts.
//
// A report or a request for a session goes to dispatch.stet. That gets a fresh plan from
// outlook.stet and planner.stet, and host.stet decides what's safe to do about it. Forecasts read
// the same plan further ahead. rentals.stet turns the reports into what costs.stet adds up.
//
// What must never happen, and what stops it:
// - A host is told to stop while it's in use. The claims on `Host` rule that out.
// - Someone is sent to a host that isn't ready, lacks their software or is full. `Host.can_take`
//   says what that means, and `State.rules` is proved to hold every route to it, for their own
//   team.
// - A billing hour is missed or counted twice. `host.is_billed_as_reported` ties a rental to its
//   reports, `State.rules` is proved to keep it once, and `costs.cost_report` to count it once.
//   `Host.latest_rentals` claims that a silent agent doesn't put off the charge.
// - Someone on a shift is turned away while there's room. `dispatch.place` claims that they aren't.
// - Someone is given a place that another shift depends on, while they could have had another.
//   room.stet finds such places for the plan and the gateway, and scarce.tests checks both.
// - Someone is kept from their open session. `dispatch.place` claims that they're never refused,
//   nor given a second one while the first suits them, even just after an outage. outages.stet says
//   which hosts still count then.
// - Someone goes on waiting for a host that won't take logins, while a spare is off or no shortage
//   is listed. proofs/closing.stet says when such a host is closed, and `outlook.survey` claims
//   that the plan does without it. whole_day.tests checks the waits of whole days, whatever their
//   cause.
// - A sound host stays closed because it's never told to open. `dispatch.answer` claims that one
//   with a session is told to accept.
// - Hosts that keep failing to start are tried over and over, while a sound one is off.
//   `planner.drop_laggards` passes them over, and whole_day.tests checks that for each kind of
//   fault.
// - A host that crashes while starting runs up a bill unseen. starts.stet counts its failures, a
//   claim on `Host` spaces out its starts, and `forecast.faults` claims that it's named.
// - A machine that ignores `stop` is billed unseen, or counted on. `forecast.faults` claims that
//   it's named, and `outlook.survey` that it's never booked.
// - A paid hour is thrown away, or an idle one is bought. See the claims on `dispatch.answer`.
// - A pattern undoes what a manager did to one shift, or alters one that has started. `season.save`
//   and `season.remove` claim that they don't, and `State.rules` guards those shifts.
// - Someone is on two shifts at once, however those were entered. `State.rules` is proved to hold
//   every route to that.
// - Someone who is away is planned for, or given a new session. Plans and the gateway only read
//   `State.staffing`, which leaves them out.
// - Someone is logged off without a manager's request that stands. `Host.logins_to_log_off` claims
//   that they aren't, `dispatch.answer` and `dispatch.place` that a request ends when it should,
//   and `State.rules` guards who makes one.
// - A caller does another's work. access.stet refuses that, and `State.rules` guards the data.

import cores
import settings
import system
import server/config
import server/http
import server/saved_state
import ./absence_routes
import ./access
import ./agent_routes
import ./cost_routes
import ./gateway_routes
import ./host_routes
import ./pattern_routes
import ./shift_routes
import ./state { database }
import ./team_routes

fn add_routes(edit router: http.Router<Text>) {
  team_routes.add_routes(edit router)
  shift_routes.add_routes(edit router)
  pattern_routes.add_routes(edit router)
  absence_routes.add_routes(edit router)
  host_routes.add_routes(edit router)
  agent_routes.add_routes(edit router)
  gateway_routes.add_routes(edit router)
  cost_routes.add_routes(edit router)
  router.health("/healthz", () => true)
}

fn main() {
  system.private_file_modes()  // so that this machine's other users can't read what it saves
  host = settings.host("HOST") else "127.0.0.1"
  port = settings.port("PORT") else 8080
  tokens = access.read_tokens()
  http_config = http.Config { max_body: 65_536, logged_params: ["id", "name"] }

  // Check the settings first, since opening the data may upgrade it, and that can't be undone.
  http_config.validate(host)
  with saved_state.Store = database.open() {
    cores.each(config.core_count(port), _ => {
      http.serve(
        host,
        port,
        http_config,
        request => access.sign_in(tokens, request),
        http.coded_errors,
        add_routes,
        store: database.upkeep(),
      )
    })
  }
}
