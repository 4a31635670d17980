// The terms that only outlook.stet's helpers and loops need.
part of outlook

// A host offers all of its places, unless it's closed, stuck, retired or out of touch.
spec fn is_supply_of(offered: Supply, machine: Host, is_in_touch: Bool) -> Bool {
  is_left_out =
    machine.is_closed() or machine.is_stuck() or machine.settings.is_retired or not is_in_touch
  offered.free_at.is_sorted()
    and offered.free_at.size == if is_left_out { 0 } else { machine.settings.places }
}

spec fn is_idle_if_it_may_stop(offered: Supply, machine: Host, now: Moment) -> Bool {
  offered.startup == machine.startup()
    and (offered.is_idle(now, now + 5m) or not is_time(now) or not machine.may_stop(now))
}

spec fn is_offered_at_once(offered: Supply, machine: Host, is_in_touch: Bool, now: Moment) -> Bool {
  not is_free_to_start(machine, is_in_touch, now)
    or (offered.free_at.first() == now and offered.earliest_start == now)
}

spec fn is_marked(installed: Map<Text, List<Bool>>, name: Str, at: Int) -> Bool {
  installed.get(name) is some(is_on) and is_on.get(at) == true
}

spec fn are_ahead(stays: Map<Text, Stay>, now: Moment) -> Bool {
  every _, stay in stays { stay.until >= now and (stay.until > now or not is_time(now)) }
}
