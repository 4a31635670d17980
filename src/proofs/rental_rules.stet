// What rentals.stet has to do, in terms that don't share its code.
part of host

// **A host's latest rental has the provider's times,** whatever the agent's clock says.
pub spec fn is_billed_as_reported(before: Host, news: Report, now: Moment, after: Host) -> Bool {
  is_charged_while_on(before, news, now, after)
    and has_providers_start(before, news, now, after)
    and has_providers_stop(before, news, after)
    and leaves_room_for_stop(before, news, now, after)
    and is_uncharged_while_off(before, after)
    and keeps_real_stop(before, news, after)
}

// Once reports that a machine is off have spanned more than ten minutes, its stop is real. A rental
// with a real stop never runs on, unless the machine was reported back on by then.
spec fn keeps_real_stop(before: Host, news: Report, after: Host) -> Bool {
  first_off = if news.phase is :off { some(before.off_since else news.at) } else { none }
  if after.off_since != first_off { return false }
  latest = after.rental else return true
  if is_long_off(before, news) {
    return latest.earliest_stop is none and not latest.is_running
  }

  was = before.rental else return true
  is_revived = was.earliest_stop is none
    and not was.is_running
    and latest.is_running
    and latest.started == was.started
  not is_revived or (before.back_on_at is some(since) and since <= was.until)
}

spec fn is_long_off(before: Host, news: Report) -> Bool {
  news.phase is :off and before.off_since is some(first) and news.at - first > 10m
}

// When a machine that was off comes on, its charge doesn't reach back past the report that it was
// off, by more than a provider may lag.
spec fn is_uncharged_while_off(before: Host, after: Host) -> Bool {
  latest = after.running_rental() else return true
  was_on = before.running_rental() is not none or before.back_on_at is not none
  was_on or latest.started >= before.heard_at - 10m
}

// The only exception is the ten minutes for which a new start is waited for.
spec fn is_charged_while_on(before: Host, news: Report, now: Moment, after: Host) -> Bool {
  is_charged = after.rental is some(latest) and latest.is_running
  is_awaited = after.back_on_at is some(since)
    and since == (before.back_on_at else now)
    and now <= since + 10m
    and before.running_rental() is none
  (is_charged or is_awaited) == (news.phase is not :off)
}

// A later start begins a rental at today's price, unless it corrects the last. Nothing else does,
// unless a machine has been back on for ten minutes without one.
spec fn has_providers_start(before: Host, news: Report, now: Moment, after: Host) -> Bool {
  latest = after.rental else return before.rental is none and news.started_at is none
  is_begun = news.started_at == latest.started and latest.price == before.settings.hourly_price
  was = before.rental else return is_begun
  if news.started_at is some(started)
      and billing.is_new_start(was, started)
      and not is_correction(before, was, started) {
    return is_begun
  }

  (latest.started == was.started and latest.price == was.price)
    or (before.back_on_at is some(since) and now > since + 10m and latest.started == since)
}

// The start is up to ten minutes after the rental's first. The report before had that rental
// starting, or gave this same time.
spec fn is_correction(before: Host, was: Rental, started: Moment) -> Bool {
  started <= was.started + 10m
    and before.report is some(previous)
    and ((previous.phase is :starting and was.is_running) or previous.started_at == started)
}

// A rental ends at the stop that the provider gives for it, unless it was sure to have run longer.
// Nothing else shortens it.
spec fn has_providers_stop(before: Host, news: Report, after: Host) -> Bool {
  latest = after.rental else return news.stopped_at is none
  stop = if news.stopped_at is some(time)
      and (time > latest.started or news.started_at == latest.started) {
    some(time)
  } else {
    none
  }

  if before.rental is some(was) and was.started == latest.started {
    if stop is some(time) { return latest.until == max(time, was.sure_until()) }
    return latest.until >= was.until
  }

  stop is none or latest.until == stop
}

// A report never takes a rental into the future. It makes it sure up to the provider's times or,
// while it's running, up to ten minutes ago, and no further unless the machine has long been off.
spec fn leaves_room_for_stop(before: Host, news: Report, now: Moment, after: Host) -> Bool {
  latest = after.rental else return true
  given = max(latest.started, news.stopped_at else news.started_at else latest.started)
  sure = if latest.is_running { max(given, now - 10m) } else { given }
  (was_sure, was_until) = if before.rental is some(was) {
    (was.sure_until(), was.until)
  } else {
    (given, given)
  }

  latest.until <= max(max(given, now), was_until)
    and (latest.sure_until() <= max(sure, was_sure) or is_long_off(before, news))
    and (not latest.is_running or latest.sure_until() >= now - 10m)
}

// The last rental has gone on throughout, or else it's kept as it was and another began at `since`.
spec fn is_charged_again(last: Rental, since: Moment, rentals: [Rental]) -> Bool {
  if last.earliest_stop is none and billing.is_new_start(last, since) {
    rentals.size == 2
      and rentals[0] == last
      and rentals[1].started == since
      and rentals[1].is_running
  } else {
    rentals.size == 1 and rentals[0].continues(last) and rentals[0].is_running
  }
}
