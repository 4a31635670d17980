// Finds that a host is closed. proofs/closing.stet shows what that means over all of its reports.
part of host

// Whether a host opens when it's told to accept, going by its reports.
type Opening =
  | in_order
  | awaited(since: Moment)  // Every report from then until the latest refused, and got `accept`.
  | closed                  // That went on for too long.

// The longest that a host may go on refusing logins, while it's told to accept them.
const opening_time = 3m

// A closed host is up, but won't take logins although it was told to.
pub fn Host.is_closed(self) -> Bool { @opening is :closed }

// The host still has the report before `news`, and the order that answered that one.
fn Host.opening_after(self, news: Report) -> Opening {
  if not news.refuses_logins() { return :in_order }
  if @is_closed() { return :closed }
  previous = @report else return :in_order
  if not previous.refuses_logins() or @order is not :accept { return :in_order }

  since = if @opening is :awaited(first) { first } else { previous.at }
  if news.at - since > opening_time { :closed } else { :awaited(since) }
}

// How one more report moves the wait for a host to take logins.
pub spec fn opening_follows(before: Host, after: Host) -> Bool {
  is_waiting = before.is_refusing() and before.order is :accept
  is_overdue = is_waiting and after.reported_at() - before.refusing_since() > 3m
  is_closed = after.is_refusing() and (before.is_closed() or is_overdue)
  is_awaited = after.is_refusing() and is_waiting and not is_closed
  after.report is not none
    and (before.report is none or before.reported_at() < after.reported_at())
    and after.is_closed() == is_closed
    and (after.opening is :awaited(_)) == is_awaited
    and (not is_awaited or after.refusing_since() == before.refusing_since())
}

spec fn Host.is_refusing(self) -> Bool {
  @report is some(latest) and latest.phase is :ready and not latest.accepts_logins
}

spec fn Host.reported_at(self) -> Moment {
  if @report is some(latest) { latest.at } else { Moment.epoch() }
}

spec fn Host.refusing_since(self) -> Moment {
  if @opening is :awaited(since) { since } else { @reported_at() }
}
