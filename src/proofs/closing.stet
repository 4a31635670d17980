// When a host is closed, in terms of all that it has ever reported and been told.
//
// A history has the host as it stood after each report had been answered, oldest first.
part of host

// **A host is closed just when it went on refusing logins for more than three minutes while it was
// told to accept them, and has refused them ever since.**
pub proof fn closed_just_when_overdue(history: [Host], latest: Int) {
  require is_history(history) and 0 <= latest < history.size
  claim history[latest].is_closed() == any last in 0..=latest {
    any first in 0..=last { is_overdue(history, first, last, latest) }
  }

  only_if_overdue(history, latest)
  prove every last in 0..=latest {
    every first in 0..=last {
      if is_overdue(history, first, last, latest) { history[latest].is_closed() }
    }
  } by {
    waits_from(history, first, last, latest, latest)
  }
}

// It begins with a new host, which has no report.
spec fn is_history(history: [Host]) -> Bool {
  history.size > 0
    and history[0].report is none
    and history[0].opening is :in_order
    and every i in 1..history.size { opening_follows(history[i - 1], history[i]) }
}

spec fn is_overdue(history: [Host], first: Int, last: Int, latest: Int) -> Bool {
  0 <= first <= last <= latest < history.size
    and (every i in first..=latest { history[i].is_refusing() })
    and (every i in first..last { history[i].order is :accept })
    and history[last].reported_at() - history[first].reported_at() > 3m
}

proof fn only_if_overdue(history: [Host], latest: Int) {
  require is_history(history) and 0 <= latest < history.size
  decreases latest
  claim if history[latest].is_closed() {
    any last in 0..=latest {
      any first in 0..=last { is_overdue(history, first, last, latest) }
    }
  }

  if latest == 0 { return }
  only_if_overdue(history, latest - 1)
  waits_since_a_report(history, latest - 1)
}

// Returns the first of the reports up to this one that were refusals, answered with `accept`.
spec fn wait_began(history: [Host], latest: Int) -> Int {
  decreases latest

  if 0 < latest < history.size and history[latest].opening is :awaited(_) {
    wait_began(history, latest - 1)
  } else {
    latest
  }
}

proof fn waits_since_a_report(history: [Host], latest: Int) {
  require is_history(history) and 0 <= latest < history.size
  decreases latest

  spec first = wait_began(history, latest)
  claim 0 <= first <= latest
  claim history[latest].refusing_since() == history[first].reported_at()
  claim history[latest].refusing_since() <= history[latest].reported_at()
  claim every i in first..latest { history[i].is_refusing() and history[i].order is :accept }

  if latest > 0 { waits_since_a_report(history, latest - 1) }
}

proof fn waits_from(history: [Host], first: Int, last: Int, latest: Int, at: Int) {
  require is_history(history) and is_overdue(history, first, last, latest) and first <= at <= latest
  decreases at
  claim history[at].is_closed()
    or (at < last and history[at].refusing_since() <= history[first].reported_at())

  if at == first {
    waits_since_a_report(history, at)
  } else {
    waits_from(history, first, last, latest, at - 1)
  }
}
