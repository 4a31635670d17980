// Managers' requests to log people off a host.
part of host

// `login` has its case folded. Unlike a name on a shift, it may have letters that aren't ASCII.
pub data LogOff { login: Text, asked_at: Moment }

const log_off_time = 5m

fn LogOff.stands(self, now: Moment) -> Bool { now - @asked_at < log_off_time }

// A manager asked for this login, whatever its case, less than five minutes ago, and nothing has
// ended that request since.
pub spec fn Host.has_request(self, login: Str, now: Moment) -> Bool {
  any it in @log_offs {
    it.login == unicode.fold_simple(login) and now - it.asked_at < 5m
  }
}

// `after` has just those of the requests that this report doesn't end.
pub spec fn log_offs_follow(before: Host, news: Report, now: Moment, after: Host) -> Bool {
  (every it in after.log_offs { before.log_offs.has(it) }) and every it in before.log_offs {
    after.log_offs.has(it)
      == (now - it.asked_at < 5m
        and any login in news.sessions { unicode.fold_simple(login) == it.login })
  }
}

pub data NoSession {}

// Makes a request that covers all of a login's sessions here, or renews the one that there is.
pub fn Host.ask_to_log_off(edit self, login: Str, now: Moment) {
  spec folded = unicode.fold_simple(login)
  claim succeeds == any it in (old self).logins() { unicode.fold_simple(it) == folded }
  claim identical(self, Host { ..old self, log_offs: @log_offs })
  claim if succeeds { @log_offs.has(LogOff { login: folded, asked_at: now }) }

  // No other login gains or loses a request.
  claim every it: LogOff {
    it.login == folded or @log_offs.has(it) == (old @log_offs).has(it)
  }

  asked = LogOff { login: unicode.fold_simple(login), asked_at: now }
  if not @logins().any(it => unicode.fold_simple(it) == asked.login) { fail NoSession {} }
  @log_offs.retain(other => other.login != asked.login)
  @log_offs.push(asked)
}

pub fn Host.is_logging_off(self, login: Str, now: Moment) -> Bool {
  @leaving(now).has(unicode.fold_simple(login))
}

pub fn Host.cancel_log_off(edit self, login: Str) {
  folded = unicode.fold_simple(login)
  @log_offs.retain(it => it.login != folded)
}

// Returns what the agent is to log off, spelled and ordered as in its latest report.
pub fn Host.logins_to_log_off(self, now: Moment) -> List<Text> {
  // **An agent is only told to log someone off while a manager's request for that login on that
  // host stands,** and then it always is.
  claim every login in result {
    @has_request(login, now) and any it in @logins() { it == login }
  }

  claim every login in @logins() { result.has(login) or not @has_request(login, now) }

  leaving = @leaving(now)
  if leaving.is_empty() { return [] }
  var found = Set<Text>()
  for done, login in @logins() {
    invariant every it in found { leaving.has(unicode.fold_simple(it)) and @logins().has(it) }
    invariant every it in @logins()[..done] {
      found.has(it) or not leaving.has(unicode.fold_simple(it))
    }

    if leaving.has(unicode.fold_simple(login)) { found.add(login) }
  }

  found.into_list()
}

// Returns whose each session is, apart from those that are being logged off. Plans go by this, but
// it's never safe to stop a host or give a place away on it.
pub fn Host.lasting_sessions(self, now: Moment) -> List<Text> {
  claim every person in result {
    any login in @logins() {
      login.lower_ascii() == person and not @has_request(login, now)
    }
  }

  claim every login in @logins() { @has_request(login, now) or result.has(login.lower_ascii()) }

  leaving = @leaving(now)
  if leaving.is_empty() { return @sessions() }
  @logins()
    .filter(login => not leaving.has(unicode.fold_simple(login)))
    .map(login => login.lower_ascii())
}

fn Host.logins(self) -> [Login] { (@report else return []).sessions }

// Returns the folded login of each request that stands.
fn Host.leaving(self, now: Moment) -> Set<Text> {
  claim every login: Text {
    result.has(login) == any it in @log_offs { it.login == login and now - it.asked_at < 5m }
  }

  Set.of(@log_offs.filter(it => it.stands(now)).map(it => it.login))
}

// A request that has ended is dropped, so that it can't cover a later session.
fn Host.log_offs_after(self, news: Report, now: Moment) -> List<LogOff> {
  if @log_offs.is_empty() { return [] }
  listed = Set.of(news.sessions.map(login => unicode.fold_simple(login)))
  @log_offs.filter(it => it.stands(now) and listed.has(it.login))
}
