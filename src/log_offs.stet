// Managers' requests to log people off a host.
part of host

// `login` has its case folded. Unlike a name on a shift, it may have letters that aren't ASCII.
pub data LogOff { login: Text, asked_at: Moment }

const log_off_time = 5m

fn LogOff.stands(self, now: Moment) -> Bool { now - @asked_at < log_off_time }

pub data NoSession {}

// Makes a request that covers all of a login's sessions here, or renews the one that there is.
pub fn Host.ask_to_log_off(edit self, login: Str, now: Moment) {
  asked = LogOff { login: unicode.fold_simple(login), asked_at: now }
  if not @logins().any(it => unicode.fold_simple(it) == asked.login) { fail NoSession {} }
  @log_offs.retain(other => other.login != asked.login)
  @log_offs.push(asked)
}

pub fn Host.is_logging_off(self, login: Str, now: Moment) -> Bool {
  @leaving(now).has(unicode.fold_simple(login))
}

pub fn Host.cancel_log_off(edit self, login: Str) {
  folded = unicode.fold_simple(login)
  @log_offs.retain(it => it.login != folded)
}

// Returns what the agent is to log off, spelled and ordered as in its latest report.
pub fn Host.logins_to_log_off(self, now: Moment) -> List<Text> {
  leaving = @leaving(now)
  if leaving.is_empty() { return [] }
  var found = Set<Text>()
  for login in @logins() {
    if leaving.has(unicode.fold_simple(login)) { found.add(login) }
  }

  found.into_list()
}

// Returns whose each session is, apart from those that are being logged off. Plans go by this, but
// it's never safe to stop a host or give a place away on it.
pub fn Host.lasting_sessions(self, now: Moment) -> List<Text> {
  leaving = @leaving(now)
  if leaving.is_empty() { return @sessions() }
  @logins()
    .filter(login => not leaving.has(unicode.fold_simple(login)))
    .map(login => login.lower_ascii())
}

fn Host.logins(self) -> [Login] { (@report else return []).sessions }

// Returns the folded login of each request that stands.
fn Host.leaving(self, now: Moment) -> Set<Text> {
  Set.of(@log_offs.filter(it => it.stands(now)).map(it => it.login))
}

// A request that has ended is dropped, so that it can't cover a later session.
fn Host.log_offs_after(self, news: Report, now: Moment) -> List<LogOff> {
  if @log_offs.is_empty() { return [] }
  listed = Set.of(news.sessions.map(login => unicode.fold_simple(login)))
  @log_offs.filter(it => it.stands(now) and listed.has(it.login))
}
