// The small types that every part of the service shares.

// The name of a team, a person, a host or a piece of software. It's in lower case, so that there's
// only one way to spell it.
pub type Name = Text where is_name(it), "must be 1 to 64 of a-z, 0-9, '.', '_', '@' and '-'"

pub fn is_name(text: Str) -> Bool {
  1 <= text.size <= 64 and text.bytes.all(b => b is 'a'..='z' | '0'..='9' | '.' | '_' | '@' | '-')
}

// A version is part of the name, as in "lacerte-2026".
pub type Software = List<Name> where it.size <= 100

// A time that a caller sends. The range keeps out an unset clock's 1970, which would otherwise be
// billed for.
pub type Time = Moment where earliest <= it < latest, "must be from 2020 to 2099"

const earliest = Moment.from_seconds(1_577_836_800)
pub const latest = Moment.from_seconds(4_102_444_800)

// Claims leave out other moments, since arithmetic on a Moment is clamped at the ends of its range.
pub spec fn is_time(moment: Moment) -> Bool { earliest <= moment < latest }
