// The small types that every part of the service shares.

// The name of a team, a host or a piece of software. It's in lower case, so that there's only one
// way to spell it.
pub type Name = Text where is_name(it), "must be 1 to 64 of a-z, 0-9, '.', '_', '@' and '-'"

pub fn is_name(text: Str) -> Bool {
  1 <= text.size <= 64 and text.bytes.all(b => b is 'a'..='z' | '0'..='9' | '.' | '_' | '@' | '-')
}

// A version is part of the name, as in "lacerte-2026".
pub type Software = List<Name> where it.size <= 100
