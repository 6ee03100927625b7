// The ids that callers choose. Each can go in a URL as it is.

const name_characters = ascii_set_where(c => c is 'a'..='z' | 'A'..='Z' | '0'..='9' | '-' | '_')

// The id of an issuer or a station. No issuer has the same one as a station.
pub type Name = Text
  where 1 <= it.size <= 48 and it.skip(0, name_characters) == it.size,
    "must have 1 to 48 letters, digits, hyphens or underscores"
