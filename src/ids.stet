// The ids that callers choose. Each can go in a URL as it is.

const name_characters = ascii_set_where(c => c is 'a'..='z' | 'A'..='Z' | '0'..='9' | '-' | '_')

// The id of an issuer or a station. No issuer has the same one as a station.
pub type Name = Text
  where 1 <= it.size <= 48 and it.skip(0, name_characters) == it.size,
    "must have 1 to 48 letters, digits, hyphens or underscores"

// A station's own number for a charge.
pub type ChargeId = Name

const card_characters = ascii_set_where(c => c is 'A'..='Z' | '0'..='9' | '-')

// What a station reads from a card. Lower case is refused, so that a blocked card can't come back
// under another spelling.
pub type CardId = Text
  where 1 <= it.size <= 36 and it.skip(0, card_characters) == it.size,
    "must have 1 to 36 capital letters, digits or hyphens"
