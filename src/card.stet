// Card numbers, which tell people apart and are never published.

// The field is private and nothing here returns it, so other modules can compare cards but can't
// print one.
pub type Card { key: List<u8> }

// Returns none if the text has no ASCII letter or digit, since nothing then says who the visitor
// is.
//
// One card that's typed in two ways mustn't count as two people, so case, punctuation and leading
// zeros are ignored. Taking two people for one is the safe mistake: it only blurs more.
pub fn Card.parse(text: Str) -> Card? {
  symbols = text.bytes.filter(byte => byte.is_digit() or byte.is_letter())
  if symbols.is_empty() { return none }
  Card { key: symbols[symbols.skip(0, "0")..].lower_ascii() }
}

expect Card.parse("a1234") == Card.parse(each("A1234", " a 12-34 ", "00A1234"))
expect Card.parse("a1234") != Card.parse(each("b1234", "a12340", "a01234", "1234"))
expect Card.parse("0") is not none
expect Card.parse(each("", " ", "--")) is none
