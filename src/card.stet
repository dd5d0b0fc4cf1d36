// Card numbers, which tell people apart and are never published.

// The field is private and nothing here returns it, so other modules can compare cards but can't
// print one.
pub type Card { key: List<u8> }

spec fn lowercase_symbols(text: Str) -> [u8] {
  text.bytes
    .filter(byte => byte is '0'..='9' | 'a'..='z' | 'A'..='Z')
    .map(byte => byte.lower_ascii())
}

// Returns none if the text has no ASCII letter or digit, since nothing then says who the visitor
// is.
//
// One card that's typed in two ways mustn't count as two people, so case, punctuation and leading
// zeros are ignored. Taking two people for one is the safe mistake: it only blurs more.
pub fn Card.parse(text: Str) -> Card? {
  spec spelling = lowercase_symbols(text)
  claim (result is none) == spelling.is_empty()

  // The key is all of that spelling but its leading zeros.
  claim if result is some(card) {
    card.key.first() != '0'
      and spelling == repeated_byte('0', spelling.size - card.key.size) + card.key
  }

  symbols = text.bytes.filter(byte => byte.is_digit() or byte.is_letter())
  if symbols.is_empty() { return none }
  Card { key: symbols[symbols.skip(0, "0")..].lower_ascii() }
}

expect Card.parse("a1234") == Card.parse(each("A1234", " a 12-34 ", "00A1234"))
expect Card.parse("a1234") != Card.parse(each("b1234", "a12340", "a01234", "1234"))
expect Card.parse("0") is not none
expect Card.parse(each("", " ", "--")) is none
