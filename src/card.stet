// Card numbers, which tell people apart and are never published.

// The field is private and nothing here returns it, so other modules can compare cards but can't
// print one.
pub type Card { key: List<u8> }

spec fn lowercase_symbols(text: Str) -> [u8] {
  text.bytes
    .filter(byte => byte is '0'..='9' | 'a'..='z' | 'A'..='Z')
    .map(byte => byte.lower_ascii())
}

fn letters_and_digits(text: Str) -> List<u8> {
  text.bytes.filter(byte => byte.is_digit() or byte.is_letter())
}

fn without_leading_zeros(symbols: [u8]) -> [u8] { symbols[symbols.skip(0, "0")..] }

// A shorter number between two letters may well be a card of its own.
const min_barcode_digits = 6

// Returns the number between a barcode's start and stop letters, or none if this isn't a barcode.
fn barcode_number(symbols: [u8]) -> [u8]? {
  if symbols.size < 2 or symbols[0] is not 'a'..='d' or symbols.last() is not some('a'..='d') {
    return none
  }

  number = without_leading_zeros(symbols[1..symbols.size - 1])
  if number.size >= min_barcode_digits and number.all(byte => byte.is_digit()) {
    number
  } else {
    none
  }
}

// Returns none if the text has no ASCII letter or digit, since nothing then says who the visitor
// is.
//
// One card that's typed in two ways mustn't count as two people, so case, punctuation, leading
// zeros and a barcode's letters are ignored. Taking two people for one is the safe mistake: it only
// blurs more.
pub fn Card.parse(text: Str) -> Card? {
  spec spelling = lowercase_symbols(text)
  claim (result is none) == spelling.is_empty()

  // The key is all of that spelling but its leading zeros, unless that leaves a barcode. Then it's
  // the digits between the letters, without their own leading zeros.
  spec rest = spelling[spelling.skip(0, "0")..]
  spec inner = if rest.size >= 2 { rest[1..rest.size - 1] } else { [] }
  spec digits = inner[inner.skip(0, "0")..]
  spec is_barcode = digits.size >= 6
    and rest[0] is 'a'..='d'
    and rest[rest.size - 1] is 'a'..='d'
    and every byte in inner { byte is '0'..='9' }
  claim if result is some(card) {
    card.key == if is_barcode { digits } else { rest }
  }

  symbols = letters_and_digits(text).lower_ascii()
  if symbols.is_empty() { return none }
  significant = without_leading_zeros(symbols)
  Card { key: barcode_number(significant) else significant }
}

// However a barcode is typed, it's the same person as its digits alone.
pub proof fn barcode_is_its_digits(
  barcode: Str,
  digits: Str,
  start: u8,
  stop: u8,
  zeros: [Size; 2],
) {
  require digits.size >= 6, digits[0] != '0', every byte in digits.bytes { byte is '0'..='9' }
  require start is 'a'..='d', stop is 'a'..='d'
  require lowercase_symbols(barcode)
    == repeated_byte('0', zeros[0]) + [start] + repeated_byte('0', zeros[1]) + digits.bytes + [stop]
  claim Card.parse(barcode) == Card.parse(digits)
}

expect Card.parse("a1234") == Card.parse(each("A1234", " a 12-34 ", "00A1234"))
expect Card.parse("a1234") != Card.parse(each("b1234", "a12340", "a01234", "1234"))
expect Card.parse("0") is not none

expect Card.parse("123456")
  != Card.parse(each("a123456", "123456b", "e123456b", "a123456e", "aa123456b"))

expect Card.parse("123x456") != Card.parse("a123x456b")
expect Card.parse(each("", " ", "--")) is none

// A shorter card would turn up by chance, as card 30 does in 30 minutes.
const min_sought_size = 6

// Returns whether publishing the text would give the card away.
pub fn Card.is_shown_in(self, text: Str) -> Bool {
  // The claim on what's published calls this too, so its meaning is spelled out here.
  claim result == (@key.size >= 6 and lowercase_symbols(text).contains(@key))

  @key.size >= min_sought_size and letters_and_digits(text).lower_ascii().contains(@key)
}

test "a card is shown by all of its letters and digits, in a row" {
  card = Card.parse("00A21004") else panic("that's a card")
  expect card.is_shown_in(each("a21004", "lost A-21 0045", "ba2é1004"))
  expect not card.is_shown_in(each("", "a2100", "21004", "a21x004", "a021004"))
}

// What gets typed when there's no card. Whoever it stands for may be in the same group under their
// own card, so it can't count as a person.
//
// Commas are ignored in a card, so a list would pass for one long placeholder that matches nothing.
pub type Placeholder = Text
  where not it.has(','), "can't have a comma, so repeat the option for each placeholder",
    Card.parse(it) is not none, "needs an ASCII letter or digit"

const usual_placeholders: List<Text> = [
  "GUEST",
  "VISITOR",
  "N/A",
  "NaN",
  "NULL",
  "NONE",
  "UNKNOWN",
  "0",
  `\N`,
  "NIL",
  "undefined",
  "(blank)",
  "#VALUE!",
  "#REF!",
  "#NAME?",
  "#NUM!",
  "#DIV/0!",
  "#ERROR!",
]

// `own` has those that the library adds.
pub spec fn Card.is_placeholder(self, own: [Placeholder]) -> Bool {
  any text in usual_placeholders + own { Card.parse(text) == self }
}

pub fn placeholder_cards(own: [Placeholder] = []) -> Set<Card> {
  claim every card: Card { result.has(card) == card.is_placeholder(own) }

  texts = usual_placeholders + own
  cards = texts.filter_map(text => Card.parse(text))
  prove every text in texts {
    if Card.parse(text) is some(card) { cards.has(card) }
  }

  Set.of(cards)
}

// Returns whether a spreadsheet or a script seems to have taken the card for a number, and written
// it as 2100417.0 or 2.10042E+13. That would pass for another person than the same card written
// plainly.
//
// It can't be mended. An exponent often comes with lost digits, and the zeros after a point may be
// the card's own, as in 2.100.000.
pub fn is_rewritten_number(text: Str) -> Bool {
  number = text.trim().lower_ascii().replace(",", ".")
  if number.has('e') {
    // Without a point or a plus, as in 12e34, it's an ordinary card in hexadecimal.
    return number.to_float() is not none and (number.has('.') or number.has('+'))
  }

  (whole, some(fraction)) = number.cut_last('.') else return false
  fraction.parse_digits(10) == 0 and not whole.bytes.any(byte => byte.is_letter())
}

expect is_rewritten_number(each("2100417.0", " 2.100.417,00 ", "2.10042E+13", "2e+06", "2.1E7"))
expect not is_rewritten_number(each("2100410", "210041.7", "21.004.170", "2100417.", "210041-0"))
expect not is_rewritten_number(each("12e34", "A21.00", "04.1E.00", "jo.lee+2", ""))
