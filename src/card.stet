// Card numbers, which tell people apart and are never published. Only what has to see inside a card
// is here.

// The field is private and nothing here returns it, so other modules can compare cards but can't
// print one.
pub type Card { key: List<u8> }

spec fn lowercase_symbols(text: Str) -> [u8] {
  text.bytes
    .filter(byte => byte is '0'..='9' | 'a'..='z' | 'A'..='Z')
    .map(byte => byte.lower_ascii())
}

// A card, and a cell that it's sought in, both have to be reduced by this.
fn symbols_of(text: Str) -> List<u8> {
  text.bytes.filter(byte => byte.is_digit() or byte.is_letter()).lower_ascii()
}

fn without_leading_zeros(symbols: [u8]) -> [u8] { symbols[symbols.skip(0, "0")..] }

// A shorter number between two letters may well be a card of its own.
const min_barcode_digits = 6

// Returns the number between a barcode's start and stop letters, or none if this isn't a barcode.
fn barcode_number(symbols: [u8]) -> [u8]? {
  if symbols.size < 2 or symbols[0] is not 'a'..='d' or symbols.last() is not some('a'..='d') {
    return none
  }

  number = without_leading_zeros(symbols[1..symbols.size - 1])
  if number.size >= min_barcode_digits and number.all(byte => byte.is_digit()) {
    number
  } else {
    none
  }
}

// Returns none if the text has no ASCII letter or digit, since nothing then says who the visitor
// is.
//
// One card that's typed in two ways mustn't count as two people, so case, punctuation, leading
// zeros and a barcode's letters are ignored. Taking two people for one is the safe mistake: it only
// blurs more.
pub fn Card.parse(text: Str) -> Card? {
  spec spelling = lowercase_symbols(text)
  claim (result is none) == spelling.is_empty()

  // The key is all of that spelling but its leading zeros, unless that leaves a barcode. Then it's
  // the digits between the letters, without their own leading zeros.
  spec rest = spelling[spelling.skip(0, "0")..]
  spec inner = if rest.size >= 2 { rest[1..rest.size - 1] } else { [] }
  spec digits = inner[inner.skip(0, "0")..]
  spec is_barcode = digits.size >= 6
    and rest[0] is 'a'..='d'
    and rest[rest.size - 1] is 'a'..='d'
    and every byte in inner { byte is '0'..='9' }
  claim if result is some(card) {
    card.key == if is_barcode { digits } else { rest }
  }

  symbols = symbols_of(text)
  if symbols.is_empty() { return none }
  significant = without_leading_zeros(symbols)
  Card { key: barcode_number(significant) else significant }
}

// However a barcode is typed, it's the same person as its digits alone.
pub proof fn barcode_is_its_digits(
  barcode: Str,
  digits: Str,
  start: u8,
  stop: u8,
  zeros: [Size; 2],
) {
  require digits.size >= 6, digits[0] != '0', every byte in digits.bytes { byte is '0'..='9' }
  require start is 'a'..='d', stop is 'a'..='d'
  require lowercase_symbols(barcode)
    == repeated_byte('0', zeros[0]) + [start] + repeated_byte('0', zeros[1]) + digits.bytes + [stop]
  claim Card.parse(barcode) == Card.parse(digits)
}

// A shorter card would turn up by chance, as card 30 does in 30 minutes.
const min_sought_size = 6

// Returns whether publishing the text would give the card away.
pub fn Card.is_shown_in(self, text: Str) -> Bool {
  // The claim on what's published calls this too, so its meaning is spelled out here.
  claim result == (@key.size >= 6 and lowercase_symbols(text).contains(@key))

  @key.size >= min_sought_size and symbols_of(text).contains(@key)
}
