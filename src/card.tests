expect Card.parse("a1234") == Card.parse(each("A1234", " a 12-34 ", "00A1234"))
expect Card.parse("a1234") != Card.parse(each("b1234", "a12340", "a01234", "1234"))
expect Card.parse("0") is not none

expect Card.parse("123456")
  != Card.parse(each("a123456", "123456b", "e123456b", "a123456e", "aa123456b"))

expect Card.parse("123x456") != Card.parse("a123x456b")
expect Card.parse(each("", " ", "--")) is none

test "a card is shown by all of its letters and digits, in a row" {
  card = Card.parse("00A21004") else panic("that's a card")
  expect card.is_shown_in(each("a21004", "lost A-21 0045", "ba2é1004"))
  expect not card.is_shown_in(each("", "a2100", "21004", "a21x004", "a021004"))
}
