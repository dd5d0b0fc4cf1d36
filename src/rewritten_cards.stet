// Cards that an export has damaged by treating them as numbers.

// Returns whether a spreadsheet or a script seems to have taken the card for a number, and written
// it as 2100417.0 or 2.10042E+13. That would pass for another person than the same card written
// plainly.
//
// It can't be mended. An exponent often comes with lost digits, and the zeros after a point may be
// the card's own, as in 2.100.000.
pub fn is_rewritten_number(text: Str) -> Bool {
  number = text.trim().lower_ascii().replace(",", ".")
  if number.has('e') {
    // Without a point or a plus, as in 12e34, it's an ordinary card in hexadecimal.
    return number.to_float() is not none and (number.has('.') or number.has('+'))
  }

  (whole, some(fraction)) = number.cut_last('.') else return false
  fraction.parse_digits(10) == 0 and not whole.bytes.any(byte => byte.is_letter())
}
