// The ways in which people, spreadsheets and scripts write a card.

type Leading = Int where 1 <= it <= 99_999_999_999_999
type Zeros = Int where 0 <= it <= 4
type Decimals = Int where 1 <= it <= 15

// Round numbers are where a zero of the card's own looks like a decimal.
pub data Number { leading: Leading, zeros: Zeros }

pub table NumberStyle | thousands: Str | point: Str {
  plain               | ""             | "."
  english             | ","            | "."
  german              | "."            | ","
  french              | " "            | ","
  swiss               | "'"            | "."
}

pub table Exponent | prefix: Str | width: Size {
  excel            | "E+"        | 2
  python           | "e+"        | 2
  java             | "E"         | 1
}

pub type Spelling =
  | padded(Zeros)
  | grouped(NumberStyle)
  | fixed(NumberStyle, Decimals)
  | scientific(NumberStyle, Decimals, Exponent)
  | one_digit_scientific

pub fn Number.digits(self) -> Text { "{@leading}" + "0".repeat(@zeros) }

pub fn Number.written(self, spelling: Spelling) -> Text {
  digits = @digits()
  power = digits.size - 1
  match spelling {
    :padded(zeros) => "0".repeat(zeros) + digits
    :grouped(style) => in_thousands(digits, style)
    :fixed(style, decimals) => in_thousands(digits, style) + style.point + "0".repeat(decimals)
    :scientific(style, decimals, exponent) => {
      fraction = digits[1..].first_bytes(decimals).pad_end(decimals, '0')
      "{digits[..1]}{style.point}{fraction}{exponent.prefix}{power.zero_pad(exponent.width)}"
    }
    :one_digit_scientific => "{digits[..1]}e+{power.zero_pad(2)}"
  }
}

fn in_thousands(digits: Str, style: NumberStyle) -> Text {
  if digits.size <= 3 { return digits }
  at = digits.size - 3
  in_thousands(digits[..at], style) + style.thousands + digits[at..]
}

pub type Case = as_given | upper | lower

pub table Gap | text: Str {
  nothing     | ""
  space       | " "
  dash        | "-"
  star        | "*"
}

// What's ignored in any card.
pub data Typing { zeros: Zeros, case: Case, gap: Gap }

pub fn Typing.of(self, card: Str) -> Text {
  cased = match @case {
    :as_given => copy card
    :upper => card.upper_ascii()
    :lower => card.lower_ascii()
  }

  ("0".repeat(@zeros) + cased).char_list().map(char => "{char}").join(@gap.text)
}

pub type Letter = a | b | c | d

// A number between its start and stop letters.
pub data Barcode { start: Letter, zeros: Zeros, stop: Letter, typing: Typing }

pub fn Barcode.of(self, digits: Str) -> Text {
  @typing.of("{@start.name}{"0".repeat(@zeros)}{digits}{@stop.name}")
}

test "these are the spellings that exports have" {
  card = Number { leading: 210_041, zeros: 1 }
  expect card.written(:padded(2)) == "002100410"
  expect card.written(:grouped(:english)) == "2,100,410"
  expect card.written(:fixed(:plain, 1)) == "2100410.0"
  expect card.written(:fixed(:german, 2)) == "2.100.410,00"
  expect card.written(:scientific(:plain, 2, :excel)) == "2.10E+06"
  expect card.written(:one_digit_scientific) == "2e+06"
  expect Typing { zeros: 1, case: :lower, gap: :dash }.of("A21") == "0-a-2-1"
}
