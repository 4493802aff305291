// The codes of airlines, terminals, airports and countries. Each is kept as a small number that can
// index a table.

// A carrier's or a terminal's code is made of the digits and the letters A to Z.
const radix = 36

// An airport's or a country's has only letters.
const letter_count = 26

pub const carrier_count = radix * radix

// A terminal's second character may be missing, which counts as one more choice.
pub const terminal_count = radix * (radix + 1)

pub const airport_count = letter_count * letter_count * letter_count
pub const country_count = letter_count * letter_count

type CarrierNumber = u16 where it < carrier_count
type TerminalNumber = u16 where it < terminal_count
type AirportNumber = u16 where it < airport_count
type CountryNumber = u16 where it < country_count

// An airline's IATA code, such as BA or U2.
pub type Carrier { internal readonly number: CarrierNumber }

// A terminal's code, such as 5 or 2E.
pub type Terminal { internal readonly number: TerminalNumber }

// An airport's IATA code, such as JFK.
pub type Airport { internal readonly number: AirportNumber }

// A country's code, such as US.
pub type Country { internal readonly number: CountryNumber }

Carrier is Equal
Terminal is Equal
Airport is Equal
Country is Equal

pub type BadCode = carrier(Text) | terminal(Text) | airport(Text) | country(Text)

BadCode is Shown {
  fn text(self) -> Text {
    match self {
      :carrier(code) => "the carrier code \"{code}\" isn't two letters or digits"
      :terminal(code) => "the terminal code \"{code}\" isn't one or two letters or digits"
      :airport(code) => "the airport code \"{code}\" isn't three letters"
      :country(code) => "the country code \"{code}\" isn't two letters"
    }
  }
}

// Reads two letters or digits, in either case.
pub fn Carrier.new(code: Str) -> Carrier fails BadCode {
  if code.size != 2 { fail :carrier(code) }
  first = code[0].to_digit(radix) else fail :carrier(code)
  second = code[1].to_digit(radix) else fail :carrier(code)
  Carrier { number: u16(first * radix + second) }
}

internal spec fn numbered_carrier(number: Int) -> Carrier {
  require 0 <= number < carrier_count

  Carrier { number: u16(number) }
}

internal spec fn numbered_terminal(number: Int) -> Terminal {
  require 0 <= number < terminal_count

  Terminal { number: u16(number) }
}

// Reads one or two letters or digits, in either case.
pub fn Terminal.new(code: Str) -> Terminal fails BadCode {
  if not 1 <= code.size <= 2 { fail :terminal(code) }
  first = code[0].to_digit(radix) else fail :terminal(code)
  second = if code.size == 1 { radix } else { code[1].to_digit(radix) else fail :terminal(code) }
  Terminal { number: u16(first * (radix + 1) + second) }
}

// Reads three letters, in either case.
pub fn Airport.new(code: Str) -> Airport fails BadCode {
  if code.size != 3 { fail :airport(code) }
  Airport { number: read_letters(code) else fail :airport(code) }
}

// Reads two letters, in either case.
pub fn Country.new(code: Str) -> Country fails BadCode {
  if code.size != 2 { fail :country(code) }
  Country { number: read_letters(code) else fail :country(code) }
}

// The numbers are in the alphabetical order of their codes.
internal fn numbered_airport(number: AirportNumber) -> Airport { Airport { number } }

internal fn numbered_country(number: CountryNumber) -> Country { Country { number } }

fn read_letters(code: Str) -> u16? {
  var number = 0
  for byte in code.bytes {
    if not byte.is_letter() { return none }
    number = number * letter_count + Int(byte.lower_ascii() - 'a')
  }

  u16(number)
}

pub Carrier is Shown {
  fn text(self) -> Text { character(@number / radix) + character(@number % radix) }
}

pub Terminal is Shown {
  fn text(self) -> Text {
    (first, second) = (@number / (radix + 1), @number % (radix + 1))
    if second == radix { character(first) } else { character(first) + character(second) }
  }
}

pub Airport is Shown {
  fn text(self) -> Text {
    letter(@number / (letter_count * letter_count))
      + letter(@number / letter_count)
      + letter(@number)
  }
}

pub Country is Shown {
  fn text(self) -> Text { letter(@number / letter_count) + letter(@number) }
}

// Returns the last letter of the code with this number.
fn letter(number: Int) -> Text { character(10 + number % letter_count) }

fn character(digit: Int) -> Text { digit.to_radix(radix).upper_ascii() }
