// The codes of airlines and terminals. Each is kept as a small number that can index a table.

// A code is made of the digits and the letters A to Z.
const radix = 36

pub const carrier_count = radix * radix

// A terminal's second character may be missing, which counts as one more choice.
pub const terminal_count = radix * (radix + 1)

type CarrierNumber = u16 where it < carrier_count
type TerminalNumber = u16 where it < terminal_count

// An airline's IATA code, such as BA or U2.
pub type Carrier { internal readonly number: CarrierNumber }

// A terminal's code, such as 5 or 2E.
pub type Terminal { internal readonly number: TerminalNumber }

Carrier is Equal
Terminal is Equal

pub type BadCode = carrier(Text) | terminal(Text)

BadCode is Shown {
  fn text(self) -> Text {
    match self {
      :carrier(code) => "the carrier code \"{code}\" isn't two letters or digits"
      :terminal(code) => "the terminal code \"{code}\" isn't one or two letters or digits"
    }
  }
}

// Reads two letters or digits, in either case.
pub fn Carrier.new(code: Str) -> Carrier fails BadCode {
  if code.size != 2 { fail :carrier(code) }
  first = code[0].to_digit(radix) else fail :carrier(code)
  second = code[1].to_digit(radix) else fail :carrier(code)
  Carrier { number: u16(first * radix + second) }
}

internal spec fn numbered_carrier(number: Int) -> Carrier {
  require 0 <= number < carrier_count

  Carrier { number: u16(number) }
}

internal spec fn numbered_terminal(number: Int) -> Terminal {
  require 0 <= number < terminal_count

  Terminal { number: u16(number) }
}

// Reads one or two letters or digits, in either case.
pub fn Terminal.new(code: Str) -> Terminal fails BadCode {
  if not 1 <= code.size <= 2 { fail :terminal(code) }
  first = code[0].to_digit(radix) else fail :terminal(code)
  second = if code.size == 1 { radix } else { code[1].to_digit(radix) else fail :terminal(code) }
  Terminal { number: u16(first * (radix + 1) + second) }
}

pub Carrier is Shown {
  fn text(self) -> Text { character(@number / radix) + character(@number % radix) }
}

pub Terminal is Shown {
  fn text(self) -> Text {
    (first, second) = (@number / (radix + 1), @number % (radix + 1))
    if second == radix { character(first) } else { character(first) + character(second) }
  }
}

fn character(digit: Int) -> Text { digit.to_radix(radix).upper_ascii() }
