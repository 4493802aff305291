const characters = "0123456789ABCDEFGHIJKLMNOPQRSTUVWXYZ"

fn single_codes() -> List<Text> { characters.char_list().map(c => "{c}") }

fn double_codes() -> List<Text> {
  single_codes().flat_map(first => single_codes().map(second => first + second))
}

// A number without a code could make a rule seem to win a connection that can't exist.
test "carrier codes and their numbers match one to one" {
  expect double_codes().map(code => Int(Carrier(code).number)).sorted()
    == List.filled_by(carrier_count, i => i)
}

test "terminal codes and their numbers match one to one" {
  expect (single_codes() + double_codes()).map(code => Int(Terminal(code).number)).sorted()
    == List.filled_by(terminal_count, i => i)
}

test "a code is read in either case, and prints in capitals" {
  for code in double_codes() { expect "{Carrier(code.lower_ascii())}" == code }
  for code in single_codes() + double_codes() { expect "{Terminal(code.lower_ascii())}" == code }
}

test "each airport and country has its own number, in either case, and prints in capitals" {
  letters = single_codes()[10..].list()
  countries = letters.flat_map(first => letters.map(second => first + second))
  airports = countries.flat_map(start => letters.map(last => start + last))
  expect countries.map(code => Int(Country(code).number)) == List.filled_by(country_count, i => i)
  expect airports.map(code => Int(Airport(code).number)) == List.filled_by(airport_count, i => i)
  for code in countries { expect "{Country(code.lower_ascii())}" == code }
  for code in airports { expect "{Airport(code.lower_ascii())}" == code }
  expect Airport("jfk") == Airport("JFK") and Country("us") == Country("US")
}

test "a malformed airport code is refused" {
  code = each("JF", "KJFK", "JF1", "", "JF ", "@FK", "J[K", "`FK", "JF\{", "Jé")
  expect Airport(code) fails :airport(_)
}

test "a malformed country code is refused" {
  code = each("USA", "U", "U2", "", " S", "é")
  expect Country(code) fails :country(_)
}

test "a malformed carrier code is refused" {
  code = each("", "B", "BAW", "B ", "-A", "é")
  expect Carrier(code) fails :carrier(_)
}

test "a malformed terminal code is refused" {
  code = each("", " ", "T2E", "2 ", "-2", "é")
  expect Terminal(code) fails :terminal(_)
}

test "a refusal quotes the code" {
  expect "{BadCode.carrier("BAW")}" == `the carrier code "BAW" isn't two letters or digits`
  expect "{BadCode.terminal("")}" == `the terminal code "" isn't one or two letters or digits`
  expect "{BadCode.airport("KJFK")}" == `the airport code "KJFK" isn't three letters`
  expect "{BadCode.country("USA")}" == `the country code "USA" isn't two letters`
}
