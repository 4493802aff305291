const characters = "0123456789ABCDEFGHIJKLMNOPQRSTUVWXYZ"

fn single_codes() -> List<Text> { characters.char_list().map(c => "{c}") }

fn double_codes() -> List<Text> {
  single_codes().flat_map(first => single_codes().map(second => first + second))
}

// A number without a code could make a rule seem to win a connection that can't exist.
test "carrier codes and their numbers match one to one" {
  expect double_codes().map(code => Int(Carrier(code).number)).sorted()
    == List.filled_by(carrier_count, i => i)
}

test "terminal codes and their numbers match one to one" {
  expect (single_codes() + double_codes()).map(code => Int(Terminal(code).number)).sorted()
    == List.filled_by(terminal_count, i => i)
}

test "a code is read in either case, and prints in capitals" {
  for code in double_codes() { expect "{Carrier(code.lower_ascii())}" == code }
  for code in single_codes() + double_codes() { expect "{Terminal(code.lower_ascii())}" == code }
}

test "a malformed carrier code is refused" {
  code = each("", "B", "BAW", "B ", "-A", "é")
  expect Carrier(code) fails :carrier(_)
}

test "a malformed terminal code is refused" {
  code = each("", " ", "T2E", "2 ", "-2", "é")
  expect Terminal(code) fails :terminal(_)
}

test "a refusal quotes the code" {
  expect "{BadCode.carrier("BAW")}" == `the carrier code "BAW" isn't two letters or digits`
  expect "{BadCode.terminal("")}" == `the terminal code "" isn't one or two letters or digits`
}
