import ./samples

test "the plain version gives the answers that were worked out by hand" {
  for (connection, rule) in samples.cases() {
    expect lookup(samples.rules(), connection)?.rule == rule
  }
}
