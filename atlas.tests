import ./tests/samples { airports, place }

test "an airport may be listed again, but only with the same country" {
  expect Atlas(airports(["JFK US", "DUB IE"])) succeeds
  expect Atlas(airports(["JFK US", "DUB GB", "BOS GB"])) fails Contradiction { airport }
    and airport == Airport("DUB")
}

test "the atlas has the listed airports and their countries" {
  atlas = Atlas(airports())
  expect ["JFK", "GB", "LAX", "UK"].map(code => atlas.has(place(code)))
    == [true, true, false, false]
}

test "airports share a zone unless a place tells them apart, whatever the list's order" {
  list = airports(["LAX US", "AAA AA", "ZZZ ZZ"])
  atlas = Atlas(each(list, list.reversed()))
  named = ["US", "JFK", "IE", "DUB", "AAA", "ZZ"].map(code => place(code))
  zoning = Zoning(atlas, Set.of(named))
  expect named.map(place => zoning.zones_of(place))
    == [(3, 4), (4, 4), (2, 2), (2, 2), (1, 1), (5, 5)]

  table = zoning.table()
  expect ["AAA", "DUB", "BOS", "LAX", "JFK", "ZZZ", "DEL", "SFO"].map(
    code => Int(table.zone(Airport(code)))
  ) == [1, 2, 3, 3, 4, 5, 0, 0]
  expect table.zone(none) == 0
}

test "the table has each airport's country, and a zone for a country's unnamed airports" {
  atlas = Atlas(airports(["AAA AA", "ZZZ ZZ"]))
  named = ["US", "JFK", "IE", "DUB", "AAA", "ZZ"].map(code => place(code))
  table = Zoning(atlas, Set.of(named)).table()
  expect ["AAA", "DEL", "ZZZ"].map(code => table.countries[Airport(code).number])
    == ["AA", "IN", "ZZ"].map(code => Country(code).number)
  expect table.countries.count(number => number != unlisted) == 7

  zones: List<Zone?> = [3, 5, none, 0, 0, 0]
  expect ["US", "ZZ", "IE", "AA", "IN", "FR"].map(code => table.default_zones[Country(code).number])
    == zones
}

test "if no place is named, the table is empty" (airport: Airport?) {
  atlas = Atlas(airports())
  table = Zoning(atlas, Set()).table()
  expect table.size() == 0 and table.zone(airport) == 0
}
