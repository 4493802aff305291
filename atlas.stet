// The list of airports, and the *zones* that it's sorted into.
//
// A zone has the airports that no rule tells apart. Zone 0 has those that are in no rule's place,
// and the flights with no far airport. The others are numbered by country, so every place that a
// rule names is one range of zones, and the pairings can treat it as they do flight numbers.

part proofs/atlas

import ./codes { Airport, Country, airport_count, country_count }
import ./compiler/bit_sets { is_ascending }
import ./rules {
  ListedAirport, Place, Rule, contradicts, is_alphabetical, is_first_contradiction, is_listed,
  is_listed_elsewhere, is_within, unlisted_place,
}

pub type Zone = u16 where it <= airport_count

pub type Atlas {
  pub readonly source: ProofOnly<List<ListedAirport>>,
  country_of: Map<Airport, Country>,
  countries: Set<Country>,
}
  claim are_from(@source, @country_of, @countries)

// The list gives this airport two different countries.
pub data Contradiction { airport: Airport }

pub fn Atlas.new(airports: [ListedAirport]) -> Atlas fails Contradiction {
  claim if succeeds { result.source == airports }
  claim fails == any at in 0..airports.size { contradicts(airports, at) }
  claim if fails Contradiction { airport } { is_first_contradiction(airports, airport) }

  var country_of = Map<Airport, Country>(), countries = Set<Country>()
  for at, entry in airports {
    invariant are_from(airports[..at], country_of, countries)

    if country_of.get_or_insert(entry.airport, entry.country) != entry.country {
      fail Contradiction { airport: entry.airport }
    }

    countries.add(entry.country)
  }

  Atlas { source: proof_only(airports), country_of, countries }
}

// Says whether the place is a listed airport, or a country that has one.
pub fn Atlas.has(self, place: Place) -> Bool {
  claim result == is_listed(place, @source)

  match place {
    :airport(airport) => @country_of.has(airport)
    :country(country) => @countries.has(country)
  }
}

// Returns the rule's place that the atlas lacks, the arrival's if it lacks both.
pub fn Atlas.missing_from(self, rule: Rule) -> Place? {
  claim result == unlisted_place(rule, @source)

  if rule.arrival.place is some(place) and not @has(place) { return place }
  if rule.departure.place is some(place) and not @has(place) { return place }
  none
}

// Zones are in the order of their *ranks*. A country has one rank for its airports that no rule
// names, and then one for each code.
const ranks_per_country = airport_count + 1

fn first_rank(country: Country) -> Int { (Int(country.number) + 1) * ranks_per_country }

fn Atlas.rank(self, named: Set<Place>, airport: Airport) -> Int {
  country = @country_of.get(airport) else return 0
  if named.has(:airport(airport)) { return first_rank(country) + 1 + airport.number }
  if named.has(:country(country)) { first_rank(country) } else { 0 }
}

// The zones for one list of rules, as the build needs them.
pub type Zoning {
  pub readonly atlas: read Atlas,
  pub readonly named: Set<Place>,
  ranks: List<Int>,  // Each zone's.
}
  claim is_ascending(@ranks) and are_ranks(@ranks, @atlas, @named)

// Makes the zones for rules that name these places.
pub fn Zoning.new(atlas: Atlas, take named: Set<Place>) -> Zoning {
  claim result.atlas.source == atlas.source and result.named == named

  var ranks = atlas.country_of.keys().map(airport => atlas.rank(named, airport))
  ranks.push(0)
  ranks.sort()
  ranks.dedup()
  Zoning { atlas, named, ranks }
}

fn Zoning.zones_below(self, rank: Int) -> Int {
  claim 0 <= result <= @ranks.size and every zone, own in @ranks { (zone < result) == (own < rank) }

  @ranks.partition_point(own => own < rank)
}

// Returns the first and the last zone of a place that's both named and listed.
internal fn Zoning.zones_of(self, place: Place) -> (Zone, Zone) {
  proved require @named.has(place) and is_listed(place, @atlas.source)
  claim @are_zones_of(place, result)

  (first, count) = match place {
    :airport(airport) => (@atlas.rank(@named, airport), 1)
    :country(country) => (first_rank(country), ranks_per_country)
  }

  proof ranks_of_place(self, place, first, count)
  (u16(@zones_below(first)), u16(@zones_below(first + count) - 1))
}

// What a table keeps about airports. The lists are all empty if no rule names a place.
pub type ZoneTable {
  pub readonly source: ProofOnly<List<ListedAirport>>,
  pub readonly named: ProofOnly<Set<Place>>,

  cells: List<Zone> = [],  // One for each airport's code, and a last one for no airport.

  // No query reads these two. For each airport's code, the first has its country's number, or
  // `unlisted`. For each country's, the second has the zone of its airports that no rule names.
  countries: List<u16> = [],
  default_zones: List<Zone?> = [],
}
  where cells.is_empty()
    or (cells.size == airport_count + 1
      and countries.size == airport_count
      and default_zones.size == country_count)
  claim @is_right()

// This is no country's number. An optional would take twice the bytes.
const unlisted = u16(country_count)

pub fn Zoning.table(self) -> ZoneTable {
  claim every airport: Airport? { result.zone(airport) == @zone_of(airport) }
  claim result.source == @atlas.source and result.named == @named

  if @named.is_empty() {
    return ZoneTable { source: @atlas.source, named: proof_only(@named) }
  }

  var cells = List<Zone>.filled(airport_count + 1, 0)
  var countries = List.filled(airport_count, unlisted)
  for airport, country in @atlas.country_of {
    invariant cells.size == airport_count + 1 and cells[airport_count] == 0
    invariant every other: Airport {
      cells[other.number] == if _rest.has(other) { 0 } else { @zone_of(other) }
    }

    invariant countries.size == airport_count and every other: Airport {
      countries[other.number]
        == if _rest.has(other) {
          unlisted
        } else {
          @atlas.country_of.get(other)?.number else unlisted
        }
    }

    cells[airport.number] = u16(@zones_below(@atlas.rank(@named, airport)))
    countries[airport.number] = country.number
  }

  ZoneTable {
    source: @atlas.source,
    named: proof_only(@named),
    cells,
    countries,
    default_zones: @default_zones(),
  }
}

// A named country has no default zone if its listed airports are all named too. To keep a spare one
// for it would multiply the tables, as any other zone does.
fn Zoning.default_zones(self) -> List<Zone?> {
  claim result.size == country_count
    and every country: Country { @is_default_zone(country, result[country.number]) }

  var zones = List<Zone?>.filled(country_count, 0)
  for place in @named {
    invariant zones.size == country_count and every other: Country {
      if _rest.has(:country(other)) {
        zones[other.number] == 0
      } else {
        @is_default_zone(other, zones[other.number])
      }
    }

    :country(country) = place else continue
    first = @zones_below(first_rank(country))
    zones[country.number] = if @ranks.get(first) == first_rank(country) { u16(first) } else { none }
  }

  zones
}

pub inline fn ZoneTable.zone(self, airport: Airport?) -> Zone {
  claim never panics

  if @cells.is_empty() { 0 } else { @cells[airport?.number else airport_count] }
}

pub fn ZoneTable.size(self) -> Int {
  2 * (@cells.size + @countries.size) + 4 * @default_zones.size
}

pub fn ZoneTable.airport_list(self) -> List<ListedAirport> {
  claim is_alphabetical(result)
  claim every entry: ListedAirport {
    result.has(entry) == (not @named.is_empty() and @source.has(entry))
  }

  var list = List<ListedAirport>()
  for number, country in @countries {
    invariant every entry: ListedAirport {
      list.has(entry) == (entry.airport.number < number and @source.has(entry))
    }

    if country == unlisted { continue }
    list.push(ListedAirport {
      airport: codes.numbered_airport(u16(number)),
      country: codes.numbered_country(country),
    })
  }

  list
}

pub type AddError =
  // This airport is already listed in this country, which isn't the one that was given.
  | in_another_country(Airport, Country)
  // The table has no answers for a new airport in this country, and has to be built again.
  | needs_rebuild(Airport, Country)

pub AddError is Shown {
  fn text(self) -> Text {
    match self {
      :in_another_country(airport, country) =>
        "the airport {airport} is already listed in {country}, and only a new build can move it, "
          + "so correct it in the table's own airport list and build with that"
      :needs_rebuild(airport, country) => "this table can't take a new airport in {country}, "
        + "so build it again with the table's own airport list and {airport}"
    }
  }
}

// Lists the airport, and says whether that changed the table. No rule can name an airport that
// wasn't listed, so it belongs in its country's default zone. Some flight is in that zone already,
// which is why the same rules can win afterward.
pub fn ZoneTable.add(edit self, airport: Airport, country: Country) -> Bool fails AddError {
  spec added = ListedAirport { airport, country }
  spec is_new = every entry in old @source { entry.airport != airport }

  claim if succeeds { result == (is_new and not @named.is_empty()) }
  claim if succeeds and result { @extends(old self, added) } else { identical(self, old self) }
  claim @size() == (old self).size()
  claim (fails :in_another_country(_, _))
    == (not @named.is_empty() and is_listed_elsewhere(added, old @source))
  claim (fails :needs_rebuild(_, _)) == (is_new and is_all_named(country, @named, old @source))

  if @cells.is_empty() or @countries[airport.number] == country.number { return false }
  if @countries[airport.number] != unlisted {
    fail :in_another_country(airport, codes.numbered_country(@countries[airport.number]))
  }

  zone = @default_zones[country.number] else fail :needs_rebuild(airport, country)

  @cells[airport.number] = zone
  @countries[airport.number] = country.number
  @source = proof_only(@source + [added])
  true
}
