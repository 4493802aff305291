// Why a place's zones have exactly its airports, and why each zone has a flight that could exist.

part of atlas

spec fn are_from(
  airports: [ListedAirport],
  country_of: Map<Airport, Country>,
  countries: Set<Country>,
) -> Bool {
  (every entry in airports {
    country_of.get(entry.airport) == entry.country and countries.has(entry.country)
  })
    and (every airport, country in country_of { airports.has(ListedAirport { airport, country }) })
    and every country in countries {
      any entry in airports { entry.country == country }
    }
}

spec fn rank_of(atlas: Atlas, named: Set<Place>, airport: Airport?) -> Int {
  if airport is some(given) { atlas.rank(named, given) } else { 0 }
}

spec fn are_ranks(ranks: [Int], atlas: Atlas, named: Set<Place>) -> Bool {
  (every airport: Airport? { ranks.has(rank_of(atlas, named, airport)) }) and every rank in ranks {
    rank == 0 or any airport in atlas.country_of.keys() { atlas.rank(named, airport) == rank }
  }
}

pub spec fn Zoning.zone_of(self, airport: Airport?) -> Int {
  opaque

  claim 0 <= result < @ranks.size and @ranks[result] == rank_of(@atlas, @named, airport)

  @ranks.find(rank_of(@atlas, @named, airport)) else never
}

// The range has the zones of the place's airports and no others, and has none that's unused.
pub spec fn Zoning.are_zones_of(self, place: Place, zones: (Zone, Zone)) -> Bool {
  0 < zones.0 <= zones.1 < @ranks.size and every airport: Airport? {
    (zones.0 <= @zone_of(airport) <= zones.1) == is_within(airport, place, @atlas.source)
  }
}

// A place's ranks are those of its airports, and of no others.
proof fn ranks_of_place(zoning: Zoning, place: Place, first: Int, count: Int) {
  require zoning.named.has(place), is_listed(place, zoning.atlas.source)
  require match place {
    :airport(airport) => first == zoning.atlas.rank(zoning.named, airport) and count == 1
    :country(country) => first == first_rank(country) and count == ranks_per_country
  }

  claim every airport: Airport? {
    (first <= zoning.ranks[zoning.zone_of(airport)] < first + count)
      == is_within(airport, place, zoning.atlas.source)
  }

  claim zoning.ranks[0] < first and any rank in zoning.ranks { first <= rank < first + count }

  entry = zoning.atlas.source.first_where(listed => rules.is_place_of(place, listed)) else never
  prove first <= zoning.ranks[zoning.zone_of(entry.airport)] < first + count
  prove zoning.ranks[zoning.zone_of(none)] == 0
}

// Returns an airport, or none, that's in just the places which have this zone.
pub spec fn Zoning.example(self, zone: Zone) -> Airport? {
  opaque

  claim @zone_of(result) == if zone < @ranks.size { zone } else { 0 }

  rank = @ranks.get(zone) else return none
  @atlas.country_of.keys()
    .first_where(airport => rank != 0 and @atlas.rank(@named, airport) == rank)
}

// The country is named, and so is each of its airports.
pub spec fn is_all_named(country: Country, named: Set<Place>, airports: [ListedAirport]) -> Bool {
  named.has(:country(country)) and every entry in airports {
    if entry.country == country { named.has(:airport(entry.airport)) }
  }
}

spec fn Zoning.is_default_zone(self, country: Country, default: Zone?) -> Bool {
  if not @named.has(:country(country)) { return default == 0 }
  zone = default else return not @ranks.has(first_rank(country))
  @ranks.get(zone) == first_rank(country)
}

spec fn ZoneTable.is_right(self) -> Bool {
  opaque

  @cells.is_empty() == @named.is_empty()
    and @countries.is_empty() == @named.is_empty()
    and (@cells.is_empty() or (@has_countries() and @has_default_zones()))
}

spec fn ZoneTable.has_countries(self) -> Bool {
  (every entry in @source { @countries.get(entry.airport.number) == entry.country.number })
    and every airport: Airport {
      @countries.get(airport.number) == unlisted
        or any entry in @source { entry.airport == airport }
    }
}

spec fn ZoneTable.has_default_zones(self) -> Bool {
  @default_zones.size == country_count
    and (every entry in @source {
      @named.has(:airport(entry.airport))
        or @default_zones[entry.country.number] == @zone(entry.airport)
    })
    and every country: Country {
      (@default_zones[country.number] is none) == is_all_named(country, @named, @source)
        and (@named.has(:country(country)) or @default_zones[country.number] == @zone(none))
    }
}

// Returns an airport, or none, that no rule could tell from a new one in this country.
pub spec fn ZoneTable.twin(self, country: Country) -> Airport? {
  if not @named.has(:country(country)) { return none }
  @source.first_where(
    entry => entry.country == country and not @named.has(:airport(entry.airport))
  )?.airport
}

// This is the earlier table with one new airport, which has its twin's zone.
pub spec fn ZoneTable.extends(self, earlier: ZoneTable, added: ListedAirport) -> Bool {
  @source == earlier.source + [added]
    and identical(@named, earlier.named)
    and (every entry in earlier.source { entry.airport != added.airport })
    and not is_all_named(added.country, earlier.named, earlier.source)
    and every airport: Airport? {
      @zone(airport) == earlier.zone(
        if airport == added.airport { earlier.twin(added.country) } else { airport }
      )
    }
}
