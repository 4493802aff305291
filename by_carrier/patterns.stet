// The rules in the form that the builder works on, sorted into buckets by the carriers they name.
//
// Each carrier or terminal that some rule names, on either side, is a class of its own, numbered
// from 1. Class 0 has all the others, and in a rule it means that the field is open.

part proofs/patterns

import ../atlas { Zone }
import ../codes
import ../compiler/bit_sets { is_ascending }
import ../compiler/fields { Field, Span, StatusKey, day_count, key_of_date, status_key }
import ../rules { max_flight_number }
import ../zoned { Connection, Flight, Flights, Rule, is_winner, matches }

pub type Side = arrival | departure

pub fn Side.other(self) -> Side {
  if self is :arrival { :departure } else { :arrival }
}

// A flight's zone, and its status's key.
pub data Route { status: StatusKey = 0, zone: Zone = 0 }

// The routes that one side of a rule applies to. A status of 0 is open.
pub data Routes { status: StatusKey, zones: (Zone, Zone) }

fn routes_of(flights: Flights) -> Routes? {
  if not flights.names_route() { return none }
  Routes { status: status_key(flights.status), zones: flights.zones }
}

pub fn Routes.has(self, route: Route) -> Bool {
  ((@status == 0) | (@status == route.status)) & (@zones.0 <= route.zone) & (route.zone <= @zones.1)
}

// The flights that one side of a rule applies to.
pub data FlightPattern { carrier: u16, terminal: u16, numbers: Span, routes: Routes? }

pub type NumberKey = Int where 0 <= it < max_flight_number

// A flight of a known carrier: its number's key, its terminal's class and its route.
pub data Sample { number: NumberKey, terminal: u16, route: Route }

pub fn FlightPattern.includes(self, sample: Sample) -> Bool {
  @numbers.has(sample.number)
    & ((@terminal == 0) | (@terminal == sample.terminal))
    & (not (@routes is some(routes) and not routes.has(sample.route)))
}

// Says whether the pattern takes in all of its carrier's flights.
pub fn FlightPattern.is_every_flight(self) -> Bool {
  @terminal == 0 and @numbers == Field.arrival_number.whole() and @routes is none
}

pub data Pattern { sides: [FlightPattern; 2], days: Span }

pub fn Pattern.on(self, side: Side) -> read FlightPattern { @sides[Int(side)] }

// Returns the classes of the arrival's carrier and the departure's.
pub fn Pattern.carriers(self) -> (u16, u16) { (@sides[0].carrier, @sides[1].carrier) }

pub fn Pattern.is_undated(self) -> Bool { @days == Field.date.whole() }

// Says whether the rule asks for nothing but its carriers, so that it hides later ones with the
// same.
pub fn Pattern.is_catch_all(self) -> Bool {
  @is_undated() and @sides.all(flights => flights.is_every_flight())
}

// Each code's class, and how many classes there are.
pub type CodeClasses { pub readonly of: List<u16>, pub readonly count: Size = 1 }
  claim @count == 1 + @of.count(class => class != 0)
  claim every class in @of { class < @count }
  claim are_distinct(@of)

// Returns the class that a rule names, and makes it if it's new.
fn CodeClasses.name(edit self, named: u16?) -> u16 {
  claim @of.size == old @of.size and old @count <= @count and result < @count
  claim @names(named, result)
  claim every code, class in old @of { class == 0 or @of[code] == class }

  code = named else return 0
  if @of[code] == 0 {
    @of[code] = u16(@count)
    @count += 1
  }

  @of[code]
}

pub type Patterns {
  pub readonly source: ProofOnly<List<Rule>>,
  pub readonly list: List<Pattern>,
  pub readonly carriers: CodeClasses,
  pub readonly terminals: CodeClasses,

  // The positions, in order, of the rules that name an arrival's and a departure's carrier. A
  // bucket ends at its first catch-all.
  pub readonly buckets: Map<(u16, u16), List<Int>>,
}
  claim @carriers.of.size == codes.carrier_count and @terminals.of.size == codes.terminal_count + 1
  claim every rule in @list { rule.is_in_range(@carriers.count) }
  claim are_buckets(@buckets, @list)
  claim @list.size == @source.size and stand_for(@list, @source, @carriers, @terminals)

pub fn Patterns.new(rules: [Rule]) -> Patterns {
  claim result.source == rules

  var carriers = CodeClasses { of: List.filled(codes.carrier_count, u16(0)) }
  var terminals = CodeClasses { of: List.filled(codes.terminal_count + 1, u16(0)) }
  var buckets = Map<(u16, u16), List<Int>>()
  var list = List<Pattern>()
  for position, rule in rules {
    invariant list.size == position and are_buckets(buckets, list)
    invariant stand_for(list, rules, carriers, terminals)

    arrival = FlightPattern {
      carrier: carriers.name(rule.arrival.carrier?.number),
      terminal: terminals.name(rule.arrival.terminal?.number),
      numbers: Field.arrival_number.span(rule),
      routes: routes_of(rule.arrival),
    }

    departure = FlightPattern {
      carrier: carriers.name(rule.departure.carrier?.number),
      terminal: terminals.name(rule.departure.terminal?.number),
      numbers: Field.departure_number.span(rule),
      routes: routes_of(rule.departure),
    }

    list.push(Pattern { sides: [arrival, departure], days: Field.date.span(rule) })
    add_last(edit buckets, list)
  }

  Patterns { source: proof_only(rules), list, carriers, terminals, buckets }
}

// Puts the last rule in its bucket, unless a catch-all there hides it.
fn add_last(edit buckets: Map<(u16, u16), List<Int>>, list: [Pattern]) {
  proved require list.size > 0 and are_buckets(buckets, list[..list.size - 1])
  claim are_buckets(buckets, list)

  position = list.size - 1
  edit bucket = buckets.get_or_insert(list[position].carriers(), [])
  if not (bucket.last() is some(last) and list[last].is_catch_all()) { bucket.push(position) }
}

pub fn Patterns.bucket(self, arrival: u16, departure: u16) -> [Int] {
  claim never panics
  claim is_bucket(result, @list, (arrival, departure))

  if @buckets.get((arrival, departure)) is some(positions) { positions } else { [] }
}

// Returns the rules that name this carrier on this side, and leave the other side's open.
pub fn Patterns.naming_only(self, side: Side, carrier: u16) -> [Int] {
  if carrier == 0 { return [] }
  if side is :arrival { @bucket(carrier, 0) } else { @bucket(0, carrier) }
}
