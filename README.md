# layover
A Stet package that says whether two flights leave enough time to change planes. It compiles an
airport's connection rules into small chained tables, by recursive flow classification. A query
makes a fixed number of reads, however many rules there are.

Add it to a project with `stet add PATH_TO_THIS_FOLDER air/layover`, and then:

```stet
import time { Date }

import air/layover {
  Airport, Carrier, Connection, Country, Flight, Flights, ListedAirport, Rule, Terminal,
}

fn main() {
  airports = [
    ListedAirport { airport: Airport("JFK"), country: Country("US") },
    ListedAirport { airport: Airport("BOS"), country: Country("US") },
    ListedAirport { airport: Airport("EDI"), country: Country("GB") },
  ]

  // The first rule that matches wins. A field that's left out is open.
  rules = [
    Rule {
      arrival: Flights { place: :country(Country("US")) },
      departure: Flights { status: :domestic },
      minutes: 100,
    },
    Rule { departure: Flights { place: :airport(Airport("JFK")) }, minutes: 95 },
    Rule { arrival: Flights { carrier: Carrier("BA"), numbers: (100, 199) }, minutes: 90 },
    Rule { departure: Flights { terminal: Terminal("3") }, minutes: 75 },
    Rule { minutes: 60 },
  ]

  var table = layover.build(rules, airports: airports)
  for rule in table.never_winning { Log.line("rule {rule} can never win") }

  // A new route opens. From here on, its flights get the rules for the US.
  lax = ListedAirport { airport: Airport("LAX"), country: Country("US") }
  table.add_airport(lax.airport, lax.country) catch :needs_rebuild(_, _) {
    // The table's own list has every earlier addition, and `airports` doesn't.
    table = layover.build(rules, airports: table.airport_list() + [lax])
  }

  connection = Connection {
    arrival: Flight {
      carrier: Carrier("BA"),
      number: 112,
      terminal: Terminal("5"),
      status: :international,
      far_airport: Airport("LAX"),  // Where it comes from.
    },
    departure: Flight { carrier: Carrier("BA"), number: 1434, status: :domestic },
    date: Date { year: 2027, month: 7, day: 14 },  // The arrival's local date.
  }

  match table.check(connection, 100) {
    :allowed(needed) => Console.print("allowed by rule {needed.rule}")  // This prints rule 0.
    :too_short(needed) => Console.print("needs {needed.minutes} minutes")
    :no_rule => Console.print("no rule covers it")
  }
}
```

| Call | What it does |
|-|-|
| `build(rules, memory_limit, airports)` | Makes a `Table`, or fails for one of the reasons below. The limit is in bytes, and is 64 MiB if left out. The list of airports is empty if left out. |
| `table.lookup(connection)` | Returns the minutes and the deciding rule's position, from 0, or none if no rule matches. |
| `table.lookup_all(connections)` | Does the same for a batch, in less time for each. It shares a batch of over 128 among any idle cores. |
| `table.check(connection, minutes)` | Returns `:allowed`, `:too_short` or `:no_rule`. Exactly the required minutes are enough. |
| `table.add_airport(airport, country)` | Lists one more airport, without building again, or fails with an `AddError`. |
| `table.airport_list()` | Returns every airport that was listed or added, once each with its country, in alphabetical order of the airport's code. |
| `table.never_winning` | Lists the rules that earlier ones cover completely, alone or between them. |
| `table.memory_size()` | Returns the bytes that count against the limit. |

A rule can name a carrier, a range of flight numbers, a terminal, a status and a place for each of
the two flights, and a `first_date` and a `last_date`. Ranges include both ends. demo/main.stet is a
longer example, which `stet build demo/main.stet -o tmp/demo && tmp/demo` builds and runs.

A place is an airport or a country, and is matched against a flight's `far_airport`: where an
arrival comes from, or where a departure goes to. A flight whose far airport is left out, or isn't
listed, only matches the rules that leave the place open, and the same goes for a status that's left
out. A status is taken as given, and is never worked out from the airport.

`Carrier`, `Terminal`, `Airport` and `Country` fail on a malformed code, but a flight number outside
1 to 9999, or a rule's negative minutes, panics where it's written into a record. For numbers from
outside, use `FlightNumber.of(n)` and `Minutes.of(n)`, which return none.

## When rules are refused
Mistakes come before any other error, in this order.
1. `:backwards_range(rule)` gives the first rule with a range that ends before it starts.
2. `:two_countries(airport)` gives the airport of the list's first entry that contradicts an earlier
   one.
3. `:unlisted_place(rule, place)` gives the first rule that names an airport that isn't listed, or a
   country with no listed airport. If both of its places are wrong, it gives the arrival's.

Otherwise, rules are only refused if neither of the two pairings below is found.
- `:over_memory_limit(limit)` means that the search found nothing that fits, and that the tables by
  carrier need more than the limit too. If the rules' 8 bytes each are already over the limit, it
  comes at once, and neither pairing is tried.
- `:too_complex(bound)` means that the search found nothing that fits, and that the pairing by
  carrier gave up at one of these bounds. The error's text says which.

| Bound | The pairing by carrier can take |
|-|-|
| `:rule_count` | 65,535 rules. |
| `:carrier_codes` | 1,295 of the 1,296 carrier codes. |
| `:flight_classes` | 65,535 groups of one carrier's flights that the rules tell apart, by number, terminal, status and place. |
| `:years` | 5,462 years, counting the year 0, each year in which a rule starts or stops applying, and the year after each of those. So 2,730 of those always fit. A rule stops on the day after its last date. |
| `:table_length` | About 4.29 billion entries in one table, which would take at least 8 GiB. |
| `:work` | Any amount of work, if at most 300 rules have a range of flight numbers on a side with no carrier. Otherwise about 34 billion steps, or some ten seconds, and more in proportion for a limit above 64 MiB or a list of over 34,000 rules. |

So a hub with up to 300 such ranges is never refused for time, though it can take minutes to build.
A higher limit moves only the last bound, but the search has none of them, and may fit in it.

## When an addition is refused
An added airport counts as listed from then on, and its country needn't have had one before. The
rules, `never_winning` and `memory_size()` stay the same. Adding an airport again in the same
country does nothing. There are two errors, and both leave the table just as it was.
- `:in_another_country(airport, country)` means that the build or an earlier addition listed it
  elsewhere, and gives the country that it's listed in. Only a new build can move it. Correct its
  entry in the list that `table.airport_list()` returns, and build with that.
- `:needs_rebuild(airport, country)` means that the airport is new, a rule names its country, and
  each of that country's listed airports is named by a rule too, as with rules for SG and for SIN,
  its only one. The tables then have no answers for the rest of that country. Build again with
  `table.airport_list()` and the new airport, as the example above does, and pass your memory limit
  again if you set one. Your first list would lose the airports that you've added since. With the
  same rules, that country then takes any number more.

A table whose rules name no place keeps no airports, so its `airport_list()` is empty. It accepts
every addition, even a contradictory one, and stays as it was.

## How it works
Each field's values are sorted into classes that no rule tells apart, and groups of fields are
joined two at a time, by a table from a pair of classes to a new class. Airports are sorted first,
into *zones* that are numbered so that each place is one range of them (atlas.stet, zoned.stet). An
added airport joins the zone of its country's other airports that no rule names. Then there are two
ways to pair the fields.

**By carrier** (by_carrier/), which `build` tries first, and which suits a real hub's rules.
1. A flight's carrier is joined with its number, its status and zone, and then its terminal
   (flights.stet).
2. The arrival is joined with the departure, and then with the date (joins.stet, dates.stet). That's
   done apart for the rules that name both carriers, those that leave the departure's open, and the
   rest, and the earliest of the three winners decides (tables.stet). Each carrier or pair has only
   the classes that its own rules need.
3. A rule never wins if earlier ones cover its flight numbers, dates and zones (shadows.stet).

**By a search** (compiler/), if that would take over 2,000 bytes for a rule, too long, or more than
the limit. It gets lists of under about 40 rules or over 65,535, and those with many ranges that
have no carrier. If any rule names a status or a place, the first try may take 20,000 bytes for a
rule, so few short lists get here. That try is skipped if it would go through many places again for
each carrier, as with a rule for each airport and a few for carriers.
1. Each of the seven fields gets its classes (fields.stet), and any two groups can be joined
   (groups.stet). Statuses and zones make it eleven, if any rule names one. A status is then always
   joined with its terminal first, and a zone with its carrier.
2. A best-first search picks which, and counts their classes before any table is allocated
   (pairing.stet). It goes by estimates, so it can miss the smallest pairing.
3. The 13 or 21 tables are written with one to four bytes for a cell (chains.stet).

If the first try isn't kept, `build` looks for both pairings, and keeps the smaller tables. It gives
them room in stages, which start at 1 to 64 MiB and grow fourfold up to the limit. Once one pairing
fits, the other only gets enough room to beat it, so a limit beyond that stage costs nothing. It
refuses the rules only if it finds neither in the whole limit. So a refusal can take a minute or
more, and longer under a higher limit.

**If the search's tables fit, `build` settles for them when the pairing by carrier passes a bound,**
even if that would have been the smaller. The bounds are those of `:too_complex`, except that "any
amount of work" becomes about 69 billion steps, or a minute or so for a hub. Steps here grow with a
try's room above 64 MiB, and not with the limit.

## Speed and size
bench/booking.stet is a booking site's load: one build of 5,000 rules, 25 million calls of `check`,
and as many lookups in batches of 500. On a server with four cores, the build takes 11 ms and makes
0.8 MB of tables, a check takes 23 ns, and a lookup in a batch takes 10 ns, or 19 ns on one core.

With the arguments `1 8 1`, it lists 10,000 airports in 250 countries. Four sides in five also name
a status, about 500 rules name one of their carrier's five places, out of 50, and ten more name only
a place. That build takes 0.3 s and makes 9.5 MB of tables, a check takes about 40 ns, and a lookup
in a batch 17 ns, or 25 to 40 ns on one core. Those times are from a machine where the plain hub's
check takes 17 ns. Adding a thousand airports to it takes about 10 microseconds in all.

The airport list takes 73 KB if any rule names a place, however long it is. What costs more is the
number of different places that the rules name, above all with no carrier, since those multiply
every carrier's classes, as do ranges with no carrier. With rules for arrivals from 50 more
countries, that hub takes 44 MB and 2 s. With all 250, or with 30 short ranges that name no carrier,
it's over the default limit. With 1,000 airports for its busiest carrier, it's past
`:flight_classes`. Rules that name no status and no place pay for none of this.

With 130 more countries, that hub takes 104 MB, about 20 s and 0.5 GB of working memory, under any
limit that it fits. A rule for each of 10,000 airports, with 30 for carriers, takes 0.9 MB and 1 s.

These are from bench/main.stet, whose made-up hub has more carriers and many more ranges.

| Rules | Tables | Build | `lookup` | `lookup_all` | On one core | Reading the list in order |
|-:|-:|-:|-:|-:|-:|-:|
| 1,000 | 0.4 MB | 3 ms | 18 ns | 9 ns | 17 ns | 770 ns |
| 2,000 | 0.8 MB | 6 ms | 21 ns | 9 ns | 19 ns | 1,600 ns |
| 5,000 | 2.4 MB | 27 ms | 29 ns | 12 ns | 23 ns | 3,900 ns |
| 10,000 | 5.7 MB | 90 ms | 43 ns | 13 ns | 29 ns | 7,900 ns |
| 20,000 | 17 MB | 400 ms | 60 ns | 13 ns | 37 ns | 15,000 ns |

Size depends on how the rules overlap. If each has its own wide ranges of flights and dates, and no
carrier, 300 rules take 32 MB and 9 s, and 1,000 are refused. With 300 short ranges that name no
carrier at the top of the list, the hub's 20,000 rules take 47 MB and over a minute.

While large batches keep coming, the other cores stay busy waiting for the next, so `lookup_all`
uses about twice the processor time. `STET_CORES=1` keeps the whole program on one.

**The limit is for the finished tables, and the build needs more while it runs.** That's about 3 MB
for the booking site's rules, but nothing bounds what the search needs. At the default limit, it has
taken 0.6 GB for 9,000 rules, 1 GB for 20,000 and 1.9 GB for 66,000.

## What's proved
These hold for any rules, any list of airports and any connection, with either kind of tables. The
claims are in layover.stet and proved.stet, in words that the end of rules.stet defines, and the
proofs are in each folder's proofs/.
- `lookup` returns the first rule in the list that matches in every field, with that rule's minutes,
  and returns none only if no rule matches. It can't panic or loop forever, and allocates nothing.
- `lookup_all` returns the same for each connection, in order.
- `check` allows a connection exactly when it has at least the first matching rule's minutes, and
  says `:no_rule` exactly when no rule matches. It can't panic.
- `never_winning` has, in order, exactly the rules that decide no possible connection.
- A rule for a country gives every connection the same minutes as that rule written out, in its
  position, once for each of the country's listed airports.
- The order of the airport list changes no lookup's answer, and nor does repeating an entry.
- If any rule names a place, an airport that `add_airport` accepts counts as listed in all of the
  above.
- An addition changes no answer unless the arrival comes from that airport or the departure goes to
  it. It never changes the rules, `never_winning` or `memory_size()`.
- `add_airport` fails exactly as "When an addition is refused" says. A refusal, a repeat, or any
  addition when no rule names a place, leaves the table just as it was. It can't panic or loop
  forever, and allocates nothing.
- `airport_list` has exactly the airports that were listed or added, once each with its country, or
  none if no rule names a place. They're in the order of their codes' numbers. That this order is
  alphabetical is only tested.
- A table that's built from the same rules and another's `airport_list` gives the same answers. If
  more airports are listed too, only a connection from or to one of those can get another answer.
  That such a build succeeds is only tested.
- A table that `build` returns has a `memory_size()` within the limit. That it's the memory which
  the table really holds is only tested.
- `build` fails with `:backwards_range` exactly when some rule has one, and names the first.
- Otherwise, it fails with `:two_countries` exactly when the list contradicts itself, and then with
  `:unlisted_place` exactly when a rule names a place that isn't listed. Each gives what "When rules
  are refused" says.
- Otherwise, if the rules' 8 bytes each are over the limit, it fails with `:over_memory_limit`, and
  tries neither pairing.
- The search only gets over 64 MiB of room once it has found nothing in at least a quarter as much.

The proofs start from codes such as a `Carrier`, and not from their text. They don't say that
`build` accepts rules that would fit, that it keeps the smaller tables, or that it ends, and they
don't bound the memory that it uses while it runs. In `build` and `lookup_all`, indexes and sums
that aren't proved safe are checked at run time, so a slip there would panic, and not give a wrong
answer.

## What's only tested
- That a query's work is fixed. test/costs.py counts the work of 1,000 calls of `lookup` and of
  `check`, and of a batch of 1,000, and expects exactly the same for three lists with each kind of
  tables. It does the same for five lists that name statuses and places, with five to 10,000
  airports. That would notice a loop or a search over the rules or the airports, but it doesn't
  count single reads. From the code, a query reads 28 items of tables that are split by carrier, or
  13 of the search's, and then the rule's minutes. That's 30 or 21 if the rules name statuses, and
  32 or 23 if they name places.
- That `memory_size()` is exactly the heap that a table holds, apart from `never_winning`.
  test/costs.py measures that for the same eleven lists.
- That rules which fit are accepted: random lists of up to 255 rules, at exactly the size of each
  kind of tables, and lists of up to 67,600 rules in test/'s scripts. Lists with up to 300 ranges
  that name no carrier are tried at exactly the size of their tables by carrier.
- That a refusal after a pairing was tried gives the true reason: random lists at and just below the
  size of their tables by carrier, and a list past each bound. `:table_length` is only tested below
  `build`, and for one of the tables.
- That `build` keeps the smaller pairing unless it settles: random lists, and the booking site's hub
  with 300 ranges that name no carrier.
- What a build costs. Scripts time hubs under generous limits, and lists with a rule for each
  airport. Two of them also expect under 1 GB of working memory.
- That additions are quick. test/new_airports.stet allows a second for a thousand.
- That the search finds the smallest pairing, for six sample lists.
- That each code has a number of its own, in either case, and that other text is refused.
- That the example above builds and runs in another project, which has nothing of the package's to
  prove (test/readme_example.sh).

The tests also compare the answers, and the rules that never win, with plain versions that share no
code with the package or its claims (tests/plain.stet, tests/plain_losers.stet). They do that on
random lists, and on some 30 lists of 90 to 50,031 rules. The scripts in test/ need `stet`, `sh` and
`python3`. Those in slow/ can take minutes, so they're run by hand, as in
`stet build slow/open_ranges.stet -o tmp/slow && tmp/slow`.
