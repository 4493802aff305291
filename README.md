# layover
A Stet package that says whether two flights leave enough time to change planes. It compiles an
airport's connection rules into 13 chained tables, by recursive flow classification. A query reads
one cell of each and then the winning rule's minutes, however many rules there are.

Add it to a project with `stet add PATH_TO_THIS_FOLDER air/layover`, and then:

```stet
import time { Date }

import air/layover { Carrier, Connection, Flight, Flights, Rule, Terminal }

fn main() {
  // The first rule that matches wins. A field that's left out is open.
  table = layover.build([
    Rule { arrival: Flights { carrier: Carrier("BA"), numbers: (100, 199) }, minutes: 90 },
    Rule { departure: Flights { terminal: Terminal("3") }, minutes: 75 },
    Rule { minutes: 60 },
  ])

  for rule in table.never_winning { Log.line("rule {rule} can never win") }

  connection = Connection {
    arrival: Flight { carrier: Carrier("BA"), number: 117, terminal: Terminal("5") },
    departure: Flight { carrier: Carrier("AA"), number: 51, terminal: Terminal("3") },
    date: Date { year: 2027, month: 7, day: 14 },  // The arrival's local date.
  }

  match table.check(connection, 90) {
    :allowed(needed) => Console.print("allowed by rule {needed.rule}")  // This prints rule 0.
    :too_short(needed) => Console.print("needs {needed.minutes} minutes")
    :no_rule => Console.print("no rule covers it")
  }
}
```

| Call | What it does |
|-|-|
| `build(rules, memory_limit)` | Makes a `Table`. It fails with `:over_memory_limit` or `:backwards_range`. The limit is in bytes, and is 64 MiB if left out. |
| `table.lookup(connection)` | Returns the minutes and the deciding rule's position, from 0, or none if no rule matches. |
| `table.lookup_all(connections)` | Does the same for a batch, in less time for each. |
| `table.check(connection, minutes)` | Returns `:allowed`, `:too_short` or `:no_rule`. Exactly the required minutes are enough. |
| `table.never_winning` | Lists the rules that earlier ones cover completely, alone or between them. |
| `table.memory_size()` | Returns the bytes that count against the limit. |

A rule can name a carrier, a range of flight numbers and a terminal for each of the two flights, and
a `first_date` and a `last_date`. Ranges include both ends. demo/main.stet is a longer example, which
`stet build demo/main.stet -o tmp/demo && tmp/demo` builds and runs.

## How it works
1. Each of the seven fields' values are sorted into classes that no rule tells apart
   (compiler/fields.stet).
2. Two groups of fields are joined by a table from a pair of classes to a new class
   (compiler/groups.stet).
3. A best-first search picks which groups to join, and counts their classes before any table is
   allocated (compiler/pairing.stet). It goes by estimates, so it can miss the smallest pairing.
4. The tables are written with one to four bytes for a cell (compiler/chains.stet).

## Speed and size
These are from bench/main.stet, on one core of a server, with made-up rules for a hub.

| Rules | Tables | Build | `lookup` | `lookup_all` | Reading the list in order |
|-:|-:|-:|-:|-:|-:|
| 1,000 | 0.8 MB | 0.1 s | 25 ns | 17 ns | 490 ns |
| 2,000 | 2.6 MB | 0.4 s | 32 ns | 19 ns | 990 ns |
| 5,000 | 13 MB | 3 s | 55 ns | 24 ns | 2,600 ns |
| 10,000 | 51 MB | 15 s | 100 ns | 33 ns | 6,000 ns |

Size depends on how the rules overlap. If each has its own wide ranges of flights and dates, and no
carrier, 300 rules take 32 MB and 1,000 are refused.

**The limit is for the finished tables, and the build needs more while it runs.** It peaked at 165 MB
for those 5,000 rules, and at about 1 GB before refusing 20,000 at the default limit.

## What's proved
- Given the rule that `lookup` finds, `check` allows a connection exactly when it has at least that
  rule's minutes, and says `:no_rule` exactly when none was found. Finding the rule is only tested.
- `lookup` can't loop forever, and allocates nothing.
- A table that `build` returns has a `memory_size()` within the limit. The plan is proved to fit, and
  that the tables have the planned size is checked on every build.

## What's only tested
- That the first matching rule decides. The tables are compared with reading the list in order
  (tests/plain.stet): on every kind of connection for random lists of up to 255 rules, and on 100,000
  connections for 5,000 rules.
- That `never_winning` lists exactly the rules that decide no connection, on the same random lists.
- That the search finds the smallest pairing for six sample lists, and that a limit of exactly the
  tables' size is enough.

The number of reads isn't claimed or tested, but follows from the code, whose only loop for a query
is over the six joins. Indexes and sums that aren't proved safe are checked at run time.
