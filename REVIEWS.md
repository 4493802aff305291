# Reviews

## 2027-01-08, at 67e03f9
No wrong answer, lost data or panic in the package. There are two bugs in what a build costs.

The inputs below are from tests/workloads.stet, with `world()` as the airport list. *The hub* is
`world_hub(1, 5000)`, which builds to 9.5 MB in under a second. *N country rules* are
`Rule { arrival: Flights { place: :country(world()[at].country) }, minutes: 90 }` for `at` in `0..N`.
Times are from `stet build` on four cores, with up to four builds running at once.

### Tried
- 3,000 random lists with extreme codes, flight numbers, dates and minutes, and 24,000 additions to
  them. Lookups, checks, batches of 0 to 257, refused additions and `never_winning` all agreed with
  the plain versions. A copy made before the additions kept its answers. Each list built again at a
  limit of exactly its size.
- Every code of one or two Latin-1 characters, and every airport code of three ASCII ones. The
  number accepted was right for each kind.
- The ticket's thousand additions, which took 13 microseconds.
- Some fifty large builds, changing one of these at a time: the limit, and the number of countries,
  airports, terminals, flight pairs or ranges with no carrier. Each table that `build` returned
  gave the plain version's answers for 5,000 connections.

### Bugs
1. **A generous memory limit turns a build of seconds into minutes, for tables of the same size.**
   - Input: the hub followed by 130 country rules, with a limit of 1 GiB. It's too large for the
     default limit, so raising that is what a user would do.
   - Right: seconds. With 120 country rules and the same limit, the build takes 7 s and 0.2 GB. With
     130, the pairing by carrier alone takes 9 s.
   - Seen: 261 s and 276 s in two runs, with 2.6 GB of working memory. Each limit below gave tables
     of 103,847,174 bytes. With 250 country rules and 1 GiB it took 208 s, where 17 s would do.

   | Limit | 100 MiB | 256 MiB | 1 GiB | 4 GiB |
   |-|-:|-:|-:|-:|
   | Build | 19 s | 50 s | 261 s | 359 s |
   | Working memory | 0.3 GB | 0.8 GB | 2.6 GB | 3.7 GB |

2. **`build` can keep the larger of the two pairings.** The answers are still right.
   - Input: `open_ranges(1, 300) + booking_hub(1, 5000)`, with the default limit.
   - Right: 19,721,276 bytes, the size of its tables by carrier, which `build` returns if the limit
     is 20 MiB. That's over 2,000 bytes for a rule, so NOTES.md promises "the smaller of that and
     the search's". README.md also says that `build` "keeps the smaller tables".
   - Seen: 36,333,666 bytes, which is 84% more.

### For the owner to decide
README.md or NOTES.md names each of these gaps, but each could hurt a user.
1. **Building again forgets earlier additions, unless the caller kept its own list.** List DUB in IE
   and JFK in US, with rules for BA from DUB 50, from IE 100, from US 120 and anything 60. Add LAX in
   US, and 60 minutes from LAX is too short. Adding ORK in IE then says "build it again with ORK
   listed". Do just that, and 60 minutes from LAX is allowed. README.md says to list the added
   airports too, but the error doesn't, and a table can't give them back.
2. **`:needs_rebuild` isn't rare if the airport list is short.** With only the hub's 30 named airports
   listed, 80 of the ticket's thousand additions are refused. The ticket says that it should be rare.
3. **A few ordinary rules put the hub over the default limit, even if they can never win.** It's
   refused with 100 country rules at the end. It's refused with 200 rules at the top that each join
   one flight of its busiest carrier to another, which take it to 103 MB. It's also refused with 250
   country rules *after* a rule for anything, so the user is never told that those can't win.
4. **Rules for single flights can make the hub too complex.** `single_flights(700)` before it is
   refused for `:flight_classes`, though with 500 it takes only 15 MB.
5. **Nothing bounds a build's working memory.** `booking_hub(1, 65_535)` builds to 7 MB in 0.3 s.
   `booking_hub(1, 66_000)` takes 28 s and 2 GB, at the default limit, to be refused for its length.

## 2027-01-08, at d1e1135
A second review, of what the first didn't try. No wrong answer, lost data or panic. There's one more
bug in what a build costs. The code hasn't changed, so the first review's findings still stand.

Times are from `stet build` on four cores, with `world()` as the airport list.

### Tried
- Calling the package from another project: the texts of bad codes and of mistakes in a list, no
  rules at limits of 0 and 2^56, `FlightNumber.of`, and an addition to a table that's kept in a Map.
- A rule for every value of a field: 17,576 airports, 676 countries, 1,332 terminals, 1,296
  carriers, 9,999 flight numbers and 10,000 years. Also lists of 255 to 257 and 65,534 to 65,537
  rules in which every rule wins. For each, single lookups, batches from 16 tasks at once and a
  batch of 3,000,001 all agreed with the plain version.
- Some eighty builds of other shapes: the same list twice, a repeated rule for anything, a second
  list after that rule, rules for each day, dates over 30 years, pairs of flights or of airports,
  and a rule for each airport. Each table gave the plain version's answers for 3,000 connections.

### Bug
1. **A rule for each airport, with a few for carriers, takes minutes to build at the default
   limit.** The tables are small and their answers are right. Unlike the first review's slow build,
   this needs no higher limit.
   - Input: these rules, in order.
     1. For each `entry` of `world()`,
        `Rule { arrival: Flights { place: :airport(entry.airport) }, minutes: 60 }`. In the rows
        marked "× 5", each is written five times, for the departure's terminals 1 to 5.
     2. `carrier_defaults(N)`.
     3. `Rule { minutes: 60 }`.
   - Right: seconds. The last column is what the package's own search, `pairing.build`, takes on a
     list of that shape and length, for tables of the same size. README.md warns of minutes only for
     a refusal, or for ranges of flight numbers with no carrier, and these lists have no range.
   - Seen, with one build running at a time:

   | Rules for airports | N | Tables, in bytes | `build` | The search alone |
   |-:|-:|-:|-:|-:|
   | 10,000 | 30 | 871,387 | 35 s | 0.1 s |
   | 10,000 | 300 | 6,275,923 | 83 s | 0.1 s |
   | 10,000 × 5 | 30 | 5,201,738 | 159 s | 19 s |

   Without the 30 carriers' rules, the first list takes 2 s. With a limit of 6 MiB, the last takes
   32 s, for the same size. With 4,000 airports × 5 and 30 carriers, the default limit gives 16.8 MB
   in 57 s, and a limit of 6 MiB gives 2.2 MB in 7 s.

### For the owner to decide
README.md or NOTES.md gives each of these rules, but each could hurt a user.
1. **A flight with no status can be allowed less time than either status needs.** Take rules for
   domestic arrivals 75, international arrivals 120 and anything 45. An arrival whose status is left
   out is allowed with 45 minutes, which is too short whichever it really is. The field is optional,
   so a caller who forgets it gets no warning.
2. **An airport that's added in the wrong country is accepted, and can't be put right.** List EDI in
   GB, with rules for arrivals from GB 100 and anything 60. Adding GLA in "UK" succeeds, and 60
   minutes from GLA are still allowed. Adding GLA in GB is then refused as "already listed in
   another country", which says neither which country nor that only a new build will mend it.
3. **The default limit can give tables that are 23 times as large, and slower to build too.** Take a
   rule for each of one carrier's arrivals `n` from 1 to 1,000, which also names the airport of
   `world()[n % 200]`, `Status.all[n % 2]` and the terminal `n % 2`, and then a rule for anything.
   That takes 12,984,432 bytes and 2 s. With a limit of 1 MiB, it takes 554,861 bytes and 0.03 s.
   NOTES.md allows the size, but says that the smaller tables "are slower to build".
