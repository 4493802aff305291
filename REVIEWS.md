# Reviews

## 2027-01-08, at 67e03f9
No wrong answer, lost data or panic in the package. There are two bugs in what a build costs.

The inputs below are from tests/workloads.stet, with `world()` as the airport list. *The hub* is
`world_hub(1, 5000)`, which builds to 9.5 MB in under a second. *N country rules* are
`Rule { arrival: Flights { place: :country(world()[at].country) }, minutes: 90 }` for `at` in `0..N`.
Times are from `stet build` on four cores, with up to four builds running at once.

### Tried
- 3,000 random lists with extreme codes, flight numbers, dates and minutes, and 24,000 additions to
  them. Lookups, checks, batches of 0 to 257, refused additions and `never_winning` all agreed with
  the plain versions. A copy made before the additions kept its answers. Each list built again at a
  limit of exactly its size.
- Every code of one or two Latin-1 characters, and every airport code of three ASCII ones. The
  number accepted was right for each kind.
- The ticket's thousand additions, which took 13 microseconds.
- Some fifty large builds, changing one of these at a time: the limit, and the number of countries,
  airports, terminals, flight pairs or ranges with no carrier. Each table that `build` returned
  gave the plain version's answers for 5,000 connections.

### Bugs
1. **A generous memory limit turns a build of seconds into minutes, for tables of the same size.**
   - Input: the hub followed by 130 country rules, with a limit of 1 GiB. It's too large for the
     default limit, so raising that is what a user would do.
   - Right: seconds. With 120 country rules and the same limit, the build takes 7 s and 0.2 GB. With
     130, the pairing by carrier alone takes 9 s.
   - Seen: 261 s and 276 s in two runs, with 2.6 GB of working memory. Each limit below gave tables
     of 103,847,174 bytes. With 250 country rules and 1 GiB it took 208 s, where 17 s would do.

   | Limit | 100 MiB | 256 MiB | 1 GiB | 4 GiB |
   |-|-:|-:|-:|-:|
   | Build | 19 s | 50 s | 261 s | 359 s |
   | Working memory | 0.3 GB | 0.8 GB | 2.6 GB | 3.7 GB |

2. **`build` can keep the larger of the two pairings.** The answers are still right.
   - Input: `open_ranges(1, 300) + booking_hub(1, 5000)`, with the default limit.
   - Right: 19,721,276 bytes, the size of its tables by carrier, which `build` returns if the limit
     is 20 MiB. That's over 2,000 bytes for a rule, so NOTES.md promises "the smaller of that and
     the search's". README.md also says that `build` "keeps the smaller tables".
   - Seen: 36,333,666 bytes, which is 84% more.

### For the owner to decide
README.md or NOTES.md names each of these gaps, but each could hurt a user.
1. **Building again forgets earlier additions, unless the caller kept its own list.** List DUB in IE
   and JFK in US, with rules for BA from DUB 50, from IE 100, from US 120 and anything 60. Add LAX in
   US, and 60 minutes from LAX is too short. Adding ORK in IE then says "build it again with ORK
   listed". Do just that, and 60 minutes from LAX is allowed. README.md says to list the added
   airports too, but the error doesn't, and a table can't give them back.
2. **`:needs_rebuild` isn't rare if the airport list is short.** With only the hub's 30 named airports
   listed, 80 of the ticket's thousand additions are refused. The ticket says that it should be rare.
3. **A few ordinary rules put the hub over the default limit, even if they can never win.** It's
   refused with 100 country rules at the end. It's refused with 200 rules at the top that each join
   one flight of its busiest carrier to another, which take it to 103 MB. It's also refused with 250
   country rules *after* a rule for anything, so the user is never told that those can't win.
4. **Rules for single flights can make the hub too complex.** `single_flights(700)` before it is
   refused for `:flight_classes`, though with 500 it takes only 15 MB.
5. **Nothing bounds a build's working memory.** `booking_hub(1, 65_535)` builds to 7 MB in 0.3 s.
   `booking_hub(1, 66_000)` takes 28 s and 2 GB, at the default limit, to be refused for its length.
