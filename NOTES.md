# Notes

## Open questions about the spec
None.

## Rules that must always hold
1. The answer comes from the first rule in the list that matches in every field, and names that
   rule. If none matches, there's no answer.
2. A connection with exactly the required minutes is allowed, and one with fewer never is.
3. A rule is listed as never winning exactly when no possible connection is decided by it. Flights
   with no status, and with no listed airport, are possible. That's so after additions too.
4. I never get tables that are larger than my memory limit, counting what they keep about airports.
5. A query takes a fixed number of reads, however many rules and airports there are. Each of the two
   pairings has its own number, and adds a fixed few for statuses and places if any rule names one.
6. If I'm told that my rules are over the memory limit, their tables by carrier really are.
7. A rule for a country gives every connection the same minutes as that rule written out, in its
   position, once for each of the country's listed airports.
8. Adding an airport changes no answer for a connection that has it as neither flight's far airport.
9. After a refused addition, I still have the table just as it was.
10. A table that's built from the same rules and another table's airport list gives the same answers
    as that table, whatever was added to it.
11. Saving time never costs me a build. Rules are only refused once both pairings have been tried
    with all the room that my limit leaves.

## Other rules
- A table holds one airport's rules, and the caller keeps a table for each.
- A connection has one date, which is the arrival's local date.
- If no rule matches, `check` says `:no_rule`, and the connection is neither allowed nor too short.
  A caller who wants a default ends the list with a rule that leaves every field open.
- Priority is the position in the list, so there are no ties. A more specific rule gets no
  preference, and nor does an airport over a country.
- A carrier's code is two letters or digits, and a terminal's is one or two. Case is ignored, and
  any other code is refused, including a three-letter ICAO code. Terminals 5 and 05 are different.
- An airport's code is three letters from A to Z, and a country's is two. Case is ignored, and any
  other code is refused.
- Flight numbers run from 1 to 9999, and dates from the year 0 to 9999. A rule isn't listed as never
  winning just because its dates have passed.
- A flight with no terminal matches only the rules that leave that terminal open. The same goes for
  one with no status, and for the place if its far airport is left out or isn't listed.
- A flight's status is taken as given, and is never worked out from its airport.
- The airport list's order changes no answer, and it may repeat an airport with the same country.
- A range of flight numbers or dates that ends before it starts fails the whole build, which names
  the first such rule.
- Next, an airport with two countries fails the build, which names the airport of the first entry
  that contradicts an earlier one. That's so even if no rule names a place.
- Next, a rule for an airport that isn't listed, or for a country with no listed airport, fails the
  build, even if the rule could never win. The error gives the first such rule and its code, the
  arrival's if both are wrong. All three mistakes come before any refusal for memory or complexity.
- An airport that's added to a table counts as listed from then on. An addition never changes the
  table's size or the rules that never win, so the memory limit can't refuse it.
- An addition tells me to build again only if the airport is new, a rule names its country, and each
  of that country's listed airports is named by a rule too. Rules that never win count here.
- A rule's minutes can be 0 but not negative, so a flight that leaves before the arrival is never
  allowed.
- The memory limit is for the finished tables, and counts their cells and 8 bytes for each rule. It
  leaves out the list of rules that never win, a fixed header of a few hundred bytes, and the
  build's working memory, which can be gigabytes. Even an empty list takes about 25 KB.
- The airport list takes 73 KB of the limit if any rule names a place, however long it is, and
  otherwise none.
- The pairing has to be small, and needn't be the smallest. It's by carrier whenever that's quick
  and fits in 2,000 bytes for a rule, and otherwise the smaller of that and the search's. If any
  rule names a status or a place, that's 20,000 bytes for a rule. README.md has the one rule by
  which a build settles for the search's tables, though they may be the larger.
- The search's tables have a cell for each day between the rules' earliest and latest dates, so one
  in the year 9999 adds about 3 MB, or twice that with many dates. An open date adds nothing.
- If tables take under those 2,000 or 20,000 bytes for a rule, a lower memory limit may give smaller
  ones, which are slower to build.
- A list is never refused for too much work if at most 300 of its rules have a range of flight
  numbers with no carrier, however many other rules it has and however long it takes.
- A refusal means that no pairing was found, and not that none exists. The search gives up on one
  that it estimates at over twice the limit, or twice the tables by carrier that it has to beat.
  Rules that would fit may only be refused as `:too_complex`, at a bound that README.md gives, or
  because their tables by carrier don't fit.
- If rules are both past a bound and over the limit, the error is for whichever is met first.
