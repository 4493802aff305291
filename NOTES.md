# Notes

## Open questions about the spec
- **Is the airport one of a rule's fields?** The spec lists terminals, carriers, flight numbers and
  dates, so it isn't. A table holds one airport's rules, and the caller keeps a table for each.
- **Which date does an overnight connection have?** A connection has one date, which the caller
  gives. README.md suggests the local date of the arrival.
- **What if no rule matches?** The answer says so, and the connection is neither allowed nor too
  short. A caller who wants a default ends the list with a rule that leaves every field open.
- **Does the builder have to pick the smallest pairing?** The spec says one that keeps the tables
  small. It takes the pairing by carrier whenever that's quick and fits in 2,000 bytes for a rule,
  and otherwise keeps the smaller of that and the search's. For a short list the search would be
  smaller, as with 42 KB against 101 KB for 100 rules.

## Rules that must always hold
1. The answer comes from the first rule in the list that matches, and names that rule. If none
   matches, there's no answer.
2. A connection with exactly the required minutes is allowed, and one with fewer never is.
3. A rule is listed as never winning exactly when no possible connection is decided by it.
4. I never get tables that are larger than my memory limit.
5. A query takes a fixed number of reads, however many rules there are. The number depends only on
   which of the two pairings the table has.

## Other rules
- Priority is the position in the list, so there are no ties. A more specific rule gets no
  preference.
- A carrier's code is two letters or digits, and a terminal's is one or two. Case is ignored, and
  any other code is refused, including a three-letter ICAO code.
- Flight numbers run from 1 to 9999, and dates from the year 0 to 9999. A rule isn't listed as never
  winning just because its dates have passed.
- A flight with no terminal matches only the rules that leave that terminal open.
- A range of flight numbers or dates that ends before it starts fails the whole build, which names
  the first such rule.
- A rule's minutes can be 0 but not negative, so a flight that leaves before the arrival is never
  allowed.
- The memory limit counts the tables' cells and 8 bytes for each rule. It leaves out the list of
  rules that never win, a fixed header of a few hundred bytes, and the build's working memory. Even
  an empty list takes about 25 KB.
- If tables take under 2,000 bytes for a rule, a lower memory limit may give smaller ones, which are
  slower to build.
- A refusal means that no pairing was found, and not that none exists. The search gives up on one
  that it estimates at over twice the limit. The pairing by carrier gives up after some ten seconds
  for each 64 MiB of the limit, or at 65,536 rules or classes of one carrier's flights.
