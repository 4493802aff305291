# Notes

## Open questions about the spec
- **Is the airport one of a rule's fields?** The spec lists terminals, carriers, flight numbers and
  dates, so it isn't. A table holds one airport's rules, and the caller keeps a table for each.
- **Which date does an overnight connection have?** A connection has one date, which the caller
  gives. README.md suggests the local date of the arrival.
- **What if no rule matches?** The answer says so, and the connection is neither allowed nor too
  short. A caller who wants a default ends the list with a rule that leaves every field open.

## Rules that must always hold
1. The answer comes from the first rule in the list that matches, and names that rule. If none
   matches, there's no answer.
2. A connection with exactly the required minutes is allowed, and one with fewer never is.
3. A rule is listed as never winning exactly when no possible connection is decided by it.
4. I never get tables that are larger than my memory limit.
5. A query takes the same number of reads, however many rules there are.
