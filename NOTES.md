# Notes

## Open questions about the spec
- **Should the longest prefix win?** Carriers often price 44 and 447 differently, and bill a call by
  the longer one. The spec says that those overlap, so they're refused at different rates. Groups
  that are billed differently have to list prefixes that don't nest.
- **Do an invoice's lines have dates of their own?** The spec gives periods only to a group's
  prefixes, so a rate counts for all of each period. A name that one invoice bills at two rates
  therefore clashes with itself, and can't be mapped until the invoice is split at the rate change.
- **What if saved mappings clash at the next invoice's rates?** Nothing says which is wrong, so all
  of them are shown as refused and count as unmapped. They stay in the table until the analyst
  changes or removes one.

## Rules that must always hold
1. Two prefixes overlap exactly when one begins with the other.
2. Two periods overlap exactly when each starts before the other ends. The end isn't included.
3. A mapping is refused if it would let one number cost two rates on one day, and no mapping of an
   invoice's name to a known group is refused otherwise.
4. A refusal names two prefixes that really clash, and exactly the dates that they share.
5. Mapping one name never changes another's mapping, and a refusal changes none.
6. A saved table, read back, equals the one written.
7. A mapping that's shown as accepted is saved, and neither a crash nor a second run loses it.
