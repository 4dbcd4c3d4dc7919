# Notes

## Open questions about the spec
- **Should the longest prefix win?** Carriers often price 44 and 447 differently, and bill a call by
  the longer one. The spec says that those overlap, so they're refused at different rates. Groups
  that are billed differently have to list prefixes that don't nest.
- **Do an invoice's lines have dates of their own?** The spec gives periods only to a group's
  prefixes, so a rate counts for all of each period. A name that one invoice bills at two rates
  therefore clashes with itself, and can't be mapped until the invoice is split at the rate change.
- **What if saved mappings clash at the next invoice's rates?** Nothing says which is wrong, so all
  of them are shown as refused and count as unmapped. They stay in the table until the analyst
  changes or removes one.
- **What should the screen show if only a save's last step fails?** That step syncs the folder, when
  the new file is already in place. The screen says "Couldn't save" and shows the mapping as it was,
  so a mapping that's still shown may be gone from the file, which is an exception to rule 7. It
  could read the file again, but would then show a change that a power cut may yet undo.
- **Are names that only look the same one name?** Two that differ in a zero-width character, the kind
  of space inside them or how an accent is encoded are separate, so such a slip in the groups' file
  splits a group in two. They could be merged, or reported as a mistake.

## Rules that must always hold
1. Two prefixes overlap exactly when one begins with the other.
2. Two periods overlap exactly when each starts before the other ends. The end isn't included.
3. A mapping is refused if it would let one number cost two rates on one day, and no mapping of an
   invoice's name to a known group is refused otherwise.
4. A refusal names two prefixes that really clash, and exactly the dates that they share.
5. Mapping one name never changes another's mapping, and a refusal changes none.
6. A saved table, read back, equals the one written.
7. A mapping that's shown as accepted is saved, and neither a crash nor a second run loses it.

## Other rules
- Destination and group names match exactly, apart from spaces of any kind at their ends. "UK Mob"
  and "UK MOB" are mapped separately. Only the search ignores case and accents.
- Columns that aren't used may share a heading. Repeating one that's used is a mistake in the file.
- Rates are compared by value, so 0.01 is 0.010. One with over ten decimal places is a mistake in
  the file, and is never rounded. Zero and negative rates are allowed.
- Invoice rows that repeat a name and a rate are shown once. An invoice with no rows is a mistake.
- A prefix is digits. A leading + is dropped, and leading zeros count, so 0044 doesn't overlap 44.
- A period that doesn't end after its start is a mistake in the file.
- A mistake in any file stops the program before the screen opens, with exit code 1. A table that
  can't be read is never written over. Quitting exits with 0, and Ctrl-C with 130.
- The table has no rates. A name that isn't on this invoice keeps its mapping, and clashes with
  nothing.
- A saved mapping whose group is gone is shown as missing, counts as unmapped and stays in the table.
- A saved mapping that's shown as refused still counts when another name's mapping is checked.
- Several names may share a group if they share a rate. Mapping a name again replaces its group.
- If a name has several clashes, the refusal gives one.
- A run sees another run's mappings when it next tries a change, and checks the change against them.
  If both change one name, the later change stays, and Ctrl-X names the group that it really
  removed. A change waits up to five seconds for its turn.
- If a save fails, the screen says so and shows the mapping as it was. If only its last step failed,
  the file may have the change all the same, and the screen shows that after the next change.
- The table's folder is never created. If it's missing, the picker opens, and each save fails.
- If the table's file disappears, the next change writes this run's whole table again.
