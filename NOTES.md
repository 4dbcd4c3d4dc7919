# Notes

## Open questions about the spec
- If the table's file has been deleted, and no other run has written a new one, a change writes this
  run's whole table again. No mapping leaves the screen, so it reports none as removed elsewhere.
  Should it say that the file was gone?

## Rules that must always hold
1. Two prefixes overlap exactly when one begins with the other.
2. Two periods overlap exactly when each starts before the other ends. The end isn't included.
3. A mapping is refused if it would let one number cost two rates on a day that both are billed for,
   under two names or one. No mapping of an invoice's name to a known group is refused otherwise.
   An undated line is billed for every day.
4. A refusal names two prefixes that really clash, and exactly the days that are common to both
   lines and both periods.
5. Mapping one name never changes another's mapping, and a refusal changes none.
6. A saved table, read back, equals the one written.
7. A mapping that's shown as accepted is saved, and neither a crash nor a second run loses it.
   The one exception is a save whose last step fails, as below.
8. A mapped name shows a gap exactly when a dated line bills it for a day on which its group has no
   prefix. The dates given are the earliest unbroken run of such days, whole, even across lines.
9. Ctrl-N maps a name only to a group of the same name.
10. Ctrl-N never changes or removes a mapping that the table already has.
11. The number in Ctrl-N's message is the number of mappings that it saved.
12. Typing a name offers first the group that Ctrl-N would take for it.
13. A run that finds one of its invoice's mappings changed or removed elsewhere, or replaces one that
    it didn't show, says so.

## Other rules
- The longest prefix doesn't win: 44 and 447 at different rates are refused.
- Destination and group names match exactly, apart from spaces of any kind at their ends. "UK Mob"
  and "UK MOB" are mapped separately. So are names that only look alike. Only the search and Ctrl-N
  ignore case and accents.
- For Ctrl-N, a space of any kind parts words, but no dash other than `-` does.
- In the search, a group that has the typed letters as they're written comes before one that has
  them only in another spelling, such as ß for ss. In part of a name, a typed hyphen has to match.
- Ctrl-N takes names in the order of their first lines, and refuses just those that Enter would
  refuse in that order. Its message gives the first one's refusal. A refused name stays unmapped,
  and no other group is tried for it.
- Ctrl-N goes by what the file holds as the key is pressed, and saves even if it maps nothing. If
  the save fails, what's typed and the selection stay.
- Columns that aren't used may share a heading. Repeating one that's used is a mistake in the file.
  Dates under other headings than `start` and `end` are ignored.
- Rates are compared by value, so 0.01 is 0.010. One with over ten decimal places is a mistake in
  the file, and is never rounded. Zero and negative rates are allowed.
- Invoice rows that repeat a name, a rate and dates are shown once. An invoice with no rows is a
  mistake.
- An invoice with only one of the columns `start` and `end` is a mistake, and so is a row with only
  one of those cells blank. A cell that has only spaces, of any kind, is blank.
- A prefix is digits. A leading + is dropped, and leading zeros count, so 0044 doesn't overlap 44.
- A space is any that Unicode calls white space. A zero-width space isn't one.
- A period that doesn't end after its start is a mistake in the file.
- A mistake in any file stops the program before the screen opens, with exit code 1. A table that
  can't be read is never written over. Quitting exits with 0, and Ctrl-C with 130.
- The table has no rates. A name that isn't on this invoice keeps its mapping, and clashes with
  nothing.
- A saved mapping whose group is gone is shown as missing, counts as unmapped and stays in the table.
- Saved mappings that clash on this invoice are all shown as refused, count as unmapped and stay in
  the table. They still count when another name's mapping is checked, and they show no gap.
- A name has one group for all its lines, and mapping it again replaces that group. Several names
  may share a group, unless their rates differ on a day when it has a prefix.
- A name with a gap is saved and counts as mapped, but the start, Tab, Shift-Tab and Enter stop at
  it as at an unmapped name.
- The heading counts names. Tab, Shift-Tab and Enter go to another name's first line, taking names
  in the order of their first lines. With no other name to stop at, they stay on the same line.
- A prefix that shares no day with the selected line shows "not billed" in place of the rate.
- While a gap's sentence is waiting for room, the next key clears the change's message, as well as
  doing its own job.
- If a name has several clashes, the refusal gives one.
- A run sees another run's mappings when it next tries a change, and checks the change against them.
  If both change one name, the later change stays, and Ctrl-X names the group that it really
  removed. A change waits up to five seconds for its turn.
- Mappings that changed elsewhere are reported once, by the change that finds them, even if it then
  can't be saved. The name that's being changed counts too, so Enter may give both sentences.
- Ctrl-X does nothing on a name that this screen shows as unmapped.
- The invoice and the groups are read once, at the start.
- If a save fails, the screen says so and shows the mapping as it was. If only its last step failed,
  the file may have the change all the same. The screen shows that after the next change, which
  takes it for another run's.
- The table's folder is never created. If it's missing, the picker opens, and each save fails.
- If the table's file disappears, the next change writes this run's whole table again.
