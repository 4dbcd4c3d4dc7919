# Notes

## Rules that must always hold
1. Two prefixes overlap exactly when one begins with the other.
2. Two periods overlap exactly when each starts before the other ends. The end isn't included.
3. A mapping is refused if it would let one number cost two rates on a day that both are billed for,
   under two names or one. No mapping of an invoice's name to a known group is refused otherwise.
   An undated line is billed for every day.
4. A refusal names two prefixes that really clash, and exactly the days that are common to both
   lines and both periods.
5. Mapping one name never changes another's mapping, and a refusal changes none.
6. A saved table, read back, equals the one written. A table that can't be read is never written
   over.
7. A mapping that's shown as accepted is saved, and neither a crash nor a second run loses it.
   The one exception is a save whose last step fails, as below.
8. A mapped name shows a gap exactly when a dated line bills it for a day on which its group has no
   prefix. The dates given are the earliest unbroken run of such days, whole, even across lines.
9. Ctrl-N maps a name only to a group of the same name, and never changes or removes a mapping that
   the table already has. The number in its message is the number of mappings that it saved.
10. Typing a name offers first the group that Ctrl-N would take for it.
11. A run that finds one of its invoice's mappings changed or removed elsewhere, or replaces one
    that it didn't show, says so.

## Other rules

### Reading the files
- A mistake in any file stops the program before the screen opens, with exit code 1. Quitting exits
  with 0, and Ctrl-C with 130.
- These are mistakes: an invoice with no rows, a repeated heading of a column that's used, only one
  of the columns `start` and `end`, only one of those cells blank, and a period that doesn't end
  after its start.
- A space, in a cell or between a name's words, is any that Unicode calls white space, which a
  zero-width space isn't. A cell that has only spaces is blank.
- Rates are compared by value, so 0.01 is 0.010. One with over ten decimal places is a mistake, and
  is never rounded. Zero and negative rates are allowed.
- A prefix is digits. A leading + is dropped, and leading zeros count, so 0044 doesn't overlap 44.
- Invoice rows that repeat a name, a rate and dates are shown once.

### Names and mappings
- Names match exactly, so "UK Mob" and "UK MOB" are mapped separately, and so are names that only
  look alike. Only the search and Ctrl-N ignore case and accents.
- In the search, a group that has the typed letters as they're written comes before one that has
  them only in another spelling, such as ß for ss. In part of a name, a typed hyphen has to match.
- Mapping a name again replaces its group. Several names may share a group, unless they'd clash.
- If a name has several clashes, the refusal gives one.
- The table has no rates. A name that isn't on this invoice keeps its mapping, and clashes with
  nothing.
- A saved mapping is shown as missing if its group is gone, and as refused if it clashes on this
  invoice. Either way it counts as unmapped, shows no gap and stays in the table. A refused one
  still counts when another name's mapping is checked.
- Ctrl-N takes names in the order of their first lines, and refuses just those that Enter would
  refuse in that order. It tries no other group for them. For Ctrl-N, no dash but `-` parts words.

### The screen
- The heading counts names. Tab, Shift-Tab and Enter go to another name's first line, taking names
  in the order of their first lines. With no other name to stop at, they stay on the same line.
- While a gap's sentence is waiting for room, the next key clears the change's message, as well as
  doing its own job.

### Saving
- Each change goes by what the file holds as the key is pressed, and waits up to five seconds for
  its turn. So if two runs change one name, the later change stays, and Ctrl-X names the group that
  it really removed. Ctrl-N saves even if it maps nothing.
- Mappings that changed elsewhere are reported once, by the change that finds them, even if it then
  can't be saved. The name that's being changed counts too, so Enter may give both sentences.
- A change that finds no table writes this run's whole table again, and doesn't say that the file
  was gone. The table's folder is never created, so without it the picker opens and each save fails.
- If a save fails, the screen says so, and the mapping, what's typed and the selection stay as they
  were. If only its last step failed, the file may have the change all the same. The screen shows
  that after the next change, which takes it for another run's.
