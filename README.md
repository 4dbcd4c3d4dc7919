# destmap
destmap is for analysts who reconcile wholesale voice invoices. Before a partner's rates can be
compared with your own, each destination name on the invoice has to be matched to one of your groups
of dialing prefixes. destmap is a full-screen picker for doing that. It refuses a mapping that would
give overlapping prefixes different rates on one day, which is called a clash. It saves the other
mappings in a table, ready for the partner's next invoice.

## Trying it
Build the program, and start it on the sample files, in a terminal of at least 80 columns by 24
rows.

    stet release -o out/destmap
    out/destmap sample/invoice.csv sample/groups.csv sample/table.json

1. Type `uk fix` and press Enter, which maps the first name. Press Enter again to go to the next.
2. Type `uk mob`, and press Enter twice in the same way.
3. Type `o2` and press Enter. That mapping is refused, and the message says why:

       Refused. Prefixes 447802 and 447 overlap from 2027-01-15 until 2027-02-01 (not
       included). 447802 is 0.0145 under "UK Mob O2", but 447 is 0.012 under "UK Mob".

4. Press Down and then Enter to take the O2 group that starts in February, which is accepted.
5. Press Ctrl-Q to quit.

Each mapping was saved as you made it, so the next run carries on from the fourth name. To start
afresh, delete the table:

    rm sample/table.json

## Keys
| Key | What it does |
|-|-|
| Any text | Finds groups by parts of their names. Those that are the same as what's typed, as for Ctrl-N, come first, led by the exact spelling. A space by itself lists them all |
| Enter | Maps the name to the selected group. With nothing typed, goes to the next name that's unmapped or has a gap |
| Up, Down | Move through the groups that were found. With nothing typed, move through the invoice |
| Tab, Shift-Tab | Go to the next or the previous name that's unmapped or has a gap |
| Page Up, Page Down | Scroll the group's prefixes |
| Escape | Clears what's typed |
| Ctrl-X | Removes the name's mapping, if this screen shows one |
| Ctrl-N | Maps names that have no saved mapping to the groups of the same name |
| Ctrl-Q | Quits |

## Files
`destmap INVOICE GROUPS TABLE` takes three files. The first two are UTF-8 CSV with a header row, and
are read once, at the start. Columns under any other headings than those below are ignored. So are
spaces of any kind at the ends of a cell, including no-break ones. A space inside a rate, a prefix
or a date is a mistake.

- INVOICE has the columns `destination` and `rate`, as in `UK Mob,0.012`. It may also have `start`
  and `end`, written as for groups. A line without them, or with both blank, is undated, and its
  rate counts on every day.
- GROUPS has the columns `group`, `prefix`, `start` and `end`, with a row for each prefix and
  period. Dates are written as 2027-02-01, and the end isn't included. For a period with no end,
  write 9999-12-31.
- TABLE holds the mappings, as JSON. It's created if it's missing, and saved after each change. Keep
  one for each partner.

## Dated lines and gaps
A name may have several lines, and has one group for them all. A line's rate applies to a prefix on
the days that are in both the line's dates and the prefix's period. If there are none, the prefix
shows `not billed`.

A name has a gap if one of its dated lines covers a day on which its group has no prefix at all.
The mapping is saved and counts as mapped, but it's marked `(gap)`. A new run starts at the first
name that's unmapped or has a gap. The message gives the earliest stretch of days with no prefix:

    "Peru" is billed from 2027-01-20 until 2027-01-25 (not included), when "Lima"
    has no prefix.

## Same names
Ctrl-N maps each name that has no saved mapping to the group of the same name, and saves them
together. Two names are the same if they have the same words in the same order, ignoring case and
accents. Spaces and hyphens part the words, so `PERU - LIMA` is the same as `Perú Lima`. If several
groups are the same as a name, it takes the one that's spelt exactly like it, or else none.

A name that would clash is refused as usual, and stays unmapped. Of two new names that clash with
each other, the earlier on the invoice is mapped. The message gives the number that were mapped, and
the first refusal. What's typed is cleared, and the selection goes where a new run would start.

## Several runs
Several runs may share a table. A run sees the others' changes when it next tries one of its own. If
Enter replaces a group that this screen didn't show for the name, the message adds:

    It replaces "Alpha", saved elsewhere.

If a change, even a refused one, finds that mappings which this run had for the invoice's names are
gone or different, the message adds their number, and the first on the invoice:

    Mappings changed or removed elsewhere: 1, starting with "B".

## Long names
A name, a prefix or a rate that doesn't fit on its row wraps onto the next. On a screen of 80 by 24,
the selected name and its group are shown whole if each has up to 100 characters. To make room for
them, a gap's sentence may wait for the next key, and the key help may be hidden.

You may need a larger screen in these cases:
- A name has over 100 characters, or has characters that take two columns.
- A name is near that length and nearly all its words have ten letters or more. This matters only
  when the invoice has dates and a long rate, and the message is a refusal that also tells of
  changes elsewhere.
- Names are near that length, and a prefix or a rate is so long that the prefix's row wraps. The end
  of that row may then be out of sight.

## What's proved
The compiler proves these statements for every input.
- Two prefixes overlap exactly when one begins with the other. Two periods overlap exactly when each
  starts before the other ends, which is when some day is in both.
- Enter refuses a mapping exactly when a call that it covers would cost two rates on this invoice,
  on a day that both are billed for. Between undated lines, only the prefixes' own periods matter.
- A refusal gives two prefixes that really clash under that mapping, each with its own name and
  exact rate. Its dates are exactly the days that are common to both lines and both periods.
- A name is "unmapped" exactly when the table doesn't have it, and "missing" exactly when its group
  is gone. Otherwise it's "refused" if one of its calls costs two rates, and "mapped" if none does.
  The group that's given for it is the one in the table.
- A mapped name has a gap exactly when one of its dated lines covers a day on which its group has no
  prefix. The gap's dates are the earliest unbroken run of such days, whole.
- Accepting a group maps the selected name to the chosen group. Mapping or unmapping a name changes
  no other name's mapping, and a refusal changes none.
- Ctrl-N never changes or removes a mapping, and its count is the number that it added.
- Ctrl-N maps a name only to a group of the same name. It maps every name that has no saved mapping
  and has such a group, unless that would clash, or there are several and none is spelt exactly like
  it. Whether two names count as the same (their words, case and accents) is only tested. So is
  which of two new names that clash is mapped.
- If any group is the same as what's typed, the search chooses such a group, and the exact spelling
  if there is one.
- A saved table reads back as the same table. A file that exists but can't be read is never taken
  for an empty table.
- A change is checked against what the file holds at that moment, and what's written is that table
  with just this change. So it keeps another run's mappings of other names. If the file has been
  deleted, this run's own table takes its place, and may lack them.
- The picker counts a change as made exactly when writing it succeeded, and then has the table that
  was written. A write that fails at its last step may be in the file all the same.
- If a change takes away or alters the mapping of any other name on this invoice, the picker has a
  loss to report. If Enter replaces a group that this run didn't have for the name, the picker has
  that group to report. The sentences, with their number and first name, are only tested.
- Nothing but saving a change writes a file.

The proofs start from the rows that were read from the CSV files. They don't cover drawing the
screen, or Stet's `io.update`, which locks, writes and syncs the file. They don't rule out a panic.

## What's checked as it runs
These aren't proved, but the program tests them each time.
- A prefix is digits, a period ends after it starts, and a name isn't blank.
- No mapping that Ctrl-N adds gives a call two rates. The proved search checks them before the save.
- The selected row exists, and so does the group whose prefixes are shown.

## What's only tested
- Reading the CSV files is only tested, and so is finding groups by parts of their names.
- The screen and its keys are only tested. That includes the heading's counts, Ctrl-N's message, a
  gap's words, `not billed`, and that the highlighted name and group are the ones that get mapped.
  src/model.tests has two analysts press random keys on generated invoices, and compares both
  screens and the file with a plain model after each step.
- Tests check that names, prefixes, rates and dates are whole, within the limits under "Long names".
- Tests check that a change which was written stays on the disk after a kill, a power cut, a full or
  failing disk, and with several runs at once.
- The speeds below were timed by hand. The scripts named test/timed_* hold the table's shapes to
  looser limits, apart from its last row.

To check all this yourself, run `stet prove --thorough` and `stet test --thorough --scripts`.

## Speed
With 5,000 names and 300,000 rows of prefixes, each step usually takes under a second. These are the
seconds that a release took. Opening and Enter are timed with the other names mapped, and Ctrl-N
with no table.

| The groups | The rates | Opening | Enter | Ctrl-N |
|-|-|-|-|-|
| Each overlaps hundreds of others | Daily for a month, with 2% of names at odds | 0.7 | 0.3 | 0.7 |
| All list the same 60 prefixes | Three dated lines, with one name at odds | 0.2 | 0.1 | 0.2 |
| All share one short prefix | Three dated lines, at each name's own rates | 0.3 | 0.2 | 0.3 |
| All list the same prefixes, or share one | Daily for a month, with 2% of names at odds | 0.9 | 1.1 | 1.1 |
| None overlap | 120,000 different days, with the latest first | 0.5 | 0.2 | 0.2 |
| None overlap | Undated, or three dated lines | 0.4 | 0.2 | 0.2 |

It's no slower if thousands of names, rates or dates share one group.

It can be slow when thousands of groups list the same prefix, since it may then have to compare them
in pairs. While one run's change takes over five seconds, another run's may fail as busy. Two such
cases are known:
- Thousands of those groups' names clash with each other, but hundreds more clash with none. For
  example, the rates are daily, half the names disagree on one day, and a tenth aren't billed for
  that day. Each step then takes about 20 seconds.
- The groups' names have different rates, but the groups list that prefix only for days that aren't
  billed, so they don't clash. Each step then takes about 25 seconds.
