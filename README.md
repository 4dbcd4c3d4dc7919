# destmap
A full-screen picker that maps the destination names on a partner's voice invoice to your own groups
of dialing prefixes. It refuses a mapping that would give overlapping prefixes different rates for
overlapping periods, and saves the others for the partner's next invoice.

    stet release -o out/destmap
    out/destmap sample/invoice.csv sample/groups.csv sample/table.json

Type `uk fix` and Enter to map the first name, and Enter again to go on. Map the second with
`uk mob`, and then try `o2` for the third:

    Refused. Prefixes 447802 and 447 overlap from 2027-01-15 until 2027-02-01 (not
    included). 447802 is 0.0145 under "UK Mob O2", but 447 is 0.012 under "UK Mob".

Down and Enter take the O2 group that starts in February, which is accepted.

## Files
`destmap INVOICE GROUPS TABLE` takes three files. The first two are UTF-8 CSV with a header row, and
may have other columns too.

| File | What it has |
|-|-|
| INVOICE | `destination` and `rate`, such as `UK Mob,0.012` |
| GROUPS | `group`, `prefix`, `start` and `end`, with a row for each prefix and period. Dates are written as 2027-02-01, and the end isn't included. For a period with no end, write 9999-12-31 |
| TABLE | The mappings, as JSON. It's created if it's missing, and saved after each change. Keep one for each partner |

## Keys
The screen is laid out for 80 columns by 24 rows, or more. A name, a prefix or a rate that doesn't
fit on its row wraps onto the next. A name of over 100 characters may need a larger screen.

| Key | What it does |
|-|-|
| Any text | Finds groups by parts of their names. A space by itself lists them all |
| Enter | Maps the name to the selected group. With nothing typed, goes to the next unmapped name |
| Up, Down | Move through the groups that were found. With nothing typed, move through the invoice |
| Tab, Shift-Tab | Go to the next or the previous unmapped name |
| Page Up, Page Down | Scroll the group's prefixes |
| Escape | Clears what's typed |
| Ctrl-X | Removes the name's mapping |
| Ctrl-Q | Quits |

## What's proved
- Two prefixes overlap exactly when one begins with the other. Two periods overlap exactly when each
  starts before the other ends, which is when some day is in both.
- A mapping is refused exactly when a call that it covers would cost two rates on this invoice.
- A refusal holds two prefixes that really clash, and exactly the dates that they share.
- A saved mapping that clashes at this invoice's rates never has the status "mapped".
- Mapping or unmapping a name changes no other name's mapping, and a refusal changes none.
- The text that a table is saved as reads back as the same table.

## What's only tested
- Reading the CSV files, and finding groups by name.
- The screen and its keys, including the wording of a refusal, and that the name and the group on
  the screen are the ones that get mapped.
- Writing the table to disk: after a kill, a power cut or a full disk, and with two runs at once.
- A rate sheet of 5,000 names and 300,000 prefixes, where a mapping takes about 0.15 seconds.
