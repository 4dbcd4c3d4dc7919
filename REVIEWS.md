# Reviews

## 2027-01-07, at 061961e
Two bugs, both in Ctrl-N. Neither gives a wrong mapping or loses a saved one.

I ran the built program in a terminal of 80 by 24, and tried:
- Ctrl-N on 60 random invoices of about 900 names, with dated lines, shared groups and saved
  mappings. The table, the count and the heading always agreed with a brute-force model.
- Case and accents in many scripts, odd rates and dates, and odd or broken CSV files.
- Tables that were cut short, deleted, replaced in use or reached by a link, and failing syncs.
- Six runs pressing Ctrl-N at once, bursts of keys, pasting, resizing and long names.
- About 30 shapes of 5,000 names on 300,000 prefixes.

### Bug 1: Ctrl-N takes 7 seconds on an input within the ticket's two-second bound
This Python writes 5,000 names with daily rates for January, on 300,000 different prefixes. It's a
hard shape, since many groups' prefixes begin with other groups'.

    import random
    from datetime import date, timedelta
    random.seed(1)
    day = lambda n: date(2027, 1, 1) + timedelta(n)
    with open("groups.csv", "w") as f:
        print("group,prefix,start,end", file=f)
        for n, prefix in enumerate(random.sample(range(1, 300001), 300000)):
            print(f"Zone {n % 5000},{prefix},2026-01-01,2028-01-01", file=f)
    with open("invoice.csv", "w") as f:
        print("destination,rate,start,end", file=f)
        for n in range(5000):
            for d in range(31):
                rate = 99 if d == 30 and n % 50 == 49 else 10 + d
                if random.random() < 0.9:
                    print(f"ZONE-{n},0.0{rate},{day(d)},{day(d + 1)}", file=f)

Start with no table, and press Ctrl-N.

- **Right:** "With 5,000 such names, on 300,000 different prefixes, it takes under two seconds"
  (TICKET.md). README.md says up to one second.
- **Seen:** 6.8, 7.2 and 7.9 seconds to map 4,909 names. A second run that pressed Enter meanwhile
  got `Couldn't save the change: "t.json": it's busy`. With no clash at all (40 in place of 99), it
  took 2.4 seconds. With prefixes nested up to 16 deep, a like invoice took 23 seconds.

Sheets of countries and their breakouts took under a second, even with a month of daily rates.

### Bug 2 (minor): Ctrl-N's message cuts off the selected name, though it's under 100 characters
In these files, write `International Mobile Special Services Premium Rate Northern Province Operator
Breakout Zone` for X, so that each name has 93 characters. Press Ctrl-N at 80 by 24.

    destination,rate,start,end              group,prefix,start,end
    X 1,0.0123,2025-01-01,2027-02-01        X 1,33,2026-01-01,2028-01-01
    X 2,0.0123,,                            X 2,447,2026-01-01,2028-01-01
    X 3,0.0456,,                            X 3,4478,2026-01-01,2028-01-01

- **Right:** the selected name and its group are whole. README.md says that names wrap, and that
  only one of over 100 characters may need a larger screen.
- **Seen:** with a refusal and a gap both shown, the selected row ends at `Premium Rate Northern`,
  and the group above the prefixes at `Breakout Zone…`. The message itself is whole, and so are the
  names once the selection has moved.

### For the owner to decide
README.md or NOTES.md allows each of these. I tried them, and each could hurt an analyst.
1. **A clash is missed if prefixes are written in two ways.** `44` and `0044` at different rates are
   both mapped. Should a prefix that begins with 00 get a warning?
2. **Dates under other headings are ignored without a word.** With `start date` and `end date`, the
   lines are undated, so no gap is shown.
3. **An undated name may be mapped to a group that ended long ago.** Ctrl-N mapped one to a group
   that ended in 2020, and it counted as mapped, with no mark. With Ctrl-N, nobody sees a preview.
4. **Deleting the table while two runs are open can lose a mapping.** Run 2 maps B, the file is
   deleted, and run 1 maps A. B is then gone from the file, and from run 2 after its next change.
   Both say `Saved.`
5. **One run can replace another's mapping unawares.** If both map one name, the later says only
   `Saved.`, and the earlier still shows its own group.
6. **A slow Ctrl-N makes other runs' saves fail.** README.md's 5,000 copies of one group took about
   14 seconds, and another run's Enter failed as busy.
7. **A save can be reported as failed, though it's in the file.** With the folder's sync made to
   fail, Ctrl-N said `Couldn't save the change`. The next Ctrl-N gave 0, and showed the name mapped.

## 2027-01-07, second review, at fc4868e
One more bug, a minor one, in the search. The code hasn't changed, so the two above still stand.

The first review was mostly of Ctrl-N, so I ran the released program in a terminal and tried:
- 25 runs of 120 random keys, editing keys included, on dated invoices with saved mappings. After
  each key, the file agreed with a brute-force model of the highlighted name and previewed group.
  The same keys in one burst gave the same file and screen.
- The search on 32 odd names, and against Ctrl-N on 400 letters and marks.
- Paging through prefixes whose rows wrap, Enter's refusal on 98-character names, screens down to
  1 by 1, control characters in names, and a paste of 24 KB.
- A closed terminal, SIGTERM, Ctrl-C straight after Enter, and Ctrl-Z and then `fg`.
- Two invoices on one table, a groups' file changed in use, the wrong file as TABLE, and JSON with
  repeated or unknown keys.
- Enter on 14 large shapes, such as years of monthly, weekly or daily periods, and 50,000 names.
  All took under 2 seconds, but for question 10 below.

### Bug 3 (minor): the search misses a group whose whole name is typed, and offers another
Start with no table, type `GIESSEN`, and press Enter.

    destination,rate        group,prefix,start,end
    GIESSEN,0.01            Gießen,49641,2026-01-01,2028-01-01
                            Giessen Mobile,49151,2026-01-01,2028-01-01

- **Right:** `Gießen` comes first, since `GIESSEN` is that name in capitals. The search ignores case
  and accents (NOTES.md), and "a whole name comes first" (README.md). Ctrl-N ignores them "as the
  search does" (TICKET.md), and on these files it maps `GIESSEN` to `Gießen`.
- **Seen:** the only match is `Giessen Mobile`, and Enter saves that. If there's no such longer
  name, it says `No group matches.` Typing the `ß` itself does find the group.

The same happens with `FAEROERNE` for `Færøerne`, and with `COTE D'IVOIRE` for `Côte d’Ivoire`, whose
apostrophe is curly. Ctrl-N also takes `œ`, `ð` and `ĳ` for `oe`, `d` and `ij`, and the search
doesn't. The other way round, the search takes `й` for `и`, and Ctrl-N doesn't.

### For the owner to decide
8. **A run doesn't notice that the groups' file has changed.** With a run open, I moved a group from
   33 to 441, under another's 44. Both were mapped at different rates, with `Every name is mapped.`
   The next run showed both as refused. Should a change to that file get a warning?
9. **Ctrl-X does nothing, and says nothing, if only another run has mapped the name.** This run
   still shows `(unmapped)`, and the file keeps the mapping. A claim asks for this, but NOTES.md says
   that a run sees another's mappings when it next tries a change. Should Ctrl-X look at the file?
10. **One shared prefix is enough to make Enter slow.** README.md warns of groups that list the same
    prefixes. With 5,000 saved names of three dated lines at their own rates, on groups that each
    have the prefix `1` and 59 of their own, Enter took 5 seconds to refuse.
