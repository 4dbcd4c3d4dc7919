// The analyst's own groups of dialing prefixes.
import csv
import time { Date }
import ./csv_rows { BadFile }
import ./names { Name }
import ./period { Period }
import ./prefix { Prefix }

// A prefix, and a period in which it belongs to a group.
pub data Entry { prefix: Prefix, period: Period }

// Each group's entries, by its name. Both are in the order of the file.
pub type Groups = Map<Text, List<Entry>>

data Row { group: Text, prefix: Text, start: Date, end: Date }

Row is csv.Csv

pub fn parse(text: Str) -> Groups {
  var groups = Groups()
  csv_rows.each_row<Row>(text, (row, line_number) => {
    name = Name.of(row.group)
      else fail BadFile { message: "group: can't be blank, on line {line_number}" }
    digits = prefix.parse(row.prefix)
      else fail BadFile { message: "prefix: must be digits, on line {line_number}" }
    entry = Entry { prefix: digits, period: csv_rows.period_of(row.start, row.end, line_number) }
    groups.get_or_insert(name, []).push(entry)
  })

  groups
}
