// Small invoices and their groups, which several modules' tests share.
import time { Date }
import ./groups
import ./invoice
import ./mapping_table { Table }
import ./period { Period }
import ./worksheet { Inputs, Worksheet }

pub const invoice_csv = """
  destination,rate
  UK Mob,0.012
  UK Mob O2,0.025
  FR Fix,0.004
  """

pub const groups_csv = """
  group,prefix,start,end
  United Kingdom Mobile,447,2027-01-01,2027-02-01
  United Kingdom O2,4478,2027-01-15,2027-03-01
  United Kingdom O2 from February,4478,2027-02-01,2027-03-01
  France Fixed,331,2026-01-01,2028-01-01
  France Fixed,332,2026-06-01,2027-06-01
  """

// Mappings of that invoice's names. The first two clash.
pub const uk: (Text, Text) = ("UK Mob", "United Kingdom Mobile")
pub const o2: (Text, Text) = ("UK Mob O2", "United Kingdom O2")
pub const france: (Text, Text) = ("FR Fix", "France Fixed")

pub const dated_header = "destination,rate,start,end\n"

// Lima has no prefix from 20 until 25 January.
pub const changing_groups_csv = """
  group,prefix,start,end
  Mobile,447,2026-01-01,2028-01-01
  O2,447802,2027-01-15,2028-01-01
  Lima,511,2026-01-01,2027-01-10
  Lima,5112,2027-01-10,2027-01-20
  Lima,519,2027-01-25,2028-01-01
  """

// No two of these overlap.
pub const greek_groups_csv = """
  group,prefix,start,end
  Alpha,33,2026-01-01,2028-01-01
  Beta,44,2026-01-01,2028-01-01
  Gamma,55,2026-01-01,2028-01-01
  """

// From one day of January 2027 until another.
pub fn january(start: Int, end: Int) -> Period {
  Period {
    start: Date.of(2027, 1, start) else panic("that's a date"),
    end: Date.of(2027, 1, end) else panic("that's a date"),
  }
}

pub fn table_of(mappings: [(Text, Text)]) -> Table { Table { mappings: Map.of_pairs(mappings) } }

pub fn sheet_for(
  invoice_text: Str,
  mappings: [(Text, Text)] = [],
  groups_text: Str = groups_csv,
) -> Worksheet {
  inputs = Inputs { lines: invoice.parse(invoice_text), groups: groups.parse(groups_text) }
  Worksheet.new(Frozen.of(inputs), table_of(mappings))
}

// The rows have a name, a rate, a start and an end.
pub fn dated_sheet(
  rows: [Str],
  mappings: [(Text, Text)] = [],
  groups_text: Str = changing_groups_csv,
) -> Worksheet {
  sheet_for(dated_header + rows.join("\n"), mappings, groups_text)
}

// The names A, B and C, each at its own rate.
pub fn lettered_sheet(
  mappings: [(Text, Text)] = [],
  groups_text: Str = greek_groups_csv,
) -> Worksheet {
  sheet_for("destination,rate\nA,0.01\nB,0.02\nC,0.03\n", mappings, groups_text)
}
