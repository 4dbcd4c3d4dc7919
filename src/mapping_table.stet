// The mapping table, which is kept from one invoice to the next.
import json { Json }

// The group that each destination name is mapped to. It holds no rates, since each invoice has its
// own.
pub data Table { mappings: Map<Text, Text> }

Table is Json { is_saved = true }

pub fn Table.new() -> Table { Table { mappings: Map() } }

pub fn encode(table: Table) -> Text { json.pretty(json.encode(table)) + "\n" }

pub fn decode(saved: [u8]) -> Table { json.decode_saved<Table>(saved) }

// A saved table, read back, equals the one written.
pub fn reads_back(table: Table) -> Bool {
  claim succeeds and result

  decode(encode(table)) == table
}
