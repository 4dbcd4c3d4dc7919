// The mapping table, which is kept from one invoice to the next.
import json { Json }

// The group that each destination name is mapped to. It holds no rates, since each invoice has its
// own.
pub data Table { mappings: Map<Text, Text> }

Table is Json { is_saved = true }

pub fn Table.new() -> Table { Table { mappings: Map() } }

pub fn Table.with_all(self, added: Map<Text, Text>) -> Table {
  claim every name: Text {
    result.mappings.get(name) == (added.get(name) else @mappings.get(name))
  }

  var mappings = copy @mappings
  for name, group in added { mappings[name] = group }

  Table { mappings }
}

pub fn Table.only(self, is_kept: fn(Text) -> Bool) -> Table {
  claim every name: Text {
    result.mappings.get(name) == if is_kept(name) { @mappings.get(name) } else { none }
  }

  Table { mappings: @mappings.filter((name, _) => is_kept(name)) }
}

// Whether a file with these bytes holds this table.
pub spec fn is_saved_as(table: Table, saved: [u8]) -> Bool {
  is_utf8(json.unmarked(saved)) and json.means_as_saved(json.unmarked(saved), table)
}

pub fn encode(table: Table) -> Text {
  claim is_saved_as(table, result.bytes)

  json.pretty(json.encode(table)) + "\n"
}

pub fn decode(saved: [u8]) -> Table {
  claim if succeeds { is_saved_as(result, saved) }
  claim every table: Table {
    if is_saved_as(table, saved) { succeeds and result == table }
  }

  json.decode_saved<Table>(saved)
}

// A saved table, read back, equals the one written.
pub fn reads_back(table: Table) -> Bool {
  claim succeeds and result

  decode(encode(table)) == table
}
