// Maps many names in one change.
part of worksheet

// The invoice's names that the table doesn't have, in the order of their first lines.
fn Worksheet.new_names(self) -> List<Text> {
  Set.of(@inputs.lines.map(line => line.destination))
    .keys()
    .filter(name => not @table.mappings.has(name))
}

// Adds mappings for names that have none, in order, and returns a clash for each that's refused.
fn Worksheet.map_together(edit self, wanted: Map<Text, Text>) -> Map<Text, Clash> {
  var table = copy @table
  for name, group in wanted { table.mappings[name] = group }
  proposed = Worksheet.new(@inputs, table)
  contested = Set.of(wanted.keys().filter(name => proposed.clashes.has(name)))
  if contested.is_empty() {
    self = proposed
    return Map()
  }

  // A name that clashes with none of the others has no say in which are refused.
  clashing = Table { mappings: table.mappings.filter((name, _) => proposed.clashes.has(name)) }
  refusals = clash.find_refusals(list_billings(@inputs.value, clashing), contested)
  table.mappings.retain((name, _) => not refusals.has(name))
  settled = Worksheet.new(@inputs, table)
  if wanted.any((name, _) => settled.clashes.has(name)) { panic("a clash wasn't refused") }
  self = settled
  refusals
}

// How many mappings were added, and why the first name that was refused couldn't have one.
pub data Tally { count: Size, first_refusal: Clash? }

// Maps each name that has no mapping to the group of the same name, unless that's refused.
pub fn Worksheet.map_same_names(edit self) -> Tally {
  wanted = same_name.find_groups(@new_names(), @inputs.groups)
  earlier_count = @table.mappings.size
  refusals = @map_together(wanted)
  Tally {
    count: @table.mappings.size - earlier_count,
    first_refusal: wanted.keys()
      .first_where(name => refusals.has(name))
      .map(name => refusals[name]),
  }
}
