test "a table is saved with a line for each name" {
  expect encode(Table { mappings: Map.of_pairs([("UK \"Mob\"", "UK Mobile"), ("Perú", "Peru")]) })
    == """
      \{
        "mappings": \{
          "UK \\"Mob\\"": "UK Mobile",
          "Perú": "Peru"
        }
      }

      """
}

test "any table reads back" (table: Table) { expect reads_back(table) }

test "a file that saving would damage isn't taken for a table" {
  saved = each(
    "",
    `{}`,
    "destination,rate",
    `{"mappings": {"UK": "A"`,
    `{"mappings": {"UK": "A", "UK": "B"}}`,
    `{"mappings": {}, "comment": "mine"}`,
  )
  expect decode(saved) fails json.Error { .. }
}
