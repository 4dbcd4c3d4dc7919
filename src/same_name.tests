fn group_for(name: Text, names: [Text]) -> Text? {
  find_groups([name], Map.of(names, group => (group, []))).get(name)
}

test "case, accents, and the spaces and hyphens between words don't matter" {
  name = each("PERU - LIMA", "peru-lima", "-Peru  Lima-", "Peru\u{301}\u{a0}Lima", "Perú\tLima")
  expect group_for(name, ["Peru", "Perú Lima"]) == "Perú Lima"
  expect group_for("Perú Lima", ["Peru", name]) == name
}

test "the words have to be the same ones, in the same order" {
  name = each("Lima Peru", "PeruLima", "Peru", "Peru Lima 2", "Per uLima", "Peru Lima Lima", "-")
  expect group_for(name, ["Perú Lima"]) is none
}

test "no other dash or mark parts words" {
  name = each("Peru\u{2013}Lima", "Peru \u{2013} Lima", "Peru_Lima", "Peru/Lima", "Peru, Lima")
  expect group_for(name, [each("Peru Lima", "Peru-Lima")]) is none
}

test "of several groups that are the same, only the exact spelling is taken" {
  names: List<Text> = ["Spain Mobile", "SPAIN MOBILE", "Spain-Mobile"]
  for name in names { expect group_for(name, names) == name }
  expect group_for(each("spain-mobile", "Spain  Mobile"), names[..each(2, 3)]) is none
}
