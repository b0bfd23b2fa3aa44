import ./helpers { smooth }

test "outside a clause, switches and a clause's end are ignored" {
  stray = each("[none]", "[one]", "[many]", "[any]", "[/clause]")
  expect smooth("{stray}[a]h{stray}our {stray}.\n{stray}\nx") == "an hour .\n\nx"
  expect smooth("[list]x{stray}[item]y{stray}[item]z[end]") == "x, y, and z"
}
