// Portraits, tables, plans and charts, which are bound in only in some wordings.
import ./checklist
import ./helpers { describe, messages, picture_rows }

test "a portrait that faces a leaf, and folding tables, get rows of their own" {
  notes = "Portrait facing A1. With 12 plates and 2 folding tables."
  expect picture_rows(notes) == ["[ ] Portrait before A1", "[ ] 12 plates", "[ ] 2 tables"]
  expect checklist.summary(describe(notes)).ends_with(", 15 plates.")
  expect messages(describe(notes)) == []
}

test "a missing table isn't a missing leaf" {
  notes = "Lacks the folding table facing B1."
  expect picture_rows(notes) == ["MISSING Table before B1"] and messages(describe(notes)) == []
  expect not describe(notes).is_missing.has(true)
}

test "a portrait on a leaf has no row, and a portrait frontispiece has one" {
  expect picture_rows("Woodcut portrait on A1v.") == []
  expect picture_rows("Portrait frontispiece facing A1.") == ["[ ] Frontispiece before A1"]
}

// A # stands for the noun.
const notes_on_maps = [
  "# facing B1.",
  "Engraved # of William and Mary, facing B2v.",
  "2 #s, facing B1 and C1.",
  "3 #s facing B1, C1.",
  "# opposite the title (A1).",
  "# to face A2.",
  "12 plates foxed, engraved # facing A1.",
  "# (foxed) facing A1.",
  "With 2 folding and colored #s.",
  "With a # facing the title.",
  "Lacks the # facing B1.",
  "# facing B1 missing.",
  "The # facing B1 was cut out.",
  "Lacks A1 and the # facing B1.",
  "Tear to the # facing H1.",
  "# facing B1. Lacks the plate facing B1.",
  "With a folding #.",
  "With 2 large folding engraved #s.",
  "With 2 #s (folding).",
  "With 2 #s, both folding.",
  "With 2 folding\n#s.",
  "With a folding\n#.",
  "With 2 folding #s\nlacks G4.",
  "Folding # after G4.",
  "Folding # between B1 and B2.",
  "Folding # on B2. Lacks B2.",
  "Lacks the folding #.",
  "No folding #.",
  "No folding #s missing.",
  "With 3 folding #s, one missing.",
  "With 2 (of 3) folding #s.",
  "With 3 folding #s. Folding # facing B1.",
  "Tear to 2 folding #s. 3 folding #s.",
  "2 folding #s. 3 folding #s.",
  "With 12 plates, including 2 folding #s.",
  "With thirty folding #s.",
  "With 12 plates and 2 folding #s. Lacks the # facing B1. Lacks 1 plate.",
  "The 2 folding #s were cut out.",
]

test "whatever is said of a map can be said of a portrait, a table, a plan or a chart" {
  notes = notes_on_maps[each(0..notes_on_maps.size)]
  kind = each("portrait", "table", "plan", "chart")
  (own, of_map) = (notes.replace("#", kind), notes.replace("#", "map"))
  expect picture_rows(own).map(row => row.lower_ascii())
    == picture_rows(of_map).map(row => row.lower_ascii().replace("map", kind))
  expect messages(describe(own))
    == messages(describe(of_map)).map(message => message.replace("map", kind))
  expect describe(own).is_missing == describe(of_map).is_missing
}

test "each of them is counted apart from the others" {
  notes = "2 folding plans, 5 folding charts, 3 maps, 4 folding tables and a folding portrait."
  expect picture_rows(notes)
    == ["[ ] 3 maps", "[ ] 1 portrait", "[ ] 4 tables", "[ ] 2 plans", "[ ] 5 charts"]
  expect messages(describe(notes)) == []
  expect picture_rows("5 maps, including 2 folding plans.") == ["[ ] 5 maps"]
}

test "one that neither folds nor faces a leaf may be printed on one, and has no row" {
  notes = each(
    "With 2 #s.",
    "# on B2.",
    "# after B2.",
    "# at G4.",
    "# on A1v facing A2.",
    "With a # of a man facing left, on A1v.",
    "Tear to the # (A2).",
    "No folding of the #.",
  )
  expect picture_rows(notes.replace("#", each("portrait", "table", "plan", "chart"))) == []
}

test "one that's only a name for another picture adds no row" {
  name = each(
    "Folding portrait frontispiece",
    "Frontispiece portrait of the author",
    "Folding frontispiece-portrait",
    "Frontispiece with a portrait",
    "Portrait of the author as frontispiece",
  )
  expect picture_rows(name + each(".", " facing A1.")) == ["[ ] Frontispiece before A1"]
  expect picture_rows("2 plates of plans facing B1, C1.")
    == ["[ ] Plate before B1", "[ ] Plate before C1"]
}
