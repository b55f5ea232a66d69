// Lists of lost plates or inserted leaves that go on to lost leaves.
import ./helpers { describe, flagged_words }
import ./loss_helpers { asked }

test "a gathering that's lost along with some plates isn't another plate" {
  described = describe("Lacks the plates facing B2 and C3, and gathering G.")
  expect described.pictures.sites.map(site => (site.count, site.missing)) == [(1, 1), (1, 1)]
  expect asked(described) == ["G1-G4"] and described.flags.size == 1
}

test "leaves that are lost after a list of gaps are asked about, and fill no gap" {
  (things, plates, inserted) = each(
    ("the plates facing B2 and C3", 2, 0),
    ("the 2 maps after B2 and C3", 2, 0),
    ("the plates facing B2, C3 and D1", 3, 0),
    ("the plates between B2 and B3, C3 and C4", 2, 0),
    ("the leaves inserted after B2 and C3", 0, 2),
  )
  (link, words) = each(
    (", and", "gathering G"),
    (" and", "gatherings F-G"),
    (",", "quire G"),
    (", and", "pp. 99-100"),
    (" and", "pp. 97-100"),
    (", and", "G4"),
    (", and", "G3-4"),
  )
  sentence = each("Lacks #.", "# missing.").replace("#", "{things}{link} {words}")
  described = describe("pp. {104 + 2 * inserted}. {sentence}")
  expect flagged_words(described) == [words]
  expect described.pictures.plate_count() == plates and described.book.leaves.size == 52 + inserted
}

test "a list that has only gaps still has a plate in each" {
  sentence = each(
    "Lacks the plates facing B2, C3, and G4.",
    "Lacks the plates facing B2, p. 40 and pp. 50-51.",
    "Lacks the 3 plates facing B2 and C3, and G4.",
    "Lacks the plates facing B2 and C3, and after gathering G.",
    "Lacks the plates after gatherings B, C and G.",
    "Lacks the plates between B2 and B3, C3 and C4, and G1 and G2.",
    "Plates after B2 and C3, and gathering G.",
  )
  described = describe("pp. 104. {sentence}")
  expect described.pictures.plate_count() == 3 and described.flags == []
}
