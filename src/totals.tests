// A lone count of leaves beside the rest of a statement, as in "52 leaves, pp. [8], 96".
import ./checklist
import ./description { Description }
import ./helpers { collation, describe, messages, missing, sides_of }

test "a total of leaves isn't added to the pages that follow it" {
  described = Description.read(
    "8°: A-F8 G4 [$4 signed]; 52 leaves, pp. [8] 1-96. Lacks pp. 11-12. Plate facing p. 40."
  )
  expect described.flags == [] and described.is_missing.count(is_lost => is_lost) == 1
  b2 = checklist.entry_for(described, 9)
  expect ("{b2.name}", b2.front, b2.back, b2.is_missing) == ("B2", "11", "12", true)

  // C8 is the 24th leaf.
  expect described.pictures.sites.map(site => (site.kind, site.slot)) == [(:plate, 24)]
}

test "nor to the numbered leaves, nor to the pages before it" {
  lacking = "{each("52", "51 (of 52)")} leaves, ff. [4], 48. Lacks f. 12."
  expect missing(describe(lacking)) == "B8" and messages(describe(lacking)) == []
  paged = each("52 leaves, 104 pp.", "104 pp., 52 leaves.")
  expect sides_of(paged, "A1") == "1, 2" and messages(describe(paged)) == []
}

test "a total of leaves has to agree with the rest, which numbers the book" {
  expect sides_of(each("50 leaves, pp. [8], 96.", "52 leaves, pp. [8], 94."), "A5") == "1, 2"
  expect messages(describe("50 leaves, pp. [8], 96."))
    == ["This comes to 50 leaves, but the book is also stated as 104 pages."]
  expect messages(describe("52 leaves, pp. [8], 94.")) == [
    "This comes to 52 leaves, but the book is also stated as 102 pages.",
    "The stated pages come to 102, which is 2 too few for 52 leaves (104 pages).",
  ]
}

test "a count of leaves is one of the runs unless it and the rest are each over half the book" {
  (text, leaf) = each(
    ("2 leaves, 100 pp.", "A3"),
    ("26 leaves, 52 pp.", "D3"),
    ("27 leaves, 54 pp. 2 leaves inserted after G4.", "D4"),
  )
  expect sides_of(text, leaf) == "1, 2" and messages(describe(text)) == []
  expect messages(describe("[4], 52 leaves."))
    == ["The statement comes to 56 leaves, which is 4 too many for the formula's 52."]
  expect messages(describe("52 leaves, [2] pp.")) == [
    "The stated leaves and pages come to 106 pages, which is 2 too many for 52 leaves (104 pages).",
  ]
}

// What the statements decide: each page's label, the leaves that are missing and the flags.
fn verdict(text: Str) -> (List<Text>, List<Bool>, List<Text>) {
  described = Description.read(text)
  (described.page_labels, described.is_missing, messages(described))
}

fn has_count_over_half(runs: PlannedRuns, leaves: Int) -> Bool {
  runs.size > 1 and [runs[0], runs[runs.size - 1]].any(run => {
    run.is_leaves and run.label is not :bare and 2 * run.count > leaves
  })
}

type LoneCount = Int where 2 <= it <= 60

test "a lone count is parted as by a semicolon just if it and the rest are each over half" (
  runs: PlannedRuns,
  count: LoneCount,
) {
  var rest_pages = 0
  for at, run in runs {
    is_leaves = is_run_of_leaves(runs, at) else return
    rest_pages += if is_leaves { 2 * run.count } else { run.count }
  }

  // A part is over half the book if it has more pages than the book has leaves.
  smaller = min(2 * count, rest_pages)
  leaves = max(each(smaller - 1, smaller, count, count + rest_pages / 2), 3)
  formula = "Collation: A{leaves - 2}. 2 leaves inserted after A1."

  lone = each("{count} leaves", "[{count}] leaves", "{count - 1} (of {count}) leaves")
  rest = runs.map(run => run.spelled()).join(", ")
  text = each("{formula} {lone}# @. Lacks A1.", "{formula} @# {lone}. Lacks A1.")
  joined = text.replace("#", ",").replace("@", rest)
  described = Description.read(joined)
  if smaller <= leaves {
    is_whole = described.pages?.page_count() == 2 * count + rest_pages and described.restated == []
    may_part_another = has_count_over_half(runs, leaves) and 2 * count + rest_pages > 2 * leaves
    expect is_whole or may_part_another
  } else if has_count_over_half(runs, leaves) {
    // The rule doesn't say which of two such counts is parted.
    expect described.restated != []
  } else {
    // With no leaves beside them, runs of pages are one statement only if they share a label.
    is_paged = every at in 0..runs.size { is_run_of_leaves(runs, at) == false }
    alone = if is_paged { "pp. " + runs.map(run => run.name(run.count)).join(", ") } else { rest }
    expect verdict(joined) == verdict(text.replace("#", ";").replace("@", alone))
  }
}

test "no way to give the total beside its numbering counts the book twice" {
  total = each("52 leaves", "[52] leaves", "51 (of 52) leaves", "51 leaves (of 52)", "ff. 52")
  numbering = each(
    "pp. [8], 96",
    "104 pp.",
    "ff. [4], 48",
    "ff. [4], 47 (of 48)",
    "ff. [52]",
    "pp. viii, ff. 48",
    "pp. 102, [1 leaf]",
    "ff. 51, [1 leaf]",
  )
  text = each("#@ $", "$@ #", "Pagination: #@ $", "#@ $@ 52 leaves", "pp. 104. Foliation: #@ $")
    .replace("#", total)
    .replace("$", numbering)
  (joined, parted) = (text.replace("@", ","), text.replace("@", ";"))
  expect verdict("{collation} {joined}. Lacks A1.") == verdict("{collation} {parted}. Lacks A1.")
  expect messages(describe("{joined}. Lacks A1.")) == []
}

test "a total's label doesn't turn the ads before it into leaves" {
  text = "88 pp., 16 ads, 52 leaves."
  expect sides_of(text, "G4") == "15, 16" and messages(describe(text)) == []
}

test "a note in the sentence before doesn't hide a total of leaves" {
  expect messages(describe("Title stained. 50 leaves, ff. 1-52."))
    == ["This comes to 50 leaves, but the book is also stated as 52 leaves."]
}
