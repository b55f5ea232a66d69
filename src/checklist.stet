// The leaf-by-leaf checklist for packing and inspection.
import scan
import unicode
import ./book { LeafName, count_leaves }
import ./condition { Mention, says_missing }
import ./description { Description }
import ./flag { Span }
import ./pictures { Site }
import ./reading { Reading }
import ./tokens { on_one_line }
import ./wording { Picture }

// What to look for at one leaf. `front` and `back` are its pages.
pub data Entry {
  name: LeafName,
  front: Text,
  back: Text,
  is_missing: Bool,
  is_facsimile: Bool,
  notes: List<Text>,
}

// Each leaf has the two pages after those of the leaf before it.
spec fn is_entry_for(entry: Entry, described: Description, leaf: Int) -> Bool {
  described.book.leaves.get(leaf)?.name == entry.name
    and described.is_missing.get(leaf) == entry.is_missing
    and described.is_facsimile.get(leaf) == entry.is_facsimile
    and entry.front == (described.page_labels.get(2 * leaf) else "?")
    and entry.back == (described.page_labels.get(2 * leaf + 1) else "?")
}

pub fn entry_for(described: Description, leaf: Size) -> Entry {
  claim is_entry_for(result, described, leaf)

  (front, back) = book.pages_of(leaf)
  mentions = described.mentions.filter(mention => {
    mention.extent.covers(leaf) and not mention.is_beside and says_something(described, mention)
  })

  var notes = quote_all(described, mentions.map(mention => mention.phrase))
  if notes.is_empty() and described.book.leaves[leaf].name.extra > 0 { notes.push("inserted") }

  Entry {
    name: described.book.leaves[leaf].name,
    front: described.page_label(front),
    back: described.page_label(back),
    is_missing: described.is_missing[leaf],
    is_facsimile: described.is_facsimile[leaf],
    notes,
  }
}

fn entries(described: Description) -> List<Entry> {
  claim result.size == described.book.leaves.size
  claim every leaf, entry in result { is_entry_for(entry, described, leaf) }

  List.filled_by(described.book.leaves.size, leaf => entry_for(described, leaf))
}

fn says_something(described: Description, mention: Mention) -> Bool {
  described.quote(mention.phrase).trim_chars(parentheses) != described.quote(mention.place)
}

const parentheses = ascii_set("()")

fn quote_all(described: Description, phrases: [Span]) -> List<Text> {
  Set.of(phrases).map(phrase => without_half_pairs(on_one_line(described.quote(phrase))))
}

// A phrase has both of a pair of parentheses or neither, but she may have typed only one.
fn without_half_pairs(phrase: Str) -> Text {
  var kept = List<Char>(), open = List<Size>()
  for char in phrase.chars {
    if char == '(' { open.push(kept.size) }
    if char != ')' or open.pop() is not none { kept.push(char) }
  }

  for at in reverse open { _ = kept.remove(at) }
  kept.map(char => "{char}").join("")
}

// Such as "Plate", "2 maps" or "3 plates, 1 missing".
pub fn plates_title(site: Site) -> Text {
  if site.count == 1 {
    return site.kind.name[..1].upper_ascii() + site.kind.name[1..]
  }

  partly = if 0 < site.missing < site.count { ", {site.missing} missing" } else { "" }
  site.kind.counted(site.count) + partly
}

// Such as "52 leaves (104 pages) in 7 groups, 3 plates. Missing: 1 leaf. In facsimile: 2 leaves."
pub fn summary(described: Description) -> Text {
  spec shown = described.is_facsimile.count(is_facsimile => is_facsimile)
  claim if shown > 0 { result.ends_with(" In facsimile: {count_leaves(shown)}.") }

  whole = described.book
  plates = described.pictures.plate_count()
  var text = "{count_leaves(whole.leaves.size)} ({whole.page_count()} pages)"
  text.add(" in {whole.groups.size.with_noun("group", "groups")}")
  if plates > 0 { text.add(", {count_plates(plates)}") }

  lost_leaves = described.is_missing.count(is_missing => is_missing)
  lost_plates = described.pictures.plates().sum(site => site.missing)
  var losses = List<Text>()
  if lost_leaves > 0 { losses.push(count_leaves(lost_leaves)) }
  if lost_plates > 0 { losses.push(count_plates(lost_plates)) }
  if not losses.is_empty() { text.add(". Missing: {losses.join(", ")}") }

  facsimiles = described.is_facsimile.count(is_facsimile => is_facsimile)
  if facsimiles == 0 { "{text}." } else { "{text}. In facsimile: {count_leaves(facsimiles)}." }
}

fn count_plates(count: Int) -> Text { count.with_noun("plate", "plates") }

pub fn format(described: Description) -> Text {
  claim result.ends_with("{unicode.format_table(table_of(described), alignments)}\n{ending}")

  table = unicode.format_table(table_of(described), alignments)
  "{heading(described)}\n{disagreements(described)}{table}\n{ending}"
}

const alignments: List<unicode.Align> = [:right, :left, :right, :right]

const ending: Text = "Inspected by ____________   Packed by ____________   Date __________\n"

fn heading(described: Description) -> Text {
  title = described.text.lines().first_where(line => not line.is_blank()) else ""
  unicode.format_table(
    [
      ["Checklist", unicode.truncate(title.trim(), 60)],
      [
        "Formula",
        if described.formula is some(span) { on_one_line(described.quote(span)) } else { "none" },
      ],
      ["Alphabet", "{described.alphabet}"],
      ["Makeup", summary(described)],
    ],
    [],
  )
}

fn disagreements(described: Description) -> Text {
  if described.flags.is_empty() { return "" }
  lines = scan.LineIndex.new(described.text)
  rows: List<List<Text>> =
    described.flags.map(flag => { ["!", "line {lines.line_at(flag.span.start)}", flag.message] })

  "Settle these before you rely on this list:\n{unicode.format_table(rows, [])}\n"
}

// These join the claims on a description to those on its table, so that they're seen to meet.
pub proof fn a_leaf_said_to_be_missing_has_no_box(text: Str, leaf: Size) {
  claim if Reading.of(text) returns said
      and Description.read(text) returns described
      and rows_of(described) returns rows
      and table_of(described) returns table {
    if leaf < described.book.leaves.size
        and said.all_notes.any(note => says_missing(note, described.book, described.pages, leaf)) {
      every at, row in rows {
        if row == :leaf(entries_in(rows)[leaf]) { table[at][0] == "MISSING" }
      }
    }
  }
}

pub proof fn just_the_facsimiles_have_fac(text: Str, leaf: Size) {
  claim if Description.read(text) returns described
      and rows_of(described) returns rows
      and table_of(described) returns table {
    if leaf < described.book.leaves.size {
      every at, row in rows {
        if row == :leaf(entries_in(rows)[leaf]) {
          (table[at][0] == "FAC [ ]") == described.is_facsimile[leaf]
        }
      }
    }
  }
}

pub proof fn every_plate_has_a_row(text: Str) {
  claim if Description.read(text) returns described and rows_of(described) returns rows {
    every site in described.pictures.sites {
      if site.is_plate() { rows.has(:plates(site)) }
    }
  }
}

// One line of the table. `unplaced` is pictures that are counted, but have no place.
type Row = titles | blank | leaf(Entry) | plates(Site) | unplaced(Picture, Int)

// Returns the cells of each line, just as they're printed.
fn table_of(described: Description) -> List<List<Text>> {
  claim result.size == rows_of(described).size
  claim every at, row in rows_of(described) { shows(result[at], row) }

  rows_of(described).map(row => cells_of(described, row))
}

spec fn entries_in(rows: [Row]) -> [Entry] {
  rows.filter_map(row => if row is :leaf(entry) { entry } else { none })
}

fn rows_of(described: Description) -> List<Row> {
  // Each leaf has one row, in the book's order.
  claim entries_in(result).size == described.book.leaves.size
  claim every leaf, entry in entries_in(result) { is_entry_for(entry, described, leaf) }

  // Every plate has a row, and there are no others.
  claim every site in described.pictures.sites {
    if site.is_plate() and site.slot <= described.book.leaves.size { result.has(:plates(site)) }
  }

  claim every row in result {
    if row is :plates(site) { described.pictures.sites.has(site) }
  }

  claim every (kind, count) in described.pictures.unplaced { result.has(:unplaced(kind, count)) }

  var rows: List<Row> = [:titles]
  leaves = described.book.leaves
  plates = described.pictures.plates().group_by(site => site.slot)
  all = entries(described)
  for at, entry in all {
    invariant entries_in(rows) == all[..at]
    invariant every site in described.pictures.sites {
      if site.is_plate() and site.slot < at { rows.has(:plates(site)) }
    }

    invariant every row in rows {
      if row is :plates(site) { described.pictures.sites.has(site) }
    }

    starts_group = at > 0 and leaves[at].group != leaves[at - 1].group
    rows.append(rows_in_gap(plates.get(at) else [], at, starts_group))
    rows.push(:leaf(entry))
  }

  rows.append(rows_in_gap(plates.get(leaves.size) else [], leaves.size, false))
  for (kind, count) in described.pictures.unplaced { rows.append([:blank, :unplaced(kind, count)]) }
  rows
}

// A blank line parts the groups, and a plate stays with the leaf that its note names.
fn rows_in_gap(plates: [Site], gap: Size, starts_group: Bool) -> List<Row> {
  claim entries_in(result).is_empty()
  claim every site in plates { result.has(:plates(site)) }
  claim every row in result {
    if row is :plates(site) { plates.has(site) }
  }

  var rows = plates.filter(site => site.leaf < gap).map(site => Row.plates(site))
  if starts_group { rows.push(:blank) }
  rows + plates.filter(site => site.leaf >= gap).map(site => Row.plates(site))
}

// What's missing has no box to tick, and all else has. If only some of the plates in a place are
// missing, their title says so. Several pictures are shown with their count.
spec fn shows(cells: [Text], row: Row) -> Bool {
  match row {
    :titles | :blank =>
      not cells.has("[ ]") and not cells.has("MISSING") and not cells.has("FAC [ ]")
    :leaf(entry) => cells.size == 5
      and cells[0]
        == (if entry.is_missing {
          "MISSING"
        } else if entry.is_facsimile {
          "FAC [ ]"
        } else {
          "[ ]"
        })
      and cells[1] == "{entry.name}"
      and cells[2] == entry.front
      and cells[3] == entry.back
    :plates(site) => cells.size == 5
      and cells[0] == (if site.missing >= site.count { "MISSING" } else { "[ ]" })
      and (not (0 < site.missing < site.count) or cells[1].ends_with(", {site.missing} missing"))
      and (site.count == 1 or cells[1].starts_with(site.kind.counted(site.count)))
    :unplaced(kind, count) =>
      cells.size == 5 and cells[0] == "[ ]" and cells[1] == kind.counted(count)
  }
}

fn cells_of(described: Description, row: Row) -> List<Text> {
  claim shows(result, row)

  match row {
    :titles => ["", "Leaf", "Front", "Back", "Notes"]
    :blank => []
    :leaf(entry) => [
      if entry.is_facsimile and not entry.is_missing { "FAC [ ]" } else { box(entry.is_missing) },
      "{entry.name}",
      entry.front,
      entry.back,
      entry.notes.join("; "),
    ]
    :plates(site) => {
      notes = quote_all(described, site.phrases).join("; ")
      [box(site.missing >= site.count), plates_title(site), "", "", notes]
    }
    :unplaced(kind, count) => [box(false), kind.counted(count), "", "", "place not given"]
  }
}

fn box(is_missing: Bool) -> Text {
  if is_missing { "MISSING" } else { "[ ]" }
}
