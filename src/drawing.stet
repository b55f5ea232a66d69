// Draws a group from its edge, with a line from each leaf to the one that it's folded with.
//
//     ╭──── B1
//     │ ╭── B2
//     │ ╰── B3
//     ╰──── B4
import unicode
import extra/tui { Frame, Run, Style }
import ./book { LeafName, count_leaves }
import ./checklist
import ./description { Description }
import ./focus { Focus }
import ./pictures { Site }

type Item = leaf(Size) | canceled | plates(Site)

// `name` is the item's own, or that of the leaf which its plates are before or after.
type Row { item: Item, name: LeafName, order: Int = 0 }

// The sheets inside this many are drawn as one, so that a thick group fits.
const max_depth = 8

const muted = Style { dim: true }

pub fn title(described: Description, focus: Focus) -> Text {
  group = described.book.groups[focus.group]
  "Group {group.signature}: {count_leaves(group.size)}"
}

// How many columns the longest row needs.
pub fn columns_needed(described: Description) -> Int {
  remark = if described.is_facsimile.has(true) { " facsimile" } else { " inserted" }
  16 + 2 * side_width(described) + remark.size
}

// A leaf's side, such as [12]r or "xviii v", may be wider than a page's number. It's the same for
// the whole book, so that the text doesn't move as the caret goes from group to group.
fn side_width(described: Description) -> Int {
  has_leaves = described.pages is some(stated) and stated.runs.any(run => run.unit is :leaf)
  if not has_leaves { return 4 }
  max(described.page_labels.max_by(label => label.size)?.size else 0, 4)
}

pub fn draw(edit frame: Frame, described: Description, focus: Focus) {
  frame.put_row(0, 0, signature_strip(described, focus.group, frame.columns))
  rows = rows_of(described, focus.group)
  size = described.book.groups[focus.group].size
  current = rows.find_where(row => is_highlighted(row, focus))

  // The strip and a gap are above the group, and one line is below it.
  room = max(frame.rows - 3, 1)
  first = max(min((current else 0) - room / 2, rows.size - room), 0)
  shown = rows[first..].first_items(room)
  side = side_width(described)
  for at, row in shown {
    lines = Run { text: folds(row, size), style: Style { ..style_of(described, row), bold: false } }
    style = Style { ..style_of(described, row), reverse: is_highlighted(row, focus) }
    frame.put_row(0, at + 2, [lines, Run { text: caption(described, row, side), style }])
  }

  if first > 0 { frame.put(0, 1, "↑ {first} more", muted) }
  below = rows.size - first - shown.size
  footer = if below > 0 {
    "↓ {below} more"
  } else if current is some(at) {
    partner(rows[at].name, size)
  } else {
    ""
  }

  frame.put(0, max(frame.rows - 1, 3), footer, muted)
}

// The signatures around this one, as many as fit.
fn signature_strip(described: Description, current: Size, columns: Size) -> List<Run> {
  groups = described.book.groups
  width = tui.display_width(" {groups[current].signature} ")
  count = max(columns / width, 1)
  first = max(min(current - count / 2, groups.size - count), 0)
  List.filled_by(min(count, groups.size), step => Run {
    text: " {groups[first + step].signature} ",
    style: if first + step == current { Style { color: :cyan, reverse: true } } else { muted },
  })
}

fn rows_of(described: Description, group: Size) -> List<Row> {
  leaves = described.book.leaves
  (start, end) = described.book.leaves_of(group)
  var rows = List.filled_by(end - start, at => Row {
    item: :leaf(start + at),
    name: leaves[start + at].name,
  })

  for leaf in described.book.canceled {
    if leaf.group == group { rows.push(Row { item: :canceled, name: leaf.name }) }
  }

  for site in described.pictures.plates() {
    (beside, order) = if site.leaf >= site.slot { (site.slot, -1) } else { (site.slot - 1, 1) }
    if start <= beside < end {
      rows.push(Row { item: :plates(site), name: leaves[beside].name, order })
    }
  }

  rows.sorted_by(row => (row.name.number, row.name.extra, row.order))
}

fn is_highlighted(row: Row, focus: Focus) -> Bool {
  row.item is :leaf(leaf) and focus.extent is some(extent) and extent.covers(leaf)
}

// The lines that lead to a row, in a group that has `size` folded leaves.
fn folds(row: Row, size: Int) -> Text {
  sheets = min(size.ceil_div(2), max_depth)
  step = if sheets > 4 { 1 } else { 2 }
  number = row.name.number
  is_folded = row.item is not :plates(_) and row.name.extra == 0
  before = if row.order < 0 and row.name.extra == 0 { number - 1 } else { number }
  depth = if is_folded { min(number - 1, size - number) } else { min(before, size - before) }
  outer = "│".pad_end(step).repeat(min(depth, if is_folded { sheets - 1 } else { sheets }))
  width = sheets * step + 1
  if not is_folded { return outer.pad_end(width - 1) + "┄ " }

  corner = if depth >= sheets {
    "├"
  } else if 2 * number == size + 1 {
    "╶"
  } else if 2 * number <= size {
    "╭"
  } else {
    "╰"
  }

  line = if row.item is :canceled { " " } else { "─" }
  outer + corner + line.repeat(width - outer.char_count() - 1) + " "
}

fn caption(described: Description, row: Row, side: Int) -> Text {
  name = unicode.pad_end("{row.name}", 5)
  match row.item {
    :leaf(leaf) => {
      entry = checklist.entry_for(described, leaf)
      remark = if entry.is_missing {
        " missing"
      } else if entry.is_facsimile {
        " facsimile"
      } else if row.name.extra > 0 {
        " inserted"
      } else if entry.notes.is_empty() {
        ""
      } else {
        " noted"
      }

      "{name}{entry.front.pad_start(side)} {entry.back.pad_start(side)}{remark}"
    }
    :canceled => "{name} canceled"
    :plates(site) => checklist.plates_title(site)
      + if site.missing == site.count { " missing" } else { "" }
  }
}

fn style_of(described: Description, row: Row) -> Style {
  match row.item {
    :leaf(leaf) if described.is_missing[leaf] => Style { color: :magenta, bold: true }
    :leaf(_) => Style { color: if row.name.extra > 0 { :yellow } else { :usual } }
    :canceled => muted
    :plates(site) => Style { color: if site.missing > 0 { :magenta } else { :yellow } }
  }
}

// Says which leaf shares this one's sheet, since that's the one that comes loose with it.
fn partner(name: LeafName, size: Int) -> Text {
  other = LeafName { ..name, number: size + 1 - name.number }
  if name.extra > 0 or other == name {
    "{name} is a single leaf."
  } else {
    "{name} is folded with {other}."
  }
}
