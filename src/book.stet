// The unfolded book: every leaf of a complete copy, in order.
import ./formula { Group }
import ./signature { Signature }

// `extra` counts the leaves that are inserted after a folded one, so B3+1 follows B3.
pub data LeafName { signature: Signature, number: Int, extra: Int = 0 }

LeafName is Shown {
  fn text(self) -> Text {
    if @extra == 0 { "{@signature}{@number}" } else { "{@signature}{@number}+{@extra}" }
  }
}

pub data Leaf { name: LeafName, group: Size }

pub type Book {
  pub readonly groups: List<Group>,
  pub readonly leaves: List<Leaf>,
  // These were folded, and then cut out of every copy. They have no pages.
  pub readonly canceled: List<Leaf> = [],
}

spec fn is_folded_from(name: LeafName, group: Group) -> Bool {
  name.signature == group.signature and 1 <= name.number <= group.size and name.extra == 0
}

pub fn Book.unfold(take groups: List<Group>) -> Book {
  claim result.leaves.size == groups.sum(group => group.size)
  claim every leaf in result.leaves {
    leaf.group < groups.size and is_folded_from(leaf.name, groups[leaf.group])
  }

  claim every group in groups {
    every number in 1..=group.size {
      result.leaves.any(leaf => leaf.name == LeafName { signature: group.signature, number })
    }
  }

  var leaves = List<Leaf>()
  for at, group in groups {
    leaves.append(List.filled_by(group.size, before => {
      Leaf { name: LeafName { signature: group.signature, number: before + 1 }, group: at }
    }))
  }

  Book { groups, leaves }
}

pub fn Book.cancel(edit self, is_canceled: fn(Size) -> Bool) {
  for at, leaf in replace(edit @leaves, []) {
    if is_canceled(at) { @canceled.push(leaf) } else { @leaves.push(leaf) }
  }
}

// Inserts that many leaves in each gap. A gap is numbered by how many leaves come before it.
pub fn Book.insert(edit self, counts: Map<Size, Int>) {
  var leaves = List<Leaf>()
  for gap in 0..=@leaves.size {
    for extra in 1..=(counts.get(gap) else 0) {
      leaves.push(Leaf { name: @inserted_name(gap, extra), group: @leaves[max(gap - 1, 0)].group })
    }

    if gap < @leaves.size { leaves.push(@leaves[gap]) }
  }

  @leaves = leaves
}

// A leaf that's inserted in front of the whole book follows no leaf, and is called A0+1.
pub fn Book.inserted_name(self, gap: Size, extra: Int) -> LeafName {
  if gap == 0 {
    return LeafName { signature: @leaves[0].name.signature, number: 0, extra }
  }

  LeafName { ..@leaves[gap - 1].name, extra }
}

pub fn Book.find(self, name: LeafName) -> Size? { @leaves.find_where(leaf => leaf.name == name) }

// Returns the group's first leaf, and the one after its last.
pub fn Book.leaves_of(self, group: Size) -> (Size, Size) {
  (
    @leaves.partition_point(leaf => leaf.group < group),
    @leaves.partition_point(leaf => leaf.group <= group),
  )
}

pub fn Book.range_name(self, first: Size, last: Size) -> Text {
  if first == last { "{@leaves[first].name}" } else { "{@leaves[first].name}-{@leaves[last].name}" }
}

pub fn Book.page_count(self) -> Int { 2 * @leaves.size }

// The positions among the book's pages of a leaf's front and back.
pub fn pages_of(leaf: Size) -> (Int, Int) { (2 * leaf, 2 * leaf + 1) }

pub fn leaf_of(page: Size) -> Size {
  claim pages_of(result).0 == page or pages_of(result).1 == page

  page / 2
}

pub fn count_leaves(count: Int) -> Text { count.with_noun("leaf", "leaves") }
