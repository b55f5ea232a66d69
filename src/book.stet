// The unfolded book: every leaf of a complete copy, in order.
import ./formula { Group }
import ./signature { Signature }

// `extra` counts the leaves that are inserted after a folded one, so B3+1 follows B3.
pub data LeafName { signature: Signature, number: Int, extra: Int = 0 }

LeafName is Shown {
  fn text(self) -> Text {
    if @extra == 0 { "{@signature}{@number}" } else { "{@signature}{@number}+{@extra}" }
  }
}

pub data Leaf { name: LeafName, group: Size }

pub type Book { pub readonly groups: List<Group>, pub readonly leaves: List<Leaf> }

spec fn is_folded_from(name: LeafName, group: Group) -> Bool {
  name.signature == group.signature and 1 <= name.number <= group.size and name.extra == 0
}

pub fn Book.unfold(take groups: List<Group>) -> Book {
  claim result.leaves.size == groups.sum(group => group.size)
  claim every leaf in result.leaves {
    leaf.group < groups.size and is_folded_from(leaf.name, groups[leaf.group])
  }

  var leaves = List<Leaf>()
  for at, group in groups {
    leaves.append(List.filled_by(group.size, before => {
      Leaf { name: LeafName { signature: group.signature, number: before + 1 }, group: at }
    }))
  }

  Book { groups, leaves }
}

pub fn Book.find(self, name: LeafName) -> Size? { @leaves.find_where(leaf => leaf.name == name) }

// Returns the group's first leaf, and the one after its last.
pub fn Book.leaves_of(self, group: Size) -> (Size, Size) {
  (
    @leaves.partition_point(leaf => leaf.group < group),
    @leaves.partition_point(leaf => leaf.group <= group),
  )
}

pub fn Book.range_name(self, first: Size, last: Size) -> Text {
  if first == last { "{@leaves[first].name}" } else { "{@leaves[first].name}-{@leaves[last].name}" }
}

pub fn Book.page_count(self) -> Int { 2 * @leaves.size }

// The positions among the book's pages of a leaf's front and back.
pub fn pages_of(leaf: Size) -> (Int, Int) { (2 * leaf, 2 * leaf + 1) }

pub fn leaf_of(page: Size) -> Size {
  claim pages_of(result).0 == page or pages_of(result).1 == page

  page / 2
}

pub fn count_leaves(count: Int) -> Text { count.with_noun("leaf", "leaves") }
