// The unfolded book: every leaf of a complete copy, in order.
import ./formula { Group }
import ./signature { Signature }

// `extra` counts the leaves that are inserted after a folded one, so B3+1 follows B3.
pub data LeafName { signature: Signature, number: Int, extra: Int = 0 }

LeafName is Shown {
  fn text(self) -> Text {
    if @extra == 0 { "{@signature}{@number}" } else { "{@signature}{@number}+{@extra}" }
  }
}

pub data Leaf { name: LeafName, group: Size }

pub type Book {
  pub readonly groups: List<Group>,
  pub readonly leaves: List<Leaf>,
  // These were folded, and then cut out of every copy. They have no pages.
  pub readonly canceled: List<Leaf> = [],
}
  // The leaves are in order, so none is there twice.
  claim are_in_order(@leaves)
  claim every leaf in @leaves { belongs_to_group(leaf, @groups) }
  // Each leaf that's folded is in the book or else canceled, and not both.
  claim every at, group in @groups {
    every number in 1..=group.size {
      has_folded(@leaves, at, number) != has_folded(@canceled, at, number)
    }
  }

// Leaves go by their group, then by their number, and then by what's inserted after them.
pub spec fn precedes(a: Leaf, b: Leaf) -> Bool {
  if a.group != b.group { return a.group < b.group }
  if a.name.number != b.name.number {
    a.name.number < b.name.number
  } else {
    a.name.extra < b.name.extra
  }
}

pub spec fn are_in_order(leaves: [Leaf]) -> Bool {
  every later in 0..leaves.size {
    every at in 0..later { precedes(leaves[at], leaves[later]) }
  }
}

pub spec fn belongs_to_group(leaf: Leaf, groups: [Group]) -> Bool {
  group = groups.get(leaf.group) else return false
  is_numbered = 1 <= leaf.name.number <= group.size or leaf.name.number == 0 and leaf.name.extra > 0
  leaf.name.signature == group.signature and is_numbered and leaf.name.extra >= 0
}

pub spec fn has_folded(leaves: [Leaf], group: Int, number: Int) -> Bool {
  any leaf in leaves {
    leaf.group == group and leaf.name.number == number and leaf.name.extra == 0
  }
}

spec fn is_folded_from(name: LeafName, group: Group) -> Bool {
  name.signature == group.signature and 1 <= name.number <= group.size and name.extra == 0
}

pub fn Book.unfold(take groups: List<Group>) -> Book {
  claim result.groups == groups and result.canceled.is_empty()
  claim result.leaves.size == groups.sum(group => group.size)
  claim every leaf in result.leaves {
    leaf.group < groups.size and is_folded_from(leaf.name, groups[leaf.group])
  }

  claim every group in groups {
    every number in 1..=group.size {
      result.leaves.any(leaf => leaf.name == LeafName { signature: group.signature, number })
    }
  }

  var leaves = List<Leaf>()
  for at, group in groups {
    leaves.append(List.filled_by(group.size, before => {
      Leaf { name: LeafName { signature: group.signature, number: before + 1 }, group: at }
    }))
  }

  Book { groups, leaves }
}

// `is_canceled` has one item for each leaf.
pub fn Book.cancel(edit self, is_canceled: [Bool]) {
  require is_canceled.size == @leaves.size
  claim @groups == old @groups
  claim every at, leaf in old @leaves { @leaves.has(leaf) == not is_canceled[at] }
  claim every leaf in @leaves { (old @leaves).has(leaf) }

  var kept = List<Leaf>(), cut = List<Leaf>()
  for at, leaf in @leaves {
    invariant every other in kept {
      any before in 0..at { @leaves[before] == other and not is_canceled[before] }
    }

    invariant every other in cut {
      any before in 0..at { @leaves[before] == other and is_canceled[before] }
    }

    invariant every before in 0..at {
      if is_canceled[before] { cut.has(@leaves[before]) } else { kept.has(@leaves[before]) }
    }

    if is_canceled[at] { cut.push(leaf) } else { kept.push(leaf) }
  }

  @leaves = kept
  @canceled.append(cut)
}

// Inserts that many leaves in each gap. A gap is numbered by how many leaves come before it.
pub fn Book.insert(edit self, counts: Map<Size, Int>) {
  proved require every leaf in @leaves { leaf.name.extra == 0 }
  claim @groups == old @groups and @canceled == old @canceled
  claim every leaf in old @leaves { @leaves.has(leaf) }
  claim every leaf in @leaves {
    (old @leaves).has(leaf) or is_asked_for(leaf, old @leaves, counts)
  }

  claim every gap in 0..=(old @leaves).size {
    every extra in 1..=(counts.get(gap) else 0) { has_inserted(@leaves, old @leaves, gap, extra) }
  }

  var leaves = List<Leaf>()
  for gap in 0..@leaves.size + 1 {
    // These two are why the new list still keeps the claims below Book.
    invariant every leaf in leaves { belongs_to_group(leaf, @groups) }
    invariant every leaf in leaves {
      gap > @leaves.size
        or gap > 0 and (leaf == @leaves[gap - 1] or precedes(leaf, @leaves[gap - 1]))
    }

    invariant every at in 0..min(gap, @leaves.size) { leaves.has(@leaves[at]) }

    spec earlier = leaves
    added = @inserted_leaves(gap, counts.get(gap) else 0)
    leaves.extend(added)
    if gap < @leaves.size { leaves.push(@leaves[gap]) }
    prove every extra in 1..=added.size { has_inserted(leaves, @leaves, gap, extra) } by {
      prove leaves[earlier.size + extra - 1] == added[extra - 1]
    }
  }

  @leaves = leaves
}

fn Book.inserted_leaves(self, gap: Size, count: Int) -> List<Leaf> {
  claim result.size == max(count, 0)
  claim every at, leaf in result { leaf.name.extra == at + 1 and is_in_gap(leaf, @leaves, gap) }

  List.filled_by(max(count, 0), before => {
    Leaf { name: @inserted_name(gap, before + 1), group: @leaves[max(gap - 1, 0)].group }
  })
}

// Whether this is an inserted leaf that has that many of the `folded` ones before it.
pub spec fn is_in_gap(leaf: Leaf, folded: [Leaf], gap: Int) -> Bool {
  beside = folded.get(max(gap - 1, 0)) else return false
  is_alike = leaf.group == beside.group and leaf.name.signature == beside.name.signature
  is_alike
    and leaf.name.extra > 0
    and leaf.name.number == if gap == 0 { 0 } else { beside.name.number }
}

pub spec fn has_inserted(leaves: [Leaf], folded: [Leaf], gap: Int, extra: Int) -> Bool {
  any leaf in leaves { is_in_gap(leaf, folded, gap) and leaf.name.extra == extra }
}

pub spec fn is_asked_for(leaf: Leaf, folded: [Leaf], counts: Map<Size, Int>) -> Bool {
  any gap in 0..=folded.size {
    is_in_gap(leaf, folded, gap) and leaf.name.extra <= (counts.get(gap) else 0)
  }
}

// A leaf that's inserted in front of the whole book follows no leaf, and is called A0+1.
pub fn Book.inserted_name(self, gap: Size, extra: Int) -> LeafName {
  if gap == 0 {
    return LeafName { signature: @leaves[0].name.signature, number: 0, extra }
  }

  LeafName { ..@leaves[gap - 1].name, extra }
}

pub fn Book.find(self, name: LeafName) -> Size? { @leaves.find_where(leaf => leaf.name == name) }

// Returns the group's first leaf, and the one after its last.
pub fn Book.leaves_of(self, group: Size) -> (Size, Size) {
  claim result.0 <= result.1 <= @leaves.size
  claim every at, leaf in @leaves {
    (at >= result.0) == (leaf.group >= group) and (at < result.1) == (leaf.group <= group)
  }

  (
    @leaves.partition_point(leaf => leaf.group < group),
    @leaves.partition_point(leaf => leaf.group <= group),
  )
}

pub fn Book.range_name(self, first: Size, last: Size) -> Text {
  if first == last { "{@leaves[first].name}" } else { "{@leaves[first].name}-{@leaves[last].name}" }
}

pub fn Book.page_count(self) -> Int { 2 * @leaves.size }

// The positions among the book's pages of a leaf's front and back.
pub fn pages_of(leaf: Size) -> (Int, Int) { (2 * leaf, 2 * leaf + 1) }

pub fn leaf_of(page: Size) -> Size {
  claim pages_of(result).0 == page or pages_of(result).1 == page

  page / 2
}

pub fn count_leaves(count: Int) -> Text { count.with_noun("leaf", "leaves") }
