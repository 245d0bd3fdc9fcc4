// A group's subgroups, and which of them lie directly inside which.
import ./group { Element, Group, identity }
import ./names { group_name, lowered, set_text }
import ./subgroups {
  Subset, are_all_subgroups, are_members, forms_subgroup, is_subgroup, is_subset, lists_subgroup,
}

// A subgroup's position in the lattice's list.
pub type SubgroupId = Int

pub type Lattice {
  pub readonly group: Group,
  pub readonly subgroups: List<Subset>,
  // For each subgroup, its maximal subgroups. These are the lines of the diagram.
  pub readonly maximal: List<List<SubgroupId>>,
  // The number in each subgroup's label. A quotient's subgroups take theirs from G's.
  pub readonly numbers: List<Int>,
}
  claim are_all_subgroups(@group, @subgroups)
  claim @maximal.size == @subgroups.size
  claim every outer, inside in @maximal {
    are_maximal(@group, @subgroups, @subgroups[outer], inside)
  }

spec fn is_proper_subset(inner: [Bool], outer: [Bool]) -> Bool {
  is_subset(inner, outer) and inner != outer
}

// Whether `outer` contains `inner`, with no subgroup of the group between them.
pub spec fn is_maximal(group: Group, inner: [Bool], outer: [Bool]) -> Bool {
  is_proper_subset(inner, outer) and every middle: Subset {
    not (is_subgroup(group, middle)
      and is_proper_subset(inner, middle)
      and is_proper_subset(middle, outer))
  }
}

// Whether `ids` are the maximal subgroups of `outer`: all of them, each once, and no others.
spec fn are_maximal(group: Group, all: [Subset], outer: [Bool], ids: [Int]) -> Bool {
  ids.all_distinct(id => id)
    and (every id in ids { 0 <= id < all.size })
    and every id in 0..all.size { ids.has(id) == is_maximal(group, all[id], outer) }
}

// Each subgroup's number is its position.
pub fn Lattice.new(take group: Group) -> Lattice {
  claim identical(result.group, old group)

  all = subgroups.find_all(group)
  numbers = List.filled_by(all.size, id => id)
  Lattice.numbered(group, all, numbers)
}

pub fn Lattice.numbered(
  take group: Group,
  take all: List<Subset>,
  take numbers: List<Int>,
) -> Lattice {
  proved require are_all_subgroups(group, all) and numbers.size == all.size
  claim identical(result.group, old group)
  claim result.subgroups == old all and result.numbers == old numbers

  maximal = all.map(outer => find_maximal(group, all, outer))
  Lattice { group, subgroups: all, maximal, numbers }
}

fn find_maximal(group: Group, all: [Subset], outer: Subset) -> List<SubgroupId> {
  proved require are_all_subgroups(group, all)
  claim are_maximal(group, all, outer, result)

  var ids = List<SubgroupId>()
  for id, inner in all {
    if is_directly_inside(group, all, inner, outer) { ids.push(id) }
  }

  ids
}

fn is_directly_inside(group: Group, all: [Subset], inner: Subset, outer: Subset) -> Bool {
  proved require are_all_subgroups(group, all)
  claim result == is_maximal(group, inner, outer)

  is_strictly_inside(inner, outer)
    and not all.any(
      middle => is_strictly_inside(inner, middle) and is_strictly_inside(middle, outer)
    )
}

pub fn is_strictly_inside(inner: [Bool], outer: [Bool]) -> Bool {
  claim never panics
  claim result == is_proper_subset(inner, outer)

  if inner.size != outer.size { return false }
  for x in 0..inner.size {
    if inner[x] and not outer[x] { return false }
  }

  inner != outer
}

pub fn Lattice.ids(self) -> List<SubgroupId> { List.filled_by(@subgroups.size, id => id) }

pub fn Lattice.members(self, id: SubgroupId) -> List<Element> {
  require 0 <= id < @subgroups.size
  claim are_members(@subgroups[id], result) and lists_subgroup(@group, result)
  claim result.size == subgroups.order(@subgroups[id])

  subgroups.members(@subgroups[id])
}

pub fn Lattice.id_of(self, members: [Element]) -> SubgroupId {
  proved require forms_subgroup(@group, members)
  claim never panics
  claim 0 <= result < @subgroups.size
  claim every x, is_member in @subgroups[result] { is_member == members.has(x) }

  subset = @group.elements().map(x => members.has(x))
  @subgroups.find(subset) else panic("every subgroup is listed")
}

pub fn Lattice.order_of(self, id: SubgroupId) -> Int { subgroups.order(@subgroups[id]) }

// The whole group is G, the trivial subgroup is {e}, and those between are H₁, H₂ and so on.
// In a quotient they're G/N, {N} and H₁/N.
pub fn Lattice.label(self, id: SubgroupId) -> Text {
  order = @order_of(id)
  if order == @group.order() { return group_name(@group) }
  if order == 1 { return set_text(@group, [identity]) }
  label = "H{lowered(@numbers[id])}"
  if @group.is_quotient() { "{label}/N" } else { label }
}
