// Centralizers and conjugacy classes.
import ./cosets { is_left_multiple, is_transversal, representatives }
import ./group { Element, Group, identity }
import ./laws
import ./subgroups { is_increasing, lists_subgroup }

// The elements that commute with x, in the table's order.
fn centralizer(group: Group, x: Element) -> List<Element> {
  require 0 <= x < group.order()
  claim every y: Element {
    result.has(y) == (group.has(y) and group.products[x][y] == group.products[y][x])
  }

  claim lists_subgroup(group, result)

  commuting = group.elements().filter(y => group.commute(x, y))
  proof laws.identity_changes_nothing(group, x)
  prove is_increasing(commuting)
  prove every y in commuting, z in commuting { group.commute(x, group.times(y, z)) } by {
    laws.associative(group, x, y, z)
    laws.associative(group, y, x, z)
    laws.associative(group, y, z, x)
  }

  commuting
}

// Whether yxy⁻¹ = z, which is to say that yx = zy.
pub spec fn conjugates_to(group: Group, y: Element, x: Element, z: Element) -> Bool {
  group.has(x) and group.has(y) and group.has(z) and group.products[y][x] == group.products[z][y]
}

// Each of the conjugators is from another left coset of the centralizer, and gives one member.
pub data Class { centralizer: List<Element>, conjugators: List<Element>, members: List<Element> }

pub fn class_of(group: Group, x: Element) -> Class {
  require 0 <= x < group.order()
  claim every y: Element { result.centralizer.has(y) == conjugates_to(group, y, x, x) }
  claim lists_subgroup(group, result.centralizer)
  claim is_transversal(group, result.centralizer, group.elements(), result.conjugators)
  claim result.conjugators.size == result.members.size
  claim every i, z in result.members { conjugates_to(group, result.conjugators[i], x, z) }

  // The members are all the conjugates of x, each once.
  claim every y: Element, z: Element {
    if conjugates_to(group, y, x, z) { result.members.has(z) }
  }

  claim result.members.all_distinct(z => z)
  claim result.members.size * result.centralizer.size == group.order()

  commuting = centralizer(group, x)
  conjugators = representatives(group, commuting, group.elements())
  members = conjugators.map(y => conjugate(group, y, x))
  prove every i, z in members, y in 0..group.order() {
    conjugates_to(group, y, x, z) == is_left_multiple(group, conjugators[i], commuting, y)
  } by {
    one_conjugate_for_each_coset(group, x, commuting, conjugators[i], z, y)
  }

  prove every y: Element, z: Element {
    if conjugates_to(group, y, x, z) { members.has(z) }
  } by {
    prove every other in members {
      if conjugates_to(group, y, x, other) { other == z }
    } by {
      laws.cancels(group, y, other, z)
    }
  }

  Class { centralizer: commuting, conjugators, members }
}

// Returns yxy⁻¹.
pub fn conjugate(group: Group, y: Element, x: Element) -> Element {
  require 0 <= x < group.order() and 0 <= y < group.order()
  claim never panics
  claim conjugates_to(group, y, x, result)

  group.times(group.times(y, x), group.inverse(y))
}

// Another element gives the same conjugate as y just if it's in y's coset of the centralizer.
proof fn one_conjugate_for_each_coset(
  group: Group,
  x: Element,
  commuting: [Element],
  y: Element,
  z: Element,
  other: Element,
) {
  require conjugates_to(group, y, x, z) and group.has(other)
  require every h: Element { commuting.has(h) == conjugates_to(group, h, x, x) }
  claim conjugates_to(group, other, x, z) == is_left_multiple(group, y, commuting, other)

  spec h = group.times(group.inverse(y), other)
  laws.undoes(group, y, group.inverse(y), other)
  laws.associative(group, y, h, x)
  laws.associative(group, z, y, h)
  laws.associative(group, y, x, h)
  laws.cancels(group, y, group.times(h, x), group.times(x, h))
}
