// Centralizers and conjugacy classes.
import ./group { Element, Group, identity }
import ./laws
import ./subgroups { is_increasing, lists_subgroup }

// The elements that commute with x, in the table's order.
pub fn centralizer(group: Group, x: Element) -> List<Element> {
  require 0 <= x < group.order()
  claim every y: Element {
    result.has(y) == (group.has(y) and group.products[x][y] == group.products[y][x])
  }

  claim lists_subgroup(group, result)

  commuting = group.elements().filter(y => group.commute(x, y))
  proof laws.identity_changes_nothing(group, x)
  prove is_increasing(commuting)
  prove every y in commuting, z in commuting { group.commute(x, group.times(y, z)) } by {
    laws.associative(group, x, y, z)
    laws.associative(group, y, x, z)
    laws.associative(group, y, z, x)
  }

  commuting
}
