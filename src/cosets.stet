// Cosets and normal subgroups.
import ./group { Element, Group }

// The members of xH, in the table's order.
pub fn left_coset(group: Group, x: Element, members: [Element]) -> List<Element> {
  members.map(h => group.times(x, h)).sorted()
}

// The members of Hx, in the table's order.
pub fn right_coset(group: Group, members: [Element], x: Element) -> List<Element> {
  members.map(h => group.times(h, x)).sorted()
}

// The first element of each left coset of `inner` in `outer`.
pub fn representatives(group: Group, inner: [Element], outer: [Element]) -> List<Element> {
  outer.filter(x => left_coset(group, x, inner)[0] == x)
}
