// Left and right cosets.
part proofs/cosets

import ./group { Element, Group, identity }
import ./laws
import ./subgroups { is_increasing, lists_subgroup }

// Whether y is in xH, where H has these members.
pub spec fn is_left_multiple(group: Group, x: Element, members: [Element], y: Element) -> Bool {
  group.has(x) and any h in members { group.has(h) and group.products[x][h] == y }
}

// Whether y is in Hx.
pub spec fn is_right_multiple(group: Group, members: [Element], x: Element, y: Element) -> Bool {
  group.has(x) and any h in members { group.has(h) and group.products[h][x] == y }
}

// The members of xH, in the table's order.
pub fn left_coset(group: Group, x: Element, members: [Element]) -> List<Element> {
  proved require group.has(x) and lists_subgroup(group, members)
  claim never panics
  claim every y: Element { result.has(y) == is_left_multiple(group, x, members, y) }
  claim result.size == members.size and is_increasing(result)

  products = members.map(h => group.times(x, h))
  in_order(products)
}

// The members of Hx, in the table's order.
pub fn right_coset(group: Group, members: [Element], x: Element) -> List<Element> {
  proved require group.has(x) and lists_subgroup(group, members)
  claim never panics
  claim every y: Element { result.has(y) == is_right_multiple(group, members, x, y) }
  claim result.size == members.size and is_increasing(result)

  products = members.map(h => group.times(h, x))
  in_order(products)
}

fn in_order(elements: [Element]) -> List<Element> {
  proved require elements.all_distinct(x => x)
  claim result.size == elements.size and is_increasing(result)
  claim every x: Element { result.has(x) == elements.has(x) }

  elements.sorted()
}

// Whether each element of `outer` is in the left coset of exactly one of `starts`.
pub spec fn is_transversal(
  group: Group,
  inner: [Element],
  outer: [Element],
  starts: [Element],
) -> Bool {
  (every x in starts { outer.has(x) })
    and (every y in outer {
      any x in starts { is_left_multiple(group, x, inner, y) }
    })
    and (every y in outer, i in 0..starts.size, j in 0..i {
      not (is_left_multiple(group, starts[i], inner, y)
        and is_left_multiple(group, starts[j], inner, y))
    })
}

// Whether both lists are subgroups, and the first is inside the second.
pub spec fn are_nested(group: Group, inner: [Element], outer: [Element]) -> Bool {
  lists_subgroup(group, inner)
    and lists_subgroup(group, outer)
    and every h in inner { outer.has(h) }
}

// The first element of each left coset of `inner` in `outer`.
pub fn representatives(group: Group, inner: [Element], outer: [Element]) -> List<Element> {
  proved require are_nested(group, inner, outer)
  claim is_transversal(group, inner, outer, result)
  claim result.size * inner.size == outer.size
  claim result.first() == identity

  starts = outer.filter(x => inner.all(h => x <= group.times(x, h)))
  proof firsts_are_a_transversal(group, inner, outer, starts)
  proof lagrange(group, inner, outer, starts)
  starts
}

// Whether xH = Hx.
pub spec fn cosets_agree(group: Group, x: Element, members: [Element]) -> Bool {
  every y: Element {
    is_left_multiple(group, x, members, y) == is_right_multiple(group, members, x, y)
  }
}
