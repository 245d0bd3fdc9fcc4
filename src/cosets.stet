// Cosets and normal subgroups.
part proofs/cosets

import ./group { Element, Group, identity }
import ./laws
import ./subgroups { are_members, is_increasing, lists_subgroup }

// Whether y is in xH, where H has these members.
pub spec fn is_left_multiple(group: Group, x: Element, members: [Element], y: Element) -> Bool {
  group.has(x) and any h in members { group.has(h) and group.products[x][h] == y }
}

// Whether y is in Hx.
pub spec fn is_right_multiple(group: Group, members: [Element], x: Element, y: Element) -> Bool {
  group.has(x) and any h in members { group.has(h) and group.products[h][x] == y }
}

// The members of xH, in the table's order.
pub fn left_coset(group: Group, x: Element, members: [Element]) -> List<Element> {
  proved require group.has(x) and lists_subgroup(group, members)
  claim never panics
  claim every y: Element { result.has(y) == is_left_multiple(group, x, members, y) }
  claim result.size == members.size and is_increasing(result)

  products = members.map(h => group.times(x, h))
  in_order(products)
}

// The members of Hx, in the table's order.
pub fn right_coset(group: Group, members: [Element], x: Element) -> List<Element> {
  proved require group.has(x) and lists_subgroup(group, members)
  claim never panics
  claim every y: Element { result.has(y) == is_right_multiple(group, members, x, y) }
  claim result.size == members.size and is_increasing(result)

  products = members.map(h => group.times(h, x))
  in_order(products)
}

fn in_order(elements: [Element]) -> List<Element> {
  proved require elements.all_distinct(x => x)
  claim result.size == elements.size and is_increasing(result)
  claim every x: Element { result.has(x) == elements.has(x) }

  elements.sorted()
}

// Whether each element of `outer` is in the left coset of exactly one of `starts`.
pub spec fn is_transversal(
  group: Group,
  inner: [Element],
  outer: [Element],
  starts: [Element],
) -> Bool {
  (every x in starts { outer.has(x) })
    and (every y in outer {
      any x in starts { is_left_multiple(group, x, inner, y) }
    })
    and (every y in outer, i in 0..starts.size, j in 0..i {
      not (is_left_multiple(group, starts[i], inner, y)
        and is_left_multiple(group, starts[j], inner, y))
    })
}

// Whether both lists are subgroups, and the first is inside the second.
pub spec fn are_nested(group: Group, inner: [Element], outer: [Element]) -> Bool {
  lists_subgroup(group, inner)
    and lists_subgroup(group, outer)
    and every h in inner { outer.has(h) }
}

// The first element of each left coset of `inner` in `outer`.
pub fn representatives(group: Group, inner: [Element], outer: [Element]) -> List<Element> {
  proved require are_nested(group, inner, outer)
  claim is_transversal(group, inner, outer, result)
  claim result.size * inner.size == outer.size
  claim result.first() == identity

  starts = outer.filter(x => inner.all(h => x <= group.times(x, h)))
  proof firsts_are_a_transversal(group, inner, outer, starts)
  proof lagrange(group, inner, outer, starts)
  starts
}

// Whether xH = Hx.
pub spec fn cosets_agree(group: Group, x: Element, members: [Element]) -> Bool {
  every y: Element {
    is_left_multiple(group, x, members, y) == is_right_multiple(group, members, x, y)
  }
}

// Returns the first of the representatives for which xH isn't Hx. Trying those is enough to say
// whether H is normal in `outer`.
pub fn first_mismatch(group: Group, inner: [Element], outer: [Element]) -> Element? {
  proved require are_nested(group, inner, outer)
  claim if result is some(x) { outer.has(x) and not cosets_agree(group, x, inner) }
  claim if result is none {
    every x in outer { cosets_agree(group, x, inner) }
  }

  starts = representatives(group, inner, outer)
  for x in starts {
    (left, right) = (left_coset(group, x, inner), right_coset(group, inner, x))
    proof equal_if_same_members(left, right)
    if left != right { return x }
  }

  prove every x in starts, y in outer {
    if is_left_multiple(group, x, inner, y) { cosets_agree(group, y, inner) }
  } by {
    agreement_spreads(group, x, inner, y)
  }

  none
}

// Whether xh is in the right coset Hx, where H is the subset.
pub spec fn is_in_right_coset(group: Group, subset: [Bool], x: Int, h: Int) -> Bool {
  0 <= x < group.products.size
    and 0 <= h < subset.size == group.products.size
    and any k in 0..subset.size { subset[k] and group.products[k][x] == group.products[x][h] }
}

// Whether xH is inside Hx for every x in `outer`. The two have the same size, so then they're
// equal.
pub spec fn is_normal_in(group: Group, inner: [Bool], outer: [Bool]) -> Bool {
  every x in 0..outer.size {
    every h in 0..inner.size {
      if outer[x] and inner[h] { is_in_right_coset(group, inner, x, h) }
    }
  }
}

// The two ways of saying that a subgroup is normal mean the same.
pub proof fn normal_means_cosets_agree(
  group: Group,
  inner: [Bool],
  outer: [Bool],
  inner_members: [Element],
  outer_members: [Element],
) {
  require are_members(inner, inner_members) and are_members(outer, outer_members)
  require inner.size == outer.size == group.products.size
  require are_nested(group, inner_members, outer_members)
  claim is_normal_in(group, inner, outer)
    == every x in outer_members { cosets_agree(group, x, inner_members) }

  prove every x in outer_members, h in inner_members {
    is_in_right_coset(group, inner, x, h)
      == is_right_multiple(group, inner_members, x, group.products[x][h])
  }

  if is_normal_in(group, inner, outer) {
    prove every x in outer_members { cosets_agree(group, x, inner_members) } by {
      inside_means_equal(group, x, inner_members)
    }
  }
}

// Returns an x in `outer` and an h in H, which is `inner`, for which xh isn't in Hx.
pub fn normality_failure(group: Group, inner: [Bool], outer: [Bool]) -> (Element, Element)? {
  require inner.size == group.order() and outer.size == group.order()
  claim (result is none) == is_normal_in(group, inner, outer)
  claim if result is some((x, h)) {
    0 <= x < outer.size
      and 0 <= h < inner.size
      and outer[x]
      and inner[h]
      and not is_in_right_coset(group, inner, x, h)
  }

  for x in 0..outer.size {
    if not outer[x] { continue }
    for h in 0..inner.size {
      if inner[h] and not right_coset_has(group, inner, x, group.times(x, h)) { return (x, h) }
    }
  }

  none
}

fn right_coset_has(group: Group, subset: [Bool], x: Element, wanted: Element) -> Bool {
  require subset.size == group.order() and 0 <= x < group.order()
  claim result == any k in 0..subset.size { subset[k] and group.products[k][x] == wanted }

  for k in 0..subset.size {
    if subset[k] and group.times(k, x) == wanted { return true }
  }

  false
}
