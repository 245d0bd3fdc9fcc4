// Cosets and normal subgroups.
import ./group { Element, Group }

// The members of xH, in the table's order.
pub fn left_coset(group: Group, x: Element, members: [Element]) -> List<Element> {
  members.map(h => group.times(x, h)).sorted()
}

// The members of Hx, in the table's order.
pub fn right_coset(group: Group, members: [Element], x: Element) -> List<Element> {
  members.map(h => group.times(h, x)).sorted()
}

// The first element of each left coset of `inner` in `outer`.
pub fn representatives(group: Group, inner: [Element], outer: [Element]) -> List<Element> {
  outer.filter(x => left_coset(group, x, inner)[0] == x)
}

// Whether xh is in the right coset Hx, where H is the subset.
pub spec fn is_in_right_coset(group: Group, subset: [Bool], x: Int, h: Int) -> Bool {
  0 <= x < group.products.size
    and 0 <= h < subset.size == group.products.size
    and any k in 0..subset.size { subset[k] and group.products[k][x] == group.products[x][h] }
}

// Whether xH is inside Hx for every x in `outer`. The two have the same size, so then they're
// equal.
pub spec fn is_normal_in(group: Group, inner: [Bool], outer: [Bool]) -> Bool {
  every x in 0..outer.size {
    every h in 0..inner.size {
      if outer[x] and inner[h] { is_in_right_coset(group, inner, x, h) }
    }
  }
}

// Returns an x in `outer` and an h in H, which is `inner`, for which xh isn't in Hx.
pub fn normality_failure(group: Group, inner: [Bool], outer: [Bool]) -> (Element, Element)? {
  require inner.size == group.order() and outer.size == group.order()
  claim (result is none) == is_normal_in(group, inner, outer)
  claim if result is some((x, h)) {
    0 <= x < outer.size
      and 0 <= h < inner.size
      and outer[x]
      and inner[h]
      and not is_in_right_coset(group, inner, x, h)
  }

  for x in 0..outer.size {
    if not outer[x] { continue }
    for h in 0..inner.size {
      if inner[h] and not right_coset_has(group, inner, x, group.times(x, h)) { return (x, h) }
    }
  }

  none
}

fn right_coset_has(group: Group, subset: [Bool], x: Element, wanted: Element) -> Bool {
  require subset.size == group.order() and 0 <= x < group.order()
  claim result == any k in 0..subset.size { subset[k] and group.products[k][x] == wanted }

  for k in 0..subset.size {
    if subset[k] and group.times(k, x) == wanted { return true }
  }

  false
}
