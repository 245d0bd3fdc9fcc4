part of cosets

// If y is in xH, then yH = xH.
pub proof fn same_coset(group: Group, x: Element, members: [Element], y: Element) {
  require lists_subgroup(group, members) and is_left_multiple(group, x, members, y)
  claim is_left_multiple(group, y, members, x)
  claim every z: Element {
    is_left_multiple(group, x, members, z) == is_left_multiple(group, y, members, z)
  }

  if members.first_where(h => group.times(x, h) == y) is some(h) {
    spec undo = group.inverse(h)
    subgroups.has_inverses(group, members, h)
    laws.undoes(group, h, undo, x)
    prove every k in members { is_left_multiple(group, x, members, group.times(y, k)) } by {
      laws.associative(group, x, h, k)
    }

    prove every k in members { is_left_multiple(group, y, members, group.times(x, k)) } by {
      laws.associative(group, y, undo, k)
    }
  }
}

// Whether x comes before every other element of xH.
spec fn is_first(group: Group, x: Element, members: [Element]) -> Bool {
  group.has(x) and every h in members { group.has(h) and x <= group.products[x][h] }
}

proof fn coset_has_a_first(group: Group, inner: [Element], outer: [Element], y: Element) {
  require are_nested(group, inner, outer) and outer.has(y)
  claim any x in outer {
    is_first(group, x, inner) and is_left_multiple(group, x, inner, y)
  }

  spec first = left_coset(group, y, inner)[0]
  same_coset(group, y, inner, first)
  prove every h in inner { is_left_multiple(group, first, inner, group.times(first, h)) }
  prove outer.has(first) and is_first(group, first, inner)
}

proof fn firsts_are_a_transversal(
  group: Group,
  inner: [Element],
  outer: [Element],
  starts: [Element],
) {
  require are_nested(group, inner, outer) and is_increasing(starts)
  require every x in starts { outer.has(x) and is_first(group, x, inner) }
  require every x in outer {
    if is_first(group, x, inner) { starts.has(x) }
  }

  claim is_transversal(group, inner, outer, starts)
  claim starts.first() == identity

  prove every y in outer {
    any x in starts { is_left_multiple(group, x, inner, y) }
  } by {
    coset_has_a_first(group, inner, outer, y)
  }

  prove every y in outer, i in 0..starts.size, j in 0..i {
    if is_left_multiple(group, starts[i], inner, y)
        and is_left_multiple(group, starts[j], inner, y) {
      false
    }
  } by {
    same_coset(group, starts[i], inner, y)
    same_coset(group, starts[j], inner, y)
  }
}

// The cosets are all the same size and don't overlap, so their number is |outer| / |inner|.
proof fn lagrange(group: Group, inner: [Element], outer: [Element], starts: [Element]) {
  require are_nested(group, inner, outer) and is_transversal(group, inner, outer, starts)
  claim starts.size * inner.size == outer.size

  spec covered = joined_cosets(group, inner, starts, starts.size)
  cosets_are_apart(group, inner, outer, starts, starts.size)
  pigeonhole(covered, y => y, outer)
  pigeonhole(outer, y => y, covered)
}

// The first `count` cosets, one after another.
spec fn joined_cosets(
  group: Group,
  members: [Element],
  starts: [Element],
  count: Int,
) -> [Element] {
  x = starts.get(count - 1) else return []
  joined_cosets(group, members, starts, count - 1) + multiples(group, x, members)
}

spec fn multiples(group: Group, x: Element, members: [Element]) -> [Element] {
  members.map(h => if group.has(x) and group.has(h) { group.products[x][h] } else { identity })
}

proof fn cosets_are_apart(
  group: Group,
  inner: [Element],
  outer: [Element],
  starts: [Element],
  count: Int,
) {
  require are_nested(group, inner, outer) and is_transversal(group, inner, outer, starts)
  require 0 <= count <= starts.size

  spec covered = joined_cosets(group, inner, starts, count)
  claim covered.size == count * inner.size
  claim every y: Element {
    covered.has(y) == any i in 0..count { is_left_multiple(group, starts[i], inner, y) }
  }

  claim covered.all_distinct(y => y)

  if count > 0 {
    spec x = starts[count - 1]
    spec earlier = joined_cosets(group, inner, starts, count - 1)
    spec coset = multiples(group, x, inner)
    cosets_are_apart(group, inner, outer, starts, count - 1)
    prove every i in 0..inner.size, j in 0..i { coset[i] != coset[j] }

    prove every y in coset { is_left_multiple(group, x, inner, y) and outer.has(y) }
    prove every y in coset { not earlier.has(y) }
  }
}

// xH and Hx have the same size, so if one is inside the other, they're equal.
pub proof fn inside_means_equal(group: Group, x: Element, members: [Element]) {
  require group.has(x) and lists_subgroup(group, members)
  require every h in members { is_right_multiple(group, members, x, group.products[x][h]) }
  claim cosets_agree(group, x, members)

  pigeonhole_in_range(members, h => h, 0, group.order())
  spec left = left_coset(group, x, members)
  spec right = right_coset(group, members, x)
  pigeonhole(left, y => y, right)
}
