part of quotient

// Two elements are sorted together just when one is in the other's left coset.
proof fn sorts_into_cosets(group: Group, members: [Element], firsts: [Element], coset_of: [Coset]) {
  require lists_subgroup(group, members)
    and is_transversal(group, members, group.elements(), firsts)
  require coset_of.size == group.products.size
  require every x, coset in coset_of {
    0 <= coset < firsts.size and is_left_multiple(group, firsts[coset], members, x)
  }

  claim are_cosets(group, members, coset_of)
  claim every coset, x in firsts { group.has(x) and coset_of[x] == coset }

  prove every x in 0..coset_of.size, y in 0..coset_of.size {
    (coset_of[x] == coset_of[y]) == is_left_multiple(group, x, members, y)
  } by {
    cosets.same_coset(group, firsts[coset_of[x]], members, x)
  }
}

// If N is normal, then xh · yk = xy · (y⁻¹hy)k is in xyN, for any h and k in N.
proof fn product_is_well_defined(
  group: Group,
  subset: [Bool],
  members: [Element],
  x: Element,
  y: Element,
  other_x: Element,
  other_y: Element,
) {
  require is_normal_subgroup(group, subset) and are_members(subset, members)
  require is_left_multiple(group, x, members, other_x)
  require is_left_multiple(group, y, members, other_y)
  claim is_left_multiple(group, group.products[x][y], members, group.products[other_x][other_y])

  if members.first_where(h => group.times(x, h) == other_x) is some(h)
      and members.first_where(k => group.times(y, k) == other_y) is some(k) {
    spec undo = group.inverse(y)
    spec moved = conjugacy.conjugate(group, undo, h)

    // This is where it matters that N is normal.
    prove not escapes(group, subset, undo, h)
    prove group.times(y, moved) == group.times(h, y) by {
      laws.undoes(group, undo, y, moved)
      laws.undoes(group, y, undo, group.times(h, y))
    }

    prove subset[group.times(moved, k)]
    prove members.has(group.times(moved, k))
    laws.associative(group, x, h, other_y)
    laws.associative(group, h, y, k)
    laws.associative(group, y, moved, k)
  }
}

proof fn cosets_can_be_multiplied(
  group: Group,
  subset: [Bool],
  members: [Element],
  firsts: [Element],
  coset_of: [Coset],
) {
  require is_normal_subgroup(group, subset) and are_members(subset, members)
  require are_cosets(group, members, coset_of) and firsts.first() == identity
  require every coset in coset_of { 0 <= coset < firsts.size }
  require every coset, x in firsts { group.has(x) and coset_of[x] == coset }
  claim is_congruence(group, firsts, coset_of)

  prove every x in 0..coset_of.size, y in 0..coset_of.size {
    coset_of[group.products[x][y]]
      == coset_of[group.products[firsts[coset_of[x]]][firsts[coset_of[y]]]]
  } by {
    product_is_well_defined(group, subset, members, x, y, firsts[coset_of[x]], firsts[coset_of[y]])
  }
}
