// Whether a subgroup H is normal, and a witness if it isn't. One search answers that for every
// caller.
//
// The claims define it by conjugates: H is normal if no xhx⁻¹ `escapes` from it. `is_normal_in`
// says that of each x in a larger subgroup, and `is_normal_subgroup` of each x in the group.
//
// Most worked answers argue by cosets instead: H is normal if xH = Hx for each x, which is
// `cosets_agree`. The two lemmas at the end prove that this comes to the same thing.
import ./conjugacy { conjugate }
import ./cosets { are_nested, cosets_agree, is_right_multiple }
import ./group { Element, Group }
import ./lattice { Lattice, SubgroupId }
import ./subgroups { are_members, is_subgroup }

// Whether h is in the subset, but xhx⁻¹ isn't.
pub spec fn escapes(group: Group, subset: [Bool], x: Element, h: Element) -> Bool {
  subset.size == group.products.size
    and group.has(x)
    and group.has(h)
    and subset[h]
    and not subset[conjugate(group, x, h)]
}

pub spec fn is_normal_in(group: Group, inner: [Bool], outer: [Bool]) -> Bool {
  every x in 0..outer.size, h in 0..inner.size {
    if outer[x] { not escapes(group, inner, x, h) }
  }
}

pub spec fn is_normal_subgroup(group: Group, subset: [Bool]) -> Bool {
  opaque
  is_subgroup(group, subset)
    and every x in 0..subset.size, h in 0..subset.size { not escapes(group, subset, x, h) }
}

// Shows that H isn't normal, in either way: h is in H, but xhx⁻¹ isn't, and xh isn't in Hx.
pub data Witness { x: Element, h: Element }

pub spec fn is_witness(lattice: Lattice, id: SubgroupId, witness: Witness) -> Bool {
  (group, x, h) = (lattice.group, witness.x, witness.h)
  0 <= id < lattice.subgroups.size
    and escapes(group, lattice.subgroups[id], x, h)
    and not is_right_multiple(group, lattice.members(id), x, group.products[x][h])
}

// Returns none if the subgroup is normal in the whole group.
pub fn find_witness(lattice: Lattice, id: SubgroupId) -> Witness? {
  require 0 <= id < lattice.subgroups.size

  spec group = lattice.group
  spec members = lattice.members(id)
  claim (result is none) == is_normal_subgroup(group, lattice.subgroups[id])
  claim if result is some(witness) {
    is_witness(lattice, id, witness) and not cosets_agree(group, witness.x, members)
  }

  claim if result is none {
    every x in 0..group.order() { cosets_agree(group, x, members) }
  }

  everything = List.filled(lattice.group.order(), true)
  proof escaping_means_outside_the_coset(group, lattice.subgroups[id], members)
  proof normal_means_cosets_agree(
    group,
    lattice.subgroups[id],
    everything,
    members,
    group.elements(),
  )
  find_witness_in(lattice.group, lattice.subgroups[id], everything)
}

// Returns none if `inner` is normal in `outer`. It finds the earliest x, which is the first of its
// left coset. The answer to "Is H normal?" relies on that, since it lists each coset by its first.
pub fn find_witness_in(group: Group, inner: [Bool], outer: [Bool]) -> Witness? {
  require inner.size == group.order() and outer.size == group.order()
  claim (result is none) == is_normal_in(group, inner, outer)
  claim if result is some(witness) {
    escapes(group, inner, witness.x, witness.h) and outer[witness.x]
  }

  for x in 0..outer.size {
    if not outer[x] { continue }
    undo = group.inverse(x)
    for h in 0..inner.size {
      if inner[h] and not inner[group.times(group.times(x, h), undo)] { return Witness { x, h } }
    }
  }

  none
}

// A member's conjugate xhx⁻¹ is outside H just when xh is outside Hx.
proof fn escaping_means_outside_the_coset(group: Group, subset: [Bool], members: [Element]) {
  require are_members(subset, members) and subset.size == group.products.size
  claim every x in 0..subset.size, h in members {
    escapes(group, subset, x, h) == not is_right_multiple(group, members, x, group.products[x][h])
  }
}

// No conjugate escapes just when each left coset is the right one.
pub proof fn normal_means_cosets_agree(
  group: Group,
  inner: [Bool],
  outer: [Bool],
  inner_members: [Element],
  outer_members: [Element],
) {
  require are_members(inner, inner_members) and are_members(outer, outer_members)
  require inner.size == outer.size == group.products.size
  require are_nested(group, inner_members, outer_members)
  claim is_normal_in(group, inner, outer)
    == every x in outer_members { cosets_agree(group, x, inner_members) }

  escaping_means_outside_the_coset(group, inner, inner_members)
  if is_normal_in(group, inner, outer) {
    prove every x in outer_members { cosets_agree(group, x, inner_members) } by {
      // So xH is inside Hx, and the two have the same size.
      prove every h in inner_members { not escapes(group, inner, x, h) }
      cosets.inside_means_equal(group, x, inner_members)
    }
  }
}
