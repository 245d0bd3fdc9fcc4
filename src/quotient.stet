// The quotient G/N of a group by a normal subgroup.
part proofs/quotient

import ./conjugacy
import ./cosets { is_left_multiple, is_transversal, left_coset, representatives }
import ./group { Element, Group, identity, is_congruence, multiplies_cosets }
import ./lattice { Lattice, SubgroupId }
import ./laws
import ./normality { Witness, escapes, find_witness, is_normal_subgroup }
import ./subgroups { are_members, is_increasing, is_subgroup, lists_subgroup }

// An element of G/N.
pub type Coset = Element

pub type Quotient {
  // G and its subgroups, one of which is N.
  pub readonly whole: Lattice,
  pub readonly normal: SubgroupId,
  // For each element of G, the coset that it's in.
  pub readonly coset_of: List<Coset>,
  // G/N and its subgroups.
  pub readonly lattice: Lattice,
}
  claim not @whole.group.is_quotient() and 0 <= @normal < @whole.subgroups.size
  claim is_normal_subgroup(@whole.group, @whole.subgroups[@normal])
  claim are_cosets(@whole.group, @whole.members(@normal), @coset_of)

  // Whichever members are multiplied, the result is in the coset that the table gives.
  claim multiplies_cosets(@whole.group, @coset_of, @lattice.group.products)

  // Each element of G/N is named after one of its own members, so none is empty.
  claim @lattice.group.first_members is some(firsts)
    and firsts.size == @lattice.group.order()
    and every coset, x in firsts { @whole.group.has(x) and @coset_of[x] == coset }

  // Each subgroup has the number of the subgroup of G that its cosets make up.
  claim @lattice.numbers.size == @lattice.subgroups.size
  claim every id, number in @lattice.numbers {
    is_union(@whole, number, @coset_of, @lattice.subgroups[id])
  }

// Whether x and y are given the same coset just when y is in xN.
spec fn are_cosets(group: Group, members: [Element], coset_of: [Coset]) -> Bool {
  opaque
  coset_of.size == group.products.size and every x in 0..coset_of.size, y in 0..coset_of.size {
    (coset_of[x] == coset_of[y]) == is_left_multiple(group, x, members, y)
  }
}

// Whether this subgroup of G has just the members of the cosets in the subset.
spec fn is_union(whole: Lattice, id: SubgroupId, coset_of: [Coset], subset: [Bool]) -> Bool {
  0 <= id < whole.subgroups.size
    and whole.subgroups[id].size == coset_of.size
    and every x, coset in coset_of {
      0 <= coset < subset.size and whole.subgroups[id][x] == subset[coset]
    }
}

pub fn Quotient.new(whole: Lattice, id: SubgroupId) -> Quotient {
  require not whole.group.is_quotient() and 0 <= id < whole.subgroups.size
  claim succeeds == is_normal_subgroup(whole.group, whole.subgroups[id])
  claim if succeeds { identical(result.whole, whole) and result.normal == id }
  claim if fails Witness { x, h } { escapes(whole.group, whole.subgroups[id], x, h) }

  if find_witness(whole, id) is some(witness) { fail witness }

  (group, members) = (whole.group, whole.members(id))
  firsts = representatives(group, members, group.elements())
  coset_of = group.elements().map(x => find_coset(group, members, firsts, x))
  proof sorts_into_cosets(group, members, firsts, coset_of)
  proof cosets_can_be_multiplied(group, whole.subgroups[id], members, firsts, coset_of)
  factor = group.quotient(firsts, coset_of)
  all = subgroups.find_all(factor)
  numbers = all.map(subset => union_id(whole, coset_of, factor, subset))
  Quotient { whole, normal: id, coset_of, lattice: Lattice.numbered(factor, all, numbers) }
}

fn find_coset(group: Group, members: [Element], firsts: [Element], x: Element) -> Coset {
  proved require lists_subgroup(group, members) and group.has(x)
  proved require is_transversal(group, members, group.elements(), firsts)
  claim 0 <= result < firsts.size and is_left_multiple(group, firsts[result], members, x)

  firsts.find_where(first => left_coset(group, first, members).has(x))
    else panic("the cosets cover the group")
}

// The subgroup of G that's made up of the cosets in a subgroup of `factor`, which is G/N.
fn union_id(whole: Lattice, coset_of: [Coset], factor: Group, subset: [Bool]) -> SubgroupId {
  proved require multiplies_cosets(whole.group, coset_of, factor.products)
  proved require coset_of[identity] == identity and is_subgroup(factor, subset)
  claim never panics
  claim is_union(whole, result, coset_of, subset)

  union = whole.group.elements().filter(x => subset[coset_of[x]])
  prove every x: Element { union.has(x) == (whole.group.has(x) and subset[coset_of[x]]) }
  whole.id_of(union)
}

// In G's order.
pub fn Quotient.members(self, coset: Coset) -> List<Element> {
  // So each element of G is in exactly one coset, and is listed there once.
  claim every x: Element {
    result.has(x) == (@whole.group.has(x) and @coset_of[x] == coset)
  }

  claim is_increasing(result)

  @whole.group.elements().filter(x => @coset_of[x] == coset)
}
