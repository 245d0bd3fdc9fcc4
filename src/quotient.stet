// The quotient G/N of a group by a normal subgroup.
import ./cosets { left_coset, representatives }
import ./group { Element, Group }
import ./lattice { Lattice, SubgroupId }
import ./normal

// An element of G/N.
pub type Coset = Element

pub type Quotient {
  // G and its subgroups, one of which is N.
  pub readonly whole: Lattice,
  pub readonly normal: SubgroupId,
  // For each element of G, the coset that it's in.
  pub readonly coset_of: List<Coset>,
  // G/N and its subgroups.
  pub readonly lattice: Lattice,
}

// h is in the subgroup, but xhx⁻¹ isn't.
pub data NotNormal { x: Element, h: Element }

pub fn Quotient.new(whole: Lattice, id: SubgroupId) -> Quotient {
  if normal.escaping_conjugate(whole, id) is some((x, h)) { fail NotNormal { x, h } }

  (group, members) = (whole.group, whole.members(id))
  firsts = representatives(group, members, group.elements())
  coset_of = group.elements().map(x => find_coset(group, members, firsts, x))
  var lattice = Lattice(group.quotient(firsts, coset_of))
  lattice.renumber(lattice.subgroups.map(subset => union_id(whole, coset_of, subset)))
  Quotient { whole, normal: id, coset_of, lattice }
}

fn find_coset(group: Group, members: [Element], firsts: [Element], x: Element) -> Coset {
  firsts.find_where(first => left_coset(group, first, members).has(x))
    else panic("the cosets cover the group")
}

// The subgroup of G that's made up of the cosets in a subgroup of G/N.
fn union_id(whole: Lattice, coset_of: [Coset], subset: [Bool]) -> SubgroupId {
  whole.id_of(whole.group.elements().filter(x => subset[coset_of[x]]))
}

// In G's order.
pub fn Quotient.members(self, coset: Coset) -> List<Element> {
  @whole.group.elements().filter(x => @coset_of[x] == coset)
}
