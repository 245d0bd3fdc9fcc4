// A group's normal subgroups, and the two that have names of their own.
import ./group { Element, Group, identity }
import ./lattice { Lattice, SubgroupId }
import ./laws
import ./names { lowered }
import ./normality { find_witness, is_normal_subgroup }
import ./subgroups { Subset, closure, is_increasing, is_subset }

// In the lattice's order.
pub fn find_all(lattice: Lattice) -> List<SubgroupId> {
  // The list has every normal subgroup once, and nothing else.
  claim is_increasing(result) and every id in result { 0 <= id < lattice.subgroups.size }
  claim result.all_distinct(id => lattice.subgroups[id])
  claim every subset: Subset {
    result.any(id => lattice.subgroups[id] == subset) == is_normal_subgroup(lattice.group, subset)
  }

  ids = lattice.ids().filter(id => find_witness(lattice, id) is none)
  prove every id, subset in lattice.subgroups {
    ids.has(id) == is_normal_subgroup(lattice.group, subset)
  }

  ids
}

// The elements that commute with every other.
pub fn center(lattice: Lattice) -> SubgroupId {
  claim 0 <= result < lattice.subgroups.size
  claim every x, is_member in lattice.subgroups[result] {
    is_member == every y in 0..lattice.group.order() { lattice.group.commute(x, y) }
  }

  group = lattice.group
  central = group.elements().filter(x => group.elements().all(y => group.commute(x, y)))
  prove every y in 0..group.order() { group.commute(identity, y) } by {
    laws.identity_changes_nothing(group, y)
  }

  prove every x in central, z in central, y in 0..group.order() {
    group.commute(group.times(x, z), y)
  } by {
    laws.associative(group, x, z, y)
    laws.associative(group, x, y, z)
    laws.associative(group, y, x, z)
  }

  lattice.id_of(central)
}

// The subgroup that's generated by every xyx⁻¹y⁻¹.
pub fn commutator_subgroup(lattice: Lattice) -> SubgroupId {
  claim 0 <= result < lattice.subgroups.size
  claim has_commutators(lattice.group, lattice.subgroups[result])
  claim every other in lattice.subgroups {
    if has_commutators(lattice.group, other) { is_subset(lattice.subgroups[result], other) }
  }

  group = lattice.group
  commutators = group.pairs().map(((x, y)) => commutator(group, x, y))
  generated = closure(group, group.elements().map(z => commutators.has(z)))
  lattice.id_of(subgroups.members(generated))
}

spec fn has_commutators(group: Group, subset: [Bool]) -> Bool {
  subset.size == group.products.size
    and every x in 0..subset.size, y in 0..subset.size { subset[commutator(group, x, y)] }
}

fn commutator(group: Group, x: Element, y: Element) -> Element {
  require 0 <= x < group.order() and 0 <= y < group.order()
  claim never panics
  claim group.has(result) and group.times(group.times(result, y), x) == group.times(x, y)

  group.times(group.times(group.times(x, y), group.inverse(x)), group.inverse(y))
}

// The subgroup that the lecturer means by this text. It needn't be normal.
pub fn find_named(lattice: Lattice, text: Str) -> SubgroupId? {
  match text {
    "centre" | "center" => center(lattice)
    "commutator" => commutator_subgroup(lattice)
    else => lattice.ids().find_where(id => {
      label = lattice.label(id)
      text == label or text == as_typed(label)
    })
  }
}

// A label as it's typed on a plain keyboard: H2 for H₂, and e for {e}.
fn as_typed(label: Str) -> Text {
  var typed = label.replace("\{e}", "e")
  for digit in 0..10 { typed = typed.replace(lowered(digit), "{digit}") }
  typed
}

pub type QuotientKind = trivial | cyclic | abelian | nonabelian

// The first kind that fits the quotient by a normal subgroup N.
pub fn quotient_kind(lattice: Lattice, id: SubgroupId) -> QuotientKind {
  (group, normal) = (lattice.group, lattice.subgroups[id])
  if not normal.has(false) { return :trivial }

  // The coset xN generates G/N just when x and N together generate G.
  if group.elements().any(x => generate_everything(group, normal, x)) { return :cyclic }

  // Two cosets xN and yN commute just when xyx⁻¹y⁻¹ is in N.
  if group.pairs().all(((x, y)) => normal[commutator(group, x, y)]) { return :abelian }
  :nonabelian
}

fn generate_everything(group: Group, subset: [Bool], x: Element) -> Bool {
  var seed = copy subset
  seed[x] = true
  not closure(group, seed).has(false)
}
