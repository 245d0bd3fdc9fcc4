// A group's normal subgroups, and the two that have names of their own.
import ./cosets { is_normal_in, normality_failure }
import ./group { Element, Group }
import ./lattice { Lattice, SubgroupId }
import ./names { lowered }
import ./subgroups { closure }

// Returns an x and a member h for which xhx⁻¹ is outside the subgroup, or none if it's normal.
pub fn escaping_conjugate(lattice: Lattice, id: SubgroupId) -> (Element, Element)? {
  everything = List.filled(lattice.group.order(), true)
  normality_failure(lattice.group, lattice.subgroups[id], everything)
}

// In the lattice's order.
pub fn find_all(lattice: Lattice) -> List<SubgroupId> {
  lattice.ids().filter(id => escaping_conjugate(lattice, id) is none)
}

// The elements that commute with every other.
pub fn center(lattice: Lattice) -> SubgroupId {
  group = lattice.group
  lattice.id_of(group.elements().filter(x => group.elements().all(y => group.commute(x, y))))
}

// The subgroup that's generated by every xyx⁻¹y⁻¹.
pub fn commutator_subgroup(lattice: Lattice) -> SubgroupId {
  group = lattice.group
  commutators = group.pairs().map(((x, y)) => commutator(group, x, y))
  generated = closure(group, group.elements().map(z => commutators.has(z)))
  lattice.id_of(subgroups.members(generated))
}

fn commutator(group: Group, x: Element, y: Element) -> Element {
  group.times(group.times(group.times(x, y), group.inverse(x)), group.inverse(y))
}

// The subgroup that the lecturer means by this text. It needn't be normal.
pub fn find_named(lattice: Lattice, text: Str) -> SubgroupId? {
  match text {
    "centre" | "center" => center(lattice)
    "commutator" => commutator_subgroup(lattice)
    else => lattice.ids().find_where(id => {
      label = lattice.label(id)
      text == label or text == as_typed(label)
    })
  }
}

// A label as it's typed on a plain keyboard: H2 for H₂, and e for {e}.
fn as_typed(label: Str) -> Text {
  var typed = label.replace("\{e}", "e")
  for digit in 0..10 { typed = typed.replace(lowered(digit), "{digit}") }
  typed
}

pub type QuotientKind = trivial | cyclic | abelian | nonabelian

// The first kind that fits the quotient by a normal subgroup N.
pub fn quotient_kind(lattice: Lattice, id: SubgroupId) -> QuotientKind {
  (group, normal) = (lattice.group, lattice.subgroups[id])
  if not normal.has(false) { return :trivial }

  // The coset xN generates G/N just when x and N together generate G.
  if group.elements().any(x => generate_everything(group, normal, x)) { return :cyclic }

  // Two cosets xN and yN commute just when xyx⁻¹y⁻¹ is in N.
  if group.pairs().all(((x, y)) => normal[commutator(group, x, y)]) { return :abelian }
  :nonabelian
}

fn generate_everything(group: Group, subset: [Bool], x: Element) -> Bool {
  var seed = copy subset
  seed[x] = true
  not closure(group, seed).has(false)
}
