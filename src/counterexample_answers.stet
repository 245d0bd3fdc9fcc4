// The worked answers to the exercises that ask for a counterexample in a group.
import ./cosets { are_nested, cosets_agree, left_coset, representatives, right_coset }
import ./counterexamples { Counterexample, is_genuine }
import ./group { Element, Group }
import ./lattice { Lattice, SubgroupId }
import ./names { group_name, name, set_text, unknowns, worked }
import ./normality { Witness, is_witness }

pub fn explain(lattice: Lattice, example: Counterexample) -> List<Text> {
  proved require is_genuine(lattice, example)

  group = lattice.group
  unknown = unknowns(group)
  match example {
    :not_commuting(x, y) => [
      take_elements(group, x, y),
      "Then {unknown.xy()} = {worked(group, x, y)}, but {unknown.yx()} = {worked(group, y, x)}.",
    ]
    :same_square(x, y) => [
      take_elements(group, x, y),
      "They differ, but {unknown.x}² = {worked(group, x, x)} and {unknown.y}² = {worked(group, y, y)}.",
    ]
    :involutions(x, y) => [
      take_elements(group, x, y),
      "Then {unknown.x}² = {worked(group, x, x)} and {unknown.y}² = {worked(group, y, y)}.",
      "But {unknown.xy()} = {worked(group, x, y)}, and "
        + "({unknown.xy()})² = {worked(group, group.times(x, y), group.times(x, y))}.",
    ]
    :open_union(first, second, x, y) => [
      "Take H = {described(lattice, first)} and K = {described(lattice, second)}.",
      "Their union has {name(group, x)} from H and {name(group, y)} from K.",
      "But {worked(group, x, y)} is in neither, so the union isn't closed.",
    ]
    :not_normal(id, witness) => [
      "Take H = {described(lattice, id)}.",
      why_not_normal(lattice, "H", id, witness),
    ]
    :not_transitive(inner, middle, witness) => why_not_transitive(lattice, inner, middle, witness)
    :missing_order(divisor) => [
      "Take {divisor}, which divides {group.order()}.",
      "The list has every subgroup of {group_name(group)}. Their orders are {orders_text(lattice)}, and never {divisor}.",
    ]
  }
}

fn take_elements(group: Group, x: Element, y: Element) -> Text {
  unknown = unknowns(group)
  "Take {unknown.x} = {name(group, x)} and {unknown.y} = {name(group, y)}."
}

fn described(lattice: Lattice, id: SubgroupId) -> Text {
  "{lattice.label(id)} = {set_text(lattice.group, lattice.members(id))}"
}

fn orders_text(lattice: Lattice) -> Text {
  Set.of(lattice.ids().map(id => lattice.order_of(id))).map(order => "{order}").join(", ")
}

fn why_not_transitive(
  lattice: Lattice,
  inner: SubgroupId,
  middle: SubgroupId,
  witness: Witness,
) -> List<Text> {
  proved require is_genuine(lattice, :not_transitive(inner, middle, witness))

  group = lattice.group
  (k, h, all) = (lattice.members(inner), lattice.members(middle), group.elements())
  spec subsets = lattice.subgroups
  proof normality.normal_means_cosets_agree(group, subsets[inner], subsets[middle], k, h)
  proof normality.normal_means_cosets_agree(group, subsets[middle], all.map(_ => true), h, all)
  [
    "Take K = {described(lattice, inner)} and H = {described(lattice, middle)}.",
    "K is normal in H: {why_normal(group, "K", k, h)}.",
    "H is normal in {group_name(group)}: {why_normal(group, "H", h, all)}.",
    why_not_normal(lattice, "K", inner, witness),
  ]
}

fn why_not_normal(lattice: Lattice, letter: Str, id: SubgroupId, witness: Witness) -> Text {
  proved require is_witness(lattice, id, witness)

  group = lattice.group
  x = name(group, witness.x)
  right = set_text(group, right_coset(group, lattice.members(id), witness.x))
  "The coset {x} · {letter} has {worked(group, witness.x, witness.h)}, which isn't in "
    + "{letter} · {x} = {right}. So {letter} is not normal in {group_name(group)}."
}

// The subgroup itself is always both a left coset and a right one, so only the others are shown.
fn why_normal(group: Group, letter: Str, inner: [Element], outer: [Element]) -> Text {
  proved require are_nested(group, inner, outer)
  proved require every x in outer { cosets_agree(group, x, inner) }

  others = representatives(group, inner, outer)[1..].map(x => {
    coset = set_text(group, left_coset(group, x, inner))
    "{name(group, x)} · {letter} = {letter} · {name(group, x)} = {coset}"
  })

  "its cosets there are {letter} itself and {others.join(" and ")}"
}
