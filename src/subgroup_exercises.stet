// Exercises on generated subgroups, cosets and centralizers.
import random
import ./conjugacy
import ./cosets { left_coset, representatives, right_coset }
import ./exercises { Exercise, pick }
import ./generation { rounds }
import ./group { Element, Group, identity }
import ./lattice { Lattice, SubgroupId }
import ./names { group_name, identity_name, list_text, name, set_text, setting, unknowns }
import ./normal
import ./normality { Witness, find_witness }

// More cosets than this are tedious to write out.
const most_cosets = 6

pub fn choose(lattice: Lattice, edit rng: random.Rng) -> List<Exercise> {
  group = lattice.group
  var chosen = List<Exercise>()

  pairs = group.pairs().filter(((x, y)) => {
    x < y and not group.powers(x).has(y) and not group.powers(y).has(x)
  })

  if pick(edit rng, pairs, ((x, y)) => generates_less(group, x, y)) is some((x, y)) {
    chosen.push(generated_subgroup(lattice, x, y))
  }

  proper = lattice.ids().filter(id => 1 < lattice.order_of(id) < group.order())
  if pick(edit rng, proper, id => group.order() <= most_cosets * lattice.order_of(id)) is some(id) {
    chosen.push(cosets_of(lattice, id))
  }

  center = lattice.subgroups[normal.center(lattice)]
  off_center = group.elements().filter(x => not center[x])
  if rng.choice(off_center) is some(x) { chosen.push(centralizer(lattice, x)) }
  chosen
}

// Whether x and y generate less than the whole group.
fn generates_less(group: Group, x: Element, y: Element) -> Bool {
  1 + rounds(group, x, y).sum(round => round.size) < group.order()
}

fn generated_subgroup(lattice: Lattice, x: Element, y: Element) -> Exercise {
  group = lattice.group
  both = "{name(group, x)} and {name(group, y)}"
  found = rounds(group, x, y)
  id = lattice.id_of([identity] + found.flat_map(round => round))
  Exercise {
    question: "Which subgroup do {both} generate{setting(group)}?",
    answer: [
      "Start from {identity_name(group)}, and multiply each new element on the right by {both}.",
      "This gives {found.map(round => list_text(group, round)).join("; then ")}; then nothing new.",
      "So they generate {lattice.label(id)}, of order {lattice.order_of(id)}.",
    ],
  }
}

fn cosets_of(lattice: Lattice, id: SubgroupId) -> Exercise {
  (group, members) = (lattice.group, lattice.members(id))
  starts = representatives(group, members, group.elements())
  var answer: List<Text> = [
    "There are {group.order()} / {members.size} = {starts.size} of them. "
      + "Multiply H by any element that hasn't appeared yet:",
  ]
  for x in starts {
    answer.push("{name(group, x)} · H = {set_text(group, left_coset(group, x, members))}")
  }

  if find_witness(lattice, id) is some(Witness { x, .. }) {
    answer.push(
      "But H · {name(group, x)} = {set_text(group, right_coset(group, members, x))}, "
        + "which differs from {name(group, x)} · H. So H is not normal."
    )
  } else {
    answer.push(
      "Multiplying H by the same elements on the right gives the same sets. So H is normal."
    )
  }

  Exercise {
    question: "List the left cosets of H = {lattice.label(id)} in {group_name(group)}. Is H normal?",
    answer,
  }
}

fn centralizer(lattice: Lattice, x: Element) -> Exercise {
  group = lattice.group
  class = conjugacy.class_of(group, x)
  (commuting, starts, conjugates) = (class.centralizer, class.conjugators, class.members)
  unknown = unknowns(group)
  Exercise {
    question: "Find the centralizer and the conjugacy class of {unknown.x} = {name(group, x)}{setting(group)}.",
    answer: [
      "The row and the column of {unknown.x} agree just at {set_text(group, commuting)}, "
        + "so the centralizer is {lattice.label(lattice.id_of(commuting))}.",
      "Each of its left cosets gives one conjugate, so there are "
        + "{group.order()} / {commuting.size} = {starts.size}.",
      "Taking {unknown.y} = {list_text(group, starts)} in turn, "
        + "{unknown.yx()}{unknown.y}⁻¹ gives the class {set_text(group, conjugates)}.",
    ],
  }
}
