// Statements that are true of some groups and false of others, and the search for counterexamples.
import random
import ./group { Element, Group, identity }
import ./lattice { Lattice, SubgroupId, is_strictly_inside }
import ./letters { Unknowns }
import ./names { group_name, identity_name, unknowns }
import ./normality {
  Witness, find_witness, find_witness_in, is_normal_in, is_normal_subgroup, is_witness,
}
import ./subgroups { Subset, escaping_pair, is_subgroup, is_subset }

pub type Statement =
  | commutative
  | square_roots_are_unique
  | involutions_are_closed
  | unions_are_subgroups
  | subgroups_are_normal
  | normality_is_transitive
  | lagrange_has_a_converse

pub fn Statement.text(self, group: Group) -> Text {
  (g, e) = (group_name(group), identity_name(group))
  Unknowns { x, y, .. } = unknowns(group)
  match self {
    :commutative => "{x}{y} = {y}{x} for all {x} and {y}."
    :square_roots_are_unique => "If {x}² = {y}², then {x} = {y}."
    :involutions_are_closed => "If {x}² = {e} and {y}² = {e}, then ({x}{y})² = {e}."
    :unions_are_subgroups => "The union of two subgroups is a subgroup."
    :subgroups_are_normal => "Every subgroup is normal."
    :normality_is_transitive =>
      "If K is normal in H, and H is normal in {g}, then K is normal in {g}."
    :lagrange_has_a_converse => "Every divisor of the order of {g} is the order of a subgroup."
  }
}

// What each statement means. It's written from the words above, and knows nothing of the search.
pub spec fn is_true_of(group: Group, statement: Statement) -> Bool {
  opaque
  products = group.products
  order = products.size
  match statement {
    :commutative => every x in 0..order, y in 0..order { products[x][y] == products[y][x] }
    :square_roots_are_unique => every x in 0..order, y in 0..order {
      if products[x][x] == products[y][y] { x == y }
    }
    :involutions_are_closed => every x in 0..order, y in 0..order {
      if products[x][x] == identity and products[y][y] == identity {
        products[products[x][y]][products[x][y]] == identity
      }
    }
    :unions_are_subgroups => every h: Subset, k: Subset {
      if is_subgroup(group, h) and is_subgroup(group, k) { is_union_closed(group, h, k) }
    }
    :subgroups_are_normal => every h: Subset {
      if is_subgroup(group, h) { is_normal_subgroup(group, h) }
    }
    :normality_is_transitive => every k: Subset, h: Subset {
      if is_subgroup(group, k) and is_subgroup(group, h) and is_normal_chain(group, k, h) {
        is_normal_subgroup(group, k)
      }
    }
    :lagrange_has_a_converse => every divisor in 1..=order {
      if order % divisor == 0 {
        any h: Subset {
          is_subgroup(group, h) and h.count(is_member => is_member) == divisor
        }
      }
    }
  }
}

spec fn is_union_closed(group: Group, h: [Bool], k: [Bool]) -> Bool {
  opaque
  h.size == k.size == group.products.size and every x in 0..h.size, y in 0..h.size {
    if (h[x] or k[x]) and (h[y] or k[y]) { h[group.products[x][y]] or k[group.products[x][y]] }
  }
}

// Whether K is normal in H, and H is normal in the group.
spec fn is_normal_chain(group: Group, k: [Bool], h: [Bool]) -> Bool {
  opaque
  is_subset(k, h) and is_normal_in(group, k, h) and is_normal_subgroup(group, h)
}

pub type Counterexample =
  | not_commuting(x: Element, y: Element)
  | same_square(x: Element, y: Element)
  | involutions(x: Element, y: Element)
  // x is in the first subgroup and y is in the second, but xy is in neither.
  | open_union(first: SubgroupId, second: SubgroupId, x: Element, y: Element)
  | not_normal(SubgroupId, Witness)
  // The inner one is normal in the middle one, which is normal in the group, but the inner one
  // isn't.
  | not_transitive(inner: SubgroupId, middle: SubgroupId, Witness)
  | missing_order(divisor: Int)

pub fn Counterexample.statement(self) -> Statement {
  match self {
    :not_commuting(_, _) => :commutative
    :same_square(_, _) => :square_roots_are_unique
    :involutions(_, _) => :involutions_are_closed
    :open_union(_, _, _, _) => :unions_are_subgroups
    :not_normal(_, _) => :subgroups_are_normal
    :not_transitive(_, _, _) => :normality_is_transitive
    :missing_order(_) => :lagrange_has_a_converse
  }
}

// Whether the example really shows that its statement is false of this group.
pub spec fn is_genuine(lattice: Lattice, example: Counterexample) -> Bool {
  products = lattice.group.products
  all = lattice.subgroups
  order = products.size
  match example {
    :not_commuting(x, y) => are_below(order, x, y) and products[x][y] != products[y][x]
    :same_square(x, y) => are_below(order, x, y) and x != y and products[x][x] == products[y][y]
    :involutions(x, y) => are_below(order, x, y)
      and products[x][x] == identity
      and products[y][y] == identity
      and products[products[x][y]][products[x][y]] != identity
    :open_union(first, second, x, y) => are_below(all.size, first, second)
      and are_below(order, x, y)
      and all[first][x]
      and all[second][y]
      and not all[first][products[x][y]]
      and not all[second][products[x][y]]
    :not_normal(id, witness) => is_witness(lattice, id, witness)
    :not_transitive(inner, middle, witness) => is_witness(lattice, inner, witness)
      and 0 <= middle < all.size
      and is_subset(all[inner], all[middle])
      and is_normal_in(lattice.group, all[inner], all[middle])
      and is_normal_subgroup(lattice.group, all[middle])
    :missing_order(divisor) => divisor >= 1 and order % divisor == 0 and every subset: Subset {
      if is_subgroup(lattice.group, subset) { subset.count(is_member => is_member) != divisor }
    }
  }
}

spec fn are_below(end: Int, a: Int, b: Int) -> Bool { 0 <= a < end and 0 <= b < end }

// The search tries everything, in a shuffled order so that each seed may find another example.
pub fn find(lattice: Lattice, statement: Statement, edit rng: random.Rng) -> Counterexample? {
  claim if result is some(example) {
    example.statement() == statement and is_genuine(lattice, example)
  }

  claim (result is none) == is_true_of(lattice.group, statement)

  group = lattice.group
  var pairs = group.pairs(), ids = lattice.ids()
  rng.shuffle(edit pairs)
  rng.shuffle(edit ids)
  prove every x in 0..group.order(), y in 0..group.order() { pairs.has((x, y)) }
  prove every pair in pairs { group.has(pair.0) and group.has(pair.1) }
  prove are_all_ids(lattice, ids)

  match statement {
    :commutative => {
      (x, y) = try pairs.first_where(((x, y)) => not group.commute(x, y))
      :not_commuting(x, y)
    }
    :square_roots_are_unique => {
      (x, y) = try pairs.first_where(((x, y)) => x != y and square(group, x) == square(group, y))
      :same_square(x, y)
    }
    :involutions_are_closed => {
      (x, y) = try pairs.first_where(((x, y)) => {
        square(group, x) == identity
          and square(group, y) == identity
          and square(group, group.times(x, y)) != identity
      })

      :involutions(x, y)
    }
    :unions_are_subgroups => find_open_union(lattice, ids)
    :subgroups_are_normal => find_not_normal(lattice, ids)
    :normality_is_transitive => find_not_transitive(lattice, ids)
    :lagrange_has_a_converse => find_missing_order(lattice)
  }
}

// Whether the list has every subgroup's id, and nothing else.
spec fn are_all_ids(lattice: Lattice, ids: [SubgroupId]) -> Bool {
  (every id in ids { 0 <= id < lattice.subgroups.size })
    and every id in 0..lattice.subgroups.size { ids.has(id) }
}

fn square(group: Group, x: Element) -> Element { group.times(x, x) }

fn find_open_union(lattice: Lattice, ids: [SubgroupId]) -> Counterexample? {
  proved require are_all_ids(lattice, ids)
  claim (result is none) == is_true_of(lattice.group, :unions_are_subgroups)
  claim if result is some(example) {
    example is :open_union(_, _, _, _) and is_genuine(lattice, example)
  }

  spec all = lattice.subgroups
  for done, first in ids {
    invariant every i in 0..done, id in 0..all.size {
      0 <= ids[i] < all.size and is_union_closed(lattice.group, all[ids[i]], all[id])
    }

    for tried, second in ids {
      invariant every i in 0..tried { is_union_closed(lattice.group, all[first], all[ids[i]]) }

      if find_escape(lattice, first, second) is some(example) { return example }
    }
  }

  none
}

// Returns none if the union of the two subgroups is closed.
fn find_escape(lattice: Lattice, first: SubgroupId, second: SubgroupId) -> Counterexample? {
  require 0 <= first < lattice.subgroups.size and 0 <= second < lattice.subgroups.size
  claim (result is none)
    == is_union_closed(lattice.group, lattice.subgroups[first], lattice.subgroups[second])
  claim if result is some(example) {
    example is :open_union(_, _, _, _) and is_genuine(lattice, example)
  }

  (left, right) = (lattice.subgroups[first], lattice.subgroups[second])
  union = List.filled_by(left.size, x => left[x] or right[x])
  (x, y) = try escaping_pair(lattice.group, union)

  // Each subgroup is closed, so x is in one of them and y is in the other.
  if left[x] { :open_union(first, second, x, y) } else { :open_union(second, first, x, y) }
}

fn find_not_normal(lattice: Lattice, ids: [SubgroupId]) -> Counterexample? {
  proved require are_all_ids(lattice, ids)
  claim (result is none) == is_true_of(lattice.group, :subgroups_are_normal)
  claim if result is some(example) {
    example is :not_normal(_, _) and is_genuine(lattice, example)
  }

  for done, id in ids {
    invariant every i in 0..done { is_normal_subgroup(lattice.group, lattice.subgroups[ids[i]]) }

    if find_witness(lattice, id) is some(witness) { return :not_normal(id, witness) }
  }

  none
}

fn find_not_transitive(lattice: Lattice, ids: [SubgroupId]) -> Counterexample? {
  proved require are_all_ids(lattice, ids)
  claim (result is none) == is_true_of(lattice.group, :normality_is_transitive)
  claim if result is some(example) {
    example is :not_transitive(_, _, _) and is_genuine(lattice, example)
  }

  spec all = lattice.subgroups
  for done, id in ids {
    invariant every i in 0..done, middle in 0..all.size {
      if is_normal_chain(lattice.group, all[ids[i]], all[middle]) {
        is_normal_subgroup(lattice.group, all[ids[i]])
      }
    }

    witness = find_witness(lattice, id) else continue
    for tried, middle in ids {
      invariant every i in 0..tried { not is_normal_chain(lattice.group, all[id], all[ids[i]]) }

      (inner, outer) = (lattice.subgroups[id], lattice.subgroups[middle])
      is_chain = is_strictly_inside(inner, outer)
        and find_witness_in(lattice.group, inner, outer) is none
        and find_witness(lattice, middle) is none
      if is_chain { return :not_transitive(id, middle, witness) }
    }
  }

  prove every id in 0..all.size, middle in 0..all.size {
    if is_normal_chain(lattice.group, all[id], all[middle]) {
      is_normal_subgroup(lattice.group, all[id])
    }
  }

  none
}

fn find_missing_order(lattice: Lattice) -> Counterexample? {
  claim (result is none) == is_true_of(lattice.group, :lagrange_has_a_converse)
  claim if result is some(example) {
    example is :missing_order(_) and is_genuine(lattice, example)
  }

  order = lattice.group.order()
  for divisor in 1..=order {
    if order % divisor == 0
        and lattice.subgroups.all(subset => subgroups.order(subset) != divisor) {
      return :missing_order(divisor)
    }
  }

  none
}
