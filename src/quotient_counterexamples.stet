// Statements that compare G/N with G, and the search for counterexamples.
import random
import ./exercises { pick }
import ./group { Element, Group }
import ./letters { Unknowns }
import ./names { unknowns }
import ./quotient { Quotient }

pub type Statement = orders_are_kept | commuting_lifts

pub fn Statement.text(self, group: Group) -> Text {
  Unknowns { x, y, .. } = unknowns(group)
  match self {
    :orders_are_kept => "If {x} is not in N, then {x}N has the same order as {x}."
    :commuting_lifts => "If {x}N and {y}N commute, then so do {x} and {y}."
  }
}

// What each statement means. It's written from the words above, and knows nothing of the search.
pub spec fn is_true_of(quotient: Quotient, statement: Statement) -> Bool {
  opaque
  (whole, factor, coset_of) = (quotient.whole.group, quotient.lattice.group, quotient.coset_of)
  match statement {
    :orders_are_kept => every x in 0..whole.order(), order: Int {
      if not quotient.whole.subgroups[quotient.normal][x] and whole.is_order_of(x, order) {
        factor.is_order_of(coset_of[x], order)
      }
    }
    :commuting_lifts => every x in 0..whole.order(), y in 0..whole.order() {
      if factor.products[coset_of[x]][coset_of[y]] == factor.products[coset_of[y]][coset_of[x]] {
        whole.products[x][y] == whole.products[y][x]
      }
    }
  }
}

pub type Counterexample = other_order(x: Element) | not_commuting(x: Element, y: Element)

pub fn Counterexample.statement(self) -> Statement {
  match self {
    :other_order(_) => :orders_are_kept
    :not_commuting(_, _) => :commuting_lifts
  }
}

// Whether the example really shows that its statement is false.
pub spec fn is_genuine(quotient: Quotient, example: Counterexample) -> Bool {
  (whole, factor, coset_of) = (quotient.whole.group, quotient.lattice.group, quotient.coset_of)
  match example {
    :other_order(x) => whole.has(x)
      and not quotient.whole.subgroups[quotient.normal][x]
      and not factor.is_order_of(coset_of[x], whole.powers(x).size)
    :not_commuting(x, y) => whole.has(x)
      and whole.has(y)
      and factor.products[coset_of[x]][coset_of[y]] == factor.products[coset_of[y]][coset_of[x]]
      and whole.products[x][y] != whole.products[y][x]
  }
}

// The search tries everything, and each seed may find another example.
pub fn find(quotient: Quotient, statement: Statement, edit rng: random.Rng) -> Counterexample? {
  claim if result is some(example) {
    example.statement() == statement and is_genuine(quotient, example)
  }

  claim (result is none) == is_true_of(quotient, statement)

  match statement {
    :orders_are_kept => find_other_order(quotient, edit rng)
    :commuting_lifts => find_not_commuting(quotient, edit rng)
  }
}

fn find_other_order(quotient: Quotient, edit rng: random.Rng) -> Counterexample? {
  claim if result is some(example) { example is :other_order(_) and is_genuine(quotient, example) }
  claim (result is none) == is_true_of(quotient, :orders_are_kept)

  (whole, factor, coset_of) = (quotient.whole.group, quotient.lattice.group, quotient.coset_of)
  in_normal = quotient.whole.subgroups[quotient.normal]
  examples = whole.elements().filter(x => {
    not in_normal[x] and factor.powers(coset_of[x]).size != whole.powers(x).size
  })

  :other_order(try rng.choice(examples))
}

fn find_not_commuting(quotient: Quotient, edit rng: random.Rng) -> Counterexample? {
  claim if result is some(example) {
    example is :not_commuting(_, _) and is_genuine(quotient, example)
  }

  claim (result is none) == is_true_of(quotient, :commuting_lifts)

  (whole, factor, coset_of) = (quotient.whole.group, quotient.lattice.group, quotient.coset_of)
  in_normal = quotient.whole.subgroups[quotient.normal]
  examples = whole.pairs().filter(((x, y)) => {
    factor.commute(coset_of[x], coset_of[y]) and not whole.commute(x, y)
  })

  // N commutes with every coset, so a member of N makes a duller example.
  (x, y) = try pick(edit rng, examples, ((x, y)) => not in_normal[x] and not in_normal[y])
  :not_commuting(x, y)
}
