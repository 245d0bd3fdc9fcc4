// Statements that compare G/N with G, and the search for counterexamples.
import random
import ./exercises { pick }
import ./group { Element }
import ./quotient { Quotient }

pub table Statement | text: Str {
  orders_are_kept   | "If x is not in N, then xN has the same order as x."
  commuting_lifts   | "If xN and yN commute, then so do x and y."
}

pub type Counterexample = other_order(x: Element) | not_commuting(x: Element, y: Element)

// The search tries everything, and each seed may find another example.
pub fn find(quotient: Quotient, statement: Statement, edit rng: random.Rng) -> Counterexample? {
  (whole, factor, coset_of) = (quotient.whole.group, quotient.lattice.group, quotient.coset_of)
  in_normal = quotient.whole.subgroups[quotient.normal]
  match statement {
    :orders_are_kept => {
      examples = whole.elements().filter(x => {
        not in_normal[x] and factor.powers(coset_of[x]).size != whole.powers(x).size
      })

      :other_order(try rng.choice(examples))
    }
    :commuting_lifts => {
      examples = whole.pairs().filter(((x, y)) => {
        factor.commute(coset_of[x], coset_of[y]) and not whole.commute(x, y)
      })

      // N commutes with every coset, so a member of N makes a duller example.
      (x, y) = try pick(edit rng, examples, ((x, y)) => not in_normal[x] and not in_normal[y])
      :not_commuting(x, y)
    }
  }
}
