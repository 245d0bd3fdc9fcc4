// Exercises on how a quotient G/N comes from G.
import random
import ./asking { ask_for_counterexamples }
import ./conjugacy { conjugate }
import ./element_exercises { product_steps, powers_text }
import ./exercises { Exercise, pick }
import ./group { Element, identity }
import ./names { generator_name, name, product_text, set_text, unknowns, worked }
import ./quotient { Coset, Quotient }
import ./quotient_counterexamples { Counterexample, is_genuine }

// There's nothing to ask if N is {e} or G.
pub fn choose(quotient: Quotient, edit rng: random.Rng) -> List<Exercise> {
  order = quotient.whole.order_of(quotient.normal)
  if order == 1 or order == quotient.whole.group.order() { return [] }

  (first, second) = pick_members(quotient, edit rng)
  [show_normal(quotient), multiply_twice(quotient, first, second)]
    + ask_for_counterexamples(quotient, edit rng)
}

// A coset has no cycles of its own, so this multiplies the first member of each.
pub fn product(quotient: Quotient, left: Coset, right: Coset) -> Exercise {
  (whole, factor) = (quotient.whole.group, quotient.lattice.group)
  (x, y) = (quotient.members(left)[0], quotient.members(right)[0])
  coset = quotient.coset_of[whole.times(x, y)]
  asked = product_text(factor, [left, right])
  var answer: List<Text> = [
    "Take {name(whole, x)} from {name(factor, left)}, and {name(whole, y)} from {name(factor, right)}.",
  ]
  answer.append(product_steps(whole, x, y))
  answer.push("That is in {described(quotient, coset)}, so {asked} = {name(factor, coset)}.")
  Exercise {
    question: "Work out {asked} in G/N from the cycles, and check it against the table.",
    answer,
  }
}

fn show_normal(quotient: Quotient) -> Exercise {
  (whole, members) = (quotient.whole.group, quotient.members(identity))
  unknown = unknowns(whole)
  var answer: List<Text> = [
    "Work out {unknown.conjugate()} for each generator {unknown.x}, "
      + "and each {unknown.h} in {described(quotient, identity)}.",
  ]
  for position in 0..whole.expansion.generators.size {
    (letter, x) = (generator_name(whole, position), whole.generator(position))
    undo = name(whole, whole.inverse(x))
    conjugates = members.map(h => {
      "{letter} · {name(whole, h)} · {undo} = {name(whole, conjugate(whole, x, h))}"
    })

    answer.push("The inverse of {letter} is {undo}, and {conjugates.join(", ")}.")
  }

  answer.push(
    "Every result is in N. Any element of G is a product of generators, so conjugating by it "
      + "keeps each {unknown.h} in N too. So N is normal."
  )

  Exercise {
    question: "Show that N is normal in G, by conjugating its members by each generator of G.",
    answer,
  }
}

// Two elements of G, to be multiplied.
type Factors = (Element, Element)

// Picks two cosets other than N, and returns their first members and two others. If it can, it
// picks different cosets, and members whose products differ.
fn pick_members(quotient: Quotient, edit rng: random.Rng) -> (Factors, Factors) {
  whole = quotient.whole.group
  pairs = quotient.lattice.group.pairs().filter(((x, y)) => x != identity and y != identity)
  (left, right) = pick(edit rng, pairs, ((x, y)) => x != y) else panic("N isn't G")
  (lefts, rights) = (quotient.members(left), quotient.members(right))
  first_product = whole.times(lefts[0], rights[0])
  others = lefts[1..].flat_map(x => rights[1..].map(y => (x, y)))
  second = pick(edit rng, others, ((x, y)) => whole.times(x, y) != first_product)
    else panic("N isn't trivial")
  ((lefts[0], rights[0]), second)
}

fn multiply_twice(quotient: Quotient, first: Factors, second: Factors) -> Exercise {
  (whole, factor) = (quotient.whole.group, quotient.lattice.group)
  (left, right) = (quotient.coset_of[first.0], quotient.coset_of[first.1])
  coset = factor.times(left, right)
  Exercise {
    question: "Multiply {name(factor, left)} by {name(factor, right)} twice, with different members of both, "
      + "and show that the results share a coset.",
    answer: [
      "Take the left factor from {described(quotient, left)}, and the right one from {described(quotient, right)}.",
      "One choice gives {worked(whole, first.0, first.1)}, and another gives {worked(whole, second.0, second.1)}.",
      "Both results are in {described(quotient, coset)}, so either way {worked(factor, left, right)}.",
    ],
  }
}

pub fn explain(quotient: Quotient, example: Counterexample) -> List<Text> {
  proved require is_genuine(quotient, example)

  (whole, factor) = (quotient.whole.group, quotient.lattice.group)
  unknown = unknowns(whole)
  (x_coset, y_coset) = ("{unknown.x}N", "{unknown.y}N")
  match example {
    :other_order(x) => {
      coset = quotient.coset_of[x]
      [
        "Take {unknown.x} = {name(whole, x)}, which isn't in {described(quotient, identity)}.",
        "In G, {powers_text(whole, x, unknown.x)}, so {unknown.x} has order {whole.powers(x).size}.",
        "But in G/N, {powers_text(factor, coset, x_coset)}, so {x_coset} has order {factor.powers(coset).size}.",
      ]
    }
    :not_commuting(x, y) => {
      (left, right) = (quotient.coset_of[x], quotient.coset_of[y])
      [
        "Take {unknown.x} = {name(whole, x)} and {unknown.y} = {name(whole, y)}, "
          + "so that {x_coset} = {name(factor, left)} and {y_coset} = {name(factor, right)}.",
        "The cosets commute: {worked(factor, left, right)} and {worked(factor, right, left)}.",
        "But {unknown.xy()} = {worked(whole, x, y)}, and {unknown.yx()} = {worked(whole, y, x)}.",
      ]
    }
  }
}

fn described(quotient: Quotient, coset: Coset) -> Text {
  "{name(quotient.lattice.group, coset)} = {set_text(quotient.whole.group, quotient.members(coset))}"
}
