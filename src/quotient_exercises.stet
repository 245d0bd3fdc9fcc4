// Exercises on how a quotient G/N comes from G.
import ./element_exercises { from_cycles }
import ./exercises { Exercise }
import ./names { name, product_text, set_text }
import ./quotient { Coset, Quotient }

// A coset has no cycles of its own, so this multiplies the first member of each.
pub fn product(quotient: Quotient, left: Coset, right: Coset) -> Exercise {
  (whole, factor) = (quotient.whole.group, quotient.lattice.group)
  (x, y) = (quotient.members(left)[0], quotient.members(right)[0])
  coset = quotient.coset_of[whole.times(x, y)]
  asked = product_text(factor, [left, right])
  var answer: List<Text> = [
    "Take {name(whole, x)} from {name(factor, left)}, and {name(whole, y)} from {name(factor, right)}.",
  ]
  answer.append(from_cycles(whole, x, y))
  answer.push("That is in {described(quotient, coset)}, so {asked} = {name(factor, coset)}.")
  Exercise {
    question: "Work out {asked} in G/N from the cycles, and check it against the table.",
    answer,
  }
}

fn described(quotient: Quotient, coset: Coset) -> Text {
  "{name(quotient.lattice.group, coset)} = {set_text(quotient.whole.group, quotient.members(coset))}"
}
