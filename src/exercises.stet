// Chooses a handout's exercises.
import random
import ./asking { ask_for_counterexamples }
import ./element_exercises
import ./group { Element }
import ./lattice { Lattice }
import ./quotient { Quotient }
import ./quotient_exercises
import ./subgroup_exercises

// The answer has a line for each step.
pub data Exercise { question: Text, answer: List<Text> }

// The same seed gives the same exercises. Any that would be pointless in this group are left out.
pub fn choose(lattice: Lattice, seed: Int) -> List<Exercise> {
  var rng = random.new(seed)
  choose_usual(lattice, edit rng, (x, y) => element_exercises.product(lattice.group, x, y))
}

pub fn choose_for_quotient(quotient: Quotient, seed: Int) -> List<Exercise> {
  var rng = random.new(seed)
  usual =
    choose_usual(quotient.lattice, edit rng, (x, y) => quotient_exercises.product(quotient, x, y))
  usual + quotient_exercises.choose(quotient, edit rng)
}

// These are set in G and in G/N alike, apart from how a product is worked out from the cycles.
fn choose_usual(
  lattice: Lattice,
  edit rng: random.Rng,
  ask_product: fn(Element, Element) -> Exercise,
) -> List<Exercise> {
  var chosen = element_exercises.choose(lattice.group, edit rng, ask_product)
  chosen.append(subgroup_exercises.choose(lattice, edit rng))
  chosen.append(ask_for_counterexamples(lattice, edit rng))
  chosen
}

// Picks one of the candidates that make a good exercise, or if there are none, any of them.
pub fn pick<T: Copy>(edit rng: random.Rng, candidates: [T], is_good: fn(T) -> Bool) -> T? {
  rng.choice(candidates.filter(is_good)) else rng.choice(candidates)
}
