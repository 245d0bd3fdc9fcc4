// Chooses a handout's exercises.
import random
import ./counterexample_exercises
import ./element_exercises
import ./lattice { Lattice }
import ./subgroup_exercises

// The answer has a line for each step.
pub data Exercise { question: Text, answer: List<Text> }

// The same seed gives the same exercises. Any that would be pointless in this group are left out.
pub fn choose(lattice: Lattice, seed: Int) -> List<Exercise> {
  var rng = random.new(seed)
  var chosen = element_exercises.choose(lattice.group, edit rng)
  chosen.append(subgroup_exercises.choose(lattice, edit rng))
  chosen.append(counterexample_exercises.choose(lattice, edit rng))
  chosen
}

// Picks one of the candidates that make a good exercise, or if there are none, any of them.
pub fn pick<T: Copy>(edit rng: random.Rng, candidates: [T], is_good: fn(T) -> Bool) -> T? {
  rng.choice(candidates.filter(is_good)) else rng.choice(candidates)
}
