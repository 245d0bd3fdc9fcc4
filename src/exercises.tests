import ./group
import ./samples { Sample }

fn sample_lattice(sample: Sample) -> Lattice { Lattice(group.generate(sample.generators())) }

test "each seed gives its own exercises, every time" {
  s4 = sample_lattice(:s4)
  expect choose(s4, 1) == choose(s4, 1)
  expect Set.of(
    List.filled_by(10, seed => choose(s4, seed).map(exercise => exercise.question))
  ).size == 10
}

test "any group but the trivial one has exercises, all with answers" (sample: Sample, seed: Int) {
  chosen = choose(sample_lattice(sample), seed)
  expect chosen.is_empty() == (sample == :trivial)
  expect chosen.all(exercise => not exercise.answer.is_empty())
}
