import ./normal
import ./samples { Sample }

test "each seed gives its own exercises, every time" {
  s4 = Sample.s4.lattice()
  expect choose(s4, 1) == choose(s4, 1)
  expect Set.of(
    List.filled_by(10, seed => choose(s4, seed).map(exercise => exercise.question))
  ).size == 10
}

test "any group but the trivial one has exercises, all with answers" (sample: Sample, seed: Int) {
  chosen = choose(sample.lattice(), seed)
  expect chosen.is_empty() == (sample == :trivial)
  expect chosen.all(exercise => not exercise.answer.is_empty())
}

test "the usual exercises are set in G/N, and say so" (sample: Sample, seed: Int) {
  whole = sample.lattice()
  in_quotient = choose_for_quotient(Quotient(whole, 0), seed)
  expect in_quotient.size == choose(whole, seed).size
  expect in_quotient.all(exercise => exercise.question.contains(" in G/N"))
}

test "each statement is judged in G/N" {
  d4 = Sample.d4.lattice()
  questions = choose_for_quotient(Quotient(d4, normal.center(d4)), 1).map(each => each.question)
  expect questions.filter(question => question.contains("counterexample in")) == [
    "Find a counterexample in G/N to this statement: “If x² = y², then x = y.”",
    "Find a counterexample in G/N to this statement: “The union of two subgroups is a subgroup.”",
  ]
}
