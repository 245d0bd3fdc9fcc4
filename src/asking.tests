import ./samples { Sample }

expect Sample.s3.lattice().question(:commutative)
  == "Find a counterexample in G to this statement: “xy = yx for all x and y.”"

test "nothing is asked of a group in which every statement is true" {
  var rng = random.new(1)
  expect ask_for_counterexamples(samples.lattice_of("(1 2 3 4 5)"), edit rng).is_empty()
}

test "each question gets the answer to its own statement" {
  var rng = random.new(each(1, 2))
  chosen = ask_for_counterexamples(Quotient(Sample.d4.lattice(), 2), edit rng)
  expect chosen.map(exercise => exercise.question) == [
    "Find a counterexample to this statement: “If x is not in N, then xN has the same order as x.”",
    "Find a counterexample to this statement: “If xN and yN commute, then so do x and y.”",
  ]
  expect chosen[0].answer[1].ends_with("so x has order 4.")
  expect chosen[1].answer[1].starts_with("The cosets commute")
}
