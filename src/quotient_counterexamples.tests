import ./samples { Sample }

// The statements that are false when N is the subgroup with this number: on orders, and on
// commuting.
const cases: List<(Sample, Int, Text)> = [
  (:klein, 1, ".."),
  (:c6, 1, "o."),
  (:s3, 4, ".c"),  // Every example has a member of N.
  (:d4, 2, "oc"),
  (:q8, 1, "oc"),
  (:a4, 8, ".c"),
  (:s4, 0, ".."),
]

test "a counterexample is found just when the statement is false" {
  (sample, normal, false_statements) = each(cases)
  quotient = Quotient(sample.lattice(), normal)
  var rng = random.new(each(1, 2))
  for i, statement in Statement.all {
    expect (find(quotient, statement, edit rng) is none) == (false_statements[i] == '.')
  }
}
