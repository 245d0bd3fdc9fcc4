import ./samples { Sample }

// The statements that are false of each group, as any textbook has them. The letters are for
// commutative, square roots, involutions, unions, normal, transitive and Lagrange.
table false_statements(sample: Sample) -> Str {
  :trivial                           => "......."
  :c2                                => ".s....."
  :klein or :c6 or :c2_cubed or :c60 => ".s.u..."
  :s3                                => "csiun.."
  :d4 or :s4                         => "csiunt."
  :q8                                => "cs.u..."
  :a4                                => "cs.untl"
  :f21                               => "c..un.."
  :a5                                => "csiun.l"
}

test "a counterexample is found just when the statement is false" {
  sample = each(Sample.all)
  lattice = sample.lattice()
  var rng = random.new(each(1, 2))
  for i, statement in Statement.all {
    expect (find(lattice, statement, edit rng) is none) == (false_statements(sample)[i] == '.')
  }
}

test "A4 has no subgroup of order 6" {
  expect find_missing_order(Sample.a4.lattice()) == :missing_order(6)
}
