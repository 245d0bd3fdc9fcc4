import ./samples { Sample }

test "the lattice of S3" {
  s3 = Sample.s3.lattice()
  expect s3.ids().map(id => s3.label(id)) == ["\{e}", "H₁", "H₂", "H₃", "H₄", "G"]
  expect s3.maximal == [[], [0], [0], [0], [0], [1, 2, 3, 4]]
}

test "the trivial group has nothing below it" {
  trivial = Sample.trivial.lattice()
  expect trivial.maximal == [[]] and trivial.label(0) == "G"
}

test "the maximal subgroups of A5 are ten of order 6, six of order 10 and five of order 12" {
  a5 = Sample.a5.lattice()
  expect a5.maximal[58].map(id => a5.order_of(id))
    == List.filled(10, 6) + List.filled(6, 10) + List.filled(5, 12)
}
