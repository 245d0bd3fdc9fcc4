import ./samples { Sample }

fn sample_lattice(sample: Sample) -> Lattice { Lattice(group.generate(sample.generators())) }

test "the lattice of S3" {
  s3 = sample_lattice(:s3)
  expect s3.ids().map(id => s3.label(id)) == ["\{e}", "H₁", "H₂", "H₃", "H₄", "G"]
  expect s3.maximal == [[], [0], [0], [0], [0], [1, 2, 3, 4]]
}

test "the trivial group has nothing below it" {
  trivial = sample_lattice(:trivial)
  expect trivial.maximal == [[]] and trivial.label(0) == "G"
}

test "the maximal subgroups of A5 are ten of order 6, six of order 10 and five of order 12" {
  a5 = sample_lattice(:a5)
  expect a5.maximal[58].map(id => a5.order_of(id))
    == List.filled(10, 6) + List.filled(6, 10) + List.filled(5, 12)
}
