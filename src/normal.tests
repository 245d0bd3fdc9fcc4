import ./samples { Sample }

// The orders of the normal subgroups, of the centre and of the commutator subgroup.
table known_orders(sample: Sample) -> (List<Int>, Int, Int) {
  :trivial  => ([1], 1, 1)
  :c2       => ([1, 2], 2, 1)
  :klein    => ([1, 2, 2, 2, 4], 4, 1)
  :c6       => ([1, 2, 3, 6], 6, 1)
  :s3       => ([1, 3, 6], 1, 3)
  :d4       => ([1, 2, 4, 4, 4, 8], 2, 2)
  :q8       => ([1, 2, 4, 4, 4, 8], 2, 2)
  :c2_cubed => ([1, 2, 2, 2, 2, 2, 2, 2, 4, 4, 4, 4, 4, 4, 4, 8], 8, 1)
  :a4       => ([1, 4, 12], 1, 4)
  :f21      => ([1, 7, 21], 1, 7)
  :s4       => ([1, 4, 12, 24], 1, 12)
  :a5       => ([1, 60], 1, 60)
  :c60      => ([1, 2, 3, 4, 5, 6, 10, 12, 15, 20, 30, 60], 60, 1)
}

test "well-known groups have their well-known normal subgroups" {
  sample = each(Sample.all)
  lattice = sample.lattice()
  (all_orders, center_order, commutator_order) = known_orders(sample)
  expect find_all(lattice).map(id => lattice.order_of(id)) == all_orders
  expect lattice.order_of(center(lattice)) == center_order
  expect lattice.order_of(commutator_subgroup(lattice)) == commutator_order
}

test "the quotients of the quaternions" {
  q8 = Sample.q8.lattice()
  expect find_all(q8).map(id => quotient_kind(q8, id))
    == [:nonabelian, :abelian, :cyclic, :cyclic, :cyclic, :trivial]
}

test "a subgroup is found by its label, however that's typed" {
  s4 = samples.lattice_of("(1 2 3 4); (1 2)")
  expect find_named(s4, each("H₁₆", "H16")) == 16
  expect find_named(s4, each("H₂₈", "H28", "commutator")) == 28
  expect find_named(s4, each("\{e}", "e", "centre", "center")) == 0
  expect find_named(s4, "G") == 29
}

test "nothing else names a subgroup, even the numbers that \{e} and G would have had" {
  d4 = Sample.d4.lattice()
  text =
    each("H0", "H₀", "H9", "H₉", "H10", "H", "", "2", "H02", "H+2", "h2", "H2 ", "N", "a", "H₂/N")
  expect find_named(d4, text) is none
  expect find_named(Sample.trivial.lattice(), each("\{e}", "e")) is none
}
