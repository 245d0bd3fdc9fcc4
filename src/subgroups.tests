import ./samples { Sample }

table subgroup_count(sample: Sample) -> Int {
  :trivial  => 1
  :c2       => 2
  :klein    => 5
  :c6       => 4
  :s3       => 6
  :d4       => 10
  :q8       => 6
  :c2_cubed => 16
  :a4       => 10
  :f21      => 10
  :s4       => 30
  :a5       => 59
  :c60      => 12
}

test "well-known groups have their well-known numbers of subgroups" {
  sample = each(Sample.all)
  expect find_all(sample.group()).size == subgroup_count(sample)
}

test "the subgroups of S3, smallest first" {
  expect find_all(Sample.s3.group()).map(members)
    == [[0], [0, 2], [0, 4], [0, 5], [0, 1, 3], [0, 1, 2, 3, 4, 5]]
}

test "they're the closed subsets that trying every subset but the empty one finds" {
  small = each(Sample.all.filter(sample => sample.order <= 12)).group()
  var closed = List<List<Element>>()
  for bits in 1..(1 << small.order()) {
    chosen = small.elements().filter(x => ((bits >> x) & 1) == 1)
    if chosen.all(x => chosen.all(y => chosen.has(small.times(x, y)))) { closed.push(chosen) }
  }

  expect find_all(small).map(members).sorted() == closed.sorted()
}
