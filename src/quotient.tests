import ./names { list_text }
import ./normal
import ./samples { Sample }

fn labels(lattice: Lattice) -> List<Text> { lattice.ids().map(id => lattice.label(id)) }

test "the square's symmetries, by their centre" {
  quotient = Quotient(Sample.d4.lattice(), 2)
  (whole, factor) = (quotient.whole.group, quotient.lattice.group)
  expect list_text(factor, factor.elements()) == "N, aN, bN, abN"
  expect factor.elements().map(coset => list_text(whole, quotient.members(coset)))
    == ["e, a²", "a, a³", "b, a²b", "ab, ba"]
  expect labels(quotient.lattice) == ["\{N}", "H₆/N", "H₇/N", "H₈/N", "G/N"]
  expect quotient.lattice.maximal == [[], [0], [0], [0], [1, 2, 3]]
}

expect labels(Quotient(Sample.s3.lattice(), 0).lattice)
  == ["\{N}", "H₁/N", "H₂/N", "H₃/N", "H₄/N", "G/N"]

expect labels(Quotient(Sample.s3.lattice(), 5).lattice) == ["G/N"]

// The elements of S3 are e, a, b, a², ab and ba, and H₁ is {e, b}.
expect Quotient(Sample.s3.lattice(), 1) fails Witness { x: 1, h: 2 }

test "whichever members are multiplied, the result is in the coset that the table gives" {
  whole = each(Sample.all).lattice()
  for id in normal.find_all(whole) {
    quotient = Quotient(whole, id)
    factor = quotient.lattice.group
    members = factor.elements().map(coset => quotient.members(coset))
    expect members[0] == whole.members(id)
    expect members.flat_map(coset => coset).sorted() == whole.group.elements()
    for (left, right) in factor.pairs() {
      product = members[factor.times(left, right)]
      expect members[left].all(x => members[right].all(y => product.has(whole.group.times(x, y))))
    }
  }
}

test "the subgroups of G/N are those of G that contain N, in the same order" {
  whole = each(Sample.all).lattice()
  for id in normal.find_all(whole) {
    expect Quotient(whole, id).lattice.numbers
      == whole.ids().filter(outer => whole.members(id).all(h => whole.subgroups[outer][h]))
  }
}
