import ./normal
import ./samples { Sample }

// The square's symmetries are e, a, b, a², ab, ba, a³ and a²b, and their cosets by the centre are
// N, aN, bN and abN. These answers were worked by hand.
fn square() -> Quotient { Quotient(Sample.d4.lattice(), 2) }

expect product(square(), 2, 1) == Exercise {
  question: "Work out bN · aN in G/N from the cycles, and check it against the table.",
  answer: [
    "Take b from bN, and a from aN.",
    "First do a = (1 2 3 4), and then b = (1 3).",
    "1 ↦ 2 ↦ 2, 2 ↦ 3 ↦ 1, 3 ↦ 4 ↦ 4, 4 ↦ 1 ↦ 3.",
    "So b · a = (1 2)(3 4) = ba.",
    "That is in abN = \{ab, ba}, so bN · aN = abN.",
  ],
}

expect show_normal(square()).answer[..3] == [
  "Work out xhx⁻¹ for each generator x, and each h in N = \{e, a²}.",
  "The inverse of a is a³, and a · e · a³ = e, a · a² · a³ = a².",
  "The inverse of b is b, and b · e · b = e, b · a² · b = a².",
]

test "a generator that's repeated, or is the identity, is used under its own letter" {
  s3 = samples.lattice_of("(1 2 3); (); (1 2); (2 1)")
  expect show_normal(Quotient(s3, 4)).answer[2..5] == [
    "The inverse of b is e, and b · e · e = e, b · a · e = a, b · a² · e = a².",
    "The inverse of c is c, and c · e · c = e, c · a · c = a², c · a² · c = a.",
    "The inverse of d is c, and d · e · c = e, d · a · c = a², d · a² · c = a.",
  ]
}

expect multiply_twice(square(), (1, 2), (6, 7)) == Exercise {
  question: "Multiply aN by bN twice, with different members of both, and show that the results share a coset.",
  answer: [
    "Take the left factor from aN = \{a, a³}, and the right one from bN = \{b, a²b}.",
    "One choice gives a · b = ab, and another gives a³ · a²b = ab.",
    "Both results are in abN = \{ab, ba}, so either way aN · bN = abN.",
  ],
}

test "the second product has other members of the same cosets, and neither is N" {
  whole = each(Sample.all).lattice()
  var rng = random.new(each(1, 2))
  for id in normal.find_all(whole).filter(id => 0 < id < whole.subgroups.size - 1) {
    quotient = Quotient(whole, id)
    ((x, y), (other_x, other_y)) = pick_members(quotient, edit rng)
    coset_of = quotient.coset_of
    expect x != other_x and coset_of[x] == coset_of[other_x] and coset_of[x] != identity
    expect y != other_y and coset_of[y] == coset_of[other_y] and coset_of[y] != identity
    expect (coset_of[x] == coset_of[y]) == (quotient.lattice.group.order() == 2)
  }
}

test "nothing is asked if N is \{e} or G" {
  var rng = random.new(1)
  expect choose(Quotient(Sample.s3.lattice(), each(0, 5)), edit rng).is_empty()
}

expect explain(square(), :other_order(6)) == [
  "Take x = a³, which isn't in N = \{e, a²}.",
  "In G, x = a³, x² = a², x³ = a, x⁴ = e, so x has order 4.",
  "But in G/N, xN = aN, (xN)² = N, so xN has order 2.",
]

expect explain(square(), :not_commuting(6, 2)) == [
  "Take x = a³ and y = b, so that xN = aN and yN = bN.",
  "The cosets commute: aN · bN = abN and bN · aN = abN.",
  "But xy = a³ · b = ba, and yx = b · a³ = ab.",
]
