import ./samples { Sample }

// Its elements are e, a, b, a², ab and ba. These answers were worked by hand.
fn s3() -> Lattice { Sample.s3.lattice() }

expect generated_subgroup(s3(), 2, 4) == Exercise {
  question: "Which subgroup do b and ab generate?",
  answer: [
    "Start from e, and multiply each new element on the right by b and ab.",
    "This gives b, ab; then a², a; then ba; then nothing new.",
    "So they generate G, of order 6.",
  ],
}

expect cosets_of(s3(), 1) == Exercise {
  question: "List the left cosets of H = H₁ in G. Is H normal?",
  answer: [
    "There are 6 / 2 = 3 of them. Multiply H by any element that hasn't appeared yet:",
    "e · H = \{e, b}",
    "a · H = \{a, ab}",
    "a² · H = \{a², ba}",
    "But H · a = \{a, ba}, which differs from a · H. So H is not normal.",
  ],
}

expect cosets_of(s3(), 4).answer[1..] == [
  "e · H = \{e, a, a²}",
  "b · H = \{b, ab, ba}",
  "Multiplying H by the same elements on the right gives the same sets. So H is normal.",
]

expect centralizer(s3(), 2) == Exercise {
  question: "Find the centralizer and the conjugacy class of x = b.",
  answer: [
    "The row and the column of x agree just at \{e, b}, so the centralizer is H₁.",
    "Each of its left cosets gives one conjugate, so there are 6 / 2 = 3.",
    "Taking y = e, a, a² in turn, yxy⁻¹ gives the class \{b, ba, ab}.",
  ],
}
