import ./samples { Sample }

// Its elements are e, a, b, a², ab and ba. These answers were worked by hand.
fn s3() -> Group { Sample.s3.group() }

expect product(s3(), 4, 1) == Exercise {
  question: "Work out ab · a from the cycles, and check it against the table.",
  answer: [
    "First do a = (1 2 3), and then ab = (1 3).",
    "1 ↦ 2 ↦ 2, 2 ↦ 3 ↦ 1, 3 ↦ 1 ↦ 3.",
    "So ab · a = (1 2) = b.",
  ],
}

expect order_and_inverse(s3(), 3) == Exercise {
  question: "Find the order and the inverse of x = a².",
  answer: [
    "Keep multiplying by x until e appears: x = a², x² = a, x³ = e.",
    "So the order is 3, and the inverse is x² = a.",
  ],
}

expect equation(s3(), 1, 2, 5) == Exercise {
  question: "Solve a · x · b = ba for x.",
  answer: [
    "The table gives the inverses: a² · a = e and b · b = e.",
    "Multiply both sides by a² on the left, and by b on the right.",
    "So x = a² · ba · b = ab · b = a.",
  ],
}
