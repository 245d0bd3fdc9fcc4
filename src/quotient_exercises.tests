import ./group
import ./lattice { Lattice }
import ./samples { Sample }

// The square's symmetries are e, a, b, a², ab, ba, a³ and a²b, and their cosets by the centre are
// N, aN, bN and abN. These answers were worked by hand.
fn square() -> Quotient { Quotient(Lattice(group.generate(Sample.d4.generators())), 2) }

expect product(square(), 2, 1) == Exercise {
  question: "Work out bN · aN in G/N from the cycles, and check it against the table.",
  answer: [
    "Take b from bN, and a from aN.",
    "First do a = (1 2 3 4), and then b = (1 3).",
    "1 ↦ 2 ↦ 2, 2 ↦ 3 ↦ 1, 3 ↦ 4 ↦ 4, 4 ↦ 1 ↦ 3.",
    "So b · a = (1 2)(3 4) = ba.",
    "That is in abN = \{ab, ba}, so bN · aN = abN.",
  ],
}
