# Notes

## Open questions
- **Which way do products go?** The spec doesn't say. They go from right to left, as functions do:
  xy does y first. Every handout says so. A course that goes the other way needs the table transposed.
- **May a shortest product use inverses?** It doesn't: a name is a product of the given permutations
  alone, so the inverse of a 5-cycle a is a⁴.
- **What form and language should the handout have?** It's one HTML page to print, in English. A course
  taught in French would need a translation, and one that's set in LaTeX another writer.
- **Should a very large diagram be spread over several sheets?** It's shrunk to one. Twelve groups have more
  than a hundred subgroups, and four of those get names smaller than 5 points: "(12)" "(34)" "(56)" "(78)"
  "(9 10)" gets under 2. The alternatives are sheets to tape together, or leaving the diagram out in print.
- **Is (12) a swap even when another permutation uses the point 12?** It is, since each is read by itself:
  "(12 13)" "(12)" gives b = (1 2), and the handout's first line says so. It could be refused instead.
  The same doubt refuses (1 2 3)(10), where the 10 can only be a point that stays put.

## Rules that must always hold
1. Every row and every column of the table holds each element exactly once, and each entry is the true
   product of its row and its column.
2. The group has everything that my permutations make, and nothing else. If that's more than sixty
   elements, I'm told so, and never get part of a group.
3. An element's name multiplies out to that element, and no shorter product does.
4. Every subgroup is listed, once, and nothing else is.
5. The diagram joins two subgroups when one contains the other with none between, and only then.
6. An exercise asks for a counterexample only when the program has found one.
7. Every worked answer is right.

## Other rules
- The generators are called a, b, c, d, f and so on, in the order given, skipping e, i, l and o. With more
  than nineteen, they're g₁, g₂ and so on. One that's repeated, or is the identity, keeps its letter but
  appears in no name.
- Of two products that are equally short, the first in the alphabet is the name. Repeats are written as
  powers, as in a²b and (ab)³.
- Points are numbered from 1, and needn't be consecutive. Cycles that share a point are refused, and
  aren't multiplied.
- If no cycle of a permutation has a space or a comma between two digits, each digit is a point, so (12)
  swaps 1 and 2, and so does (12,). A mixture such as (3 4)(12) is refused, since 12 could be one point.
- A comma between cycles is refused, since "(1 2), (3 4)" could be one permutation or two. One before or
  after a permutation is ignored, and one by itself is refused as blank.
- Any kind of space separates points, including the no-break and thin ones in pasted text. So a point's
  number can't have a space between its thousands.
- The empty set isn't a subgroup. Subgroups are numbered from the smallest up.
- A subgroup's layer is the number of prime factors in its order, and its color shows the order.
- A table that's too wide for the page is split into parts, each with all the rows.
- An exercise that would be pointless in the group is left out, so the trivial group has none. A statement
  that's true of the group isn't mentioned, and each one that's false gets an exercise.
- The seed is 1 unless it's given, and it's printed beside the exercises. It changes nothing above them.
