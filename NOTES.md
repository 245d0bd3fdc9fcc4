# Notes

## Open questions
- **Which way do products go?** The spec doesn't say. They go from right to left, as functions do:
  xy does y first. Every handout says so. A course that goes the other way needs the table transposed.
- **May a shortest product use inverses?** It doesn't: a name is a product of the given permutations
  alone, so the inverse of a 5-cycle a is a⁴.
- **What form and language should the handout have?** It's one HTML page to print, in English. A course
  taught in French would need a translation, and one that's set in LaTeX another writer.

## Rules that must always hold
1. Every row and every column of the table holds each element exactly once, and each entry is the true
   product of its row and its column.
2. The group has everything that my permutations make, and nothing else. If that's more than sixty
   elements, I'm told so, and never get part of a group.
3. An element's name multiplies out to that element, and no shorter product does.
4. Every subgroup is listed, once, and nothing else is.
5. The diagram joins two subgroups when one contains the other with none between, and only then.
6. An exercise asks for a counterexample only when the program has found one.
7. Every worked answer is right.
