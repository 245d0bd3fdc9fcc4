# Notes

## Open questions
None.

## Rules that must always hold
1. Every row and every column of the table holds each element exactly once, and each entry is the true
   product of its row and its column.
2. The group has everything that my permutations make, and nothing else. If that's more than sixty
   elements, I'm told so, and never get part of a group.
3. An element's name multiplies out to that element, and no shorter product does.
4. Every subgroup is listed, once, and nothing else is.
5. The diagram joins two subgroups when one contains the other with none between, and only then.
6. An exercise asks for a counterexample only when the program has found one.
7. Every worked answer is right.
8. A quotient is only ever by a normal subgroup. Each element of G is in exactly one coset, and whichever
   members I multiply, the result is in the coset that the table gives.
9. The list from `--normal` has every normal subgroup once, and nothing else.
10. Without `--normal`, `--quotient` or chosen letters, a handout is just what it was before there were those,
    apart from the unknown h and where the table is split.
11. Choosing letters changes only the letters, and where the table is split. The group, the subgroups' labels
    and the diagram are the same, and a seed sets the same exercises.
12. If I choose no letters, every handout and list is just what it was before I could, apart from the
    unknown h and where the table is split.
13. No unknown ever has the letter of a generator.
14. Every part of a table fits across the page, whatever the letters, chosen or not.

## Other rules
- Products go from right to left, as functions do: xy does y first.
- A name is a product of the given permutations alone, so the inverse of a 5-cycle a is a⁴.
- The handout is one HTML page, in English. A diagram takes one sheet, however small that makes it. The warning
  that it's too small goes by the exact size, so 4.99 points gets one, and it comes once the page is written.
- A generator whose letter I don't choose gets the one for its position: a, b, c, d, f and so on, skipping
  e, i, l and o. With more than nineteen generators, it's g₁, g₂ and so on. One that's repeated, or is the
  identity, keeps its letter but appears in no name.
- A chosen letter is one character from a to z or from α to ω, which includes ς. Accented letters and symbols
  such as ϕ and µ are refused, and so is a comma beside the letter.
- A letter is refused only if it would stand for two different permutations, even when one has it by its position.
  So `"e=()"` is allowed, and so is giving `"r=(1 2)"` twice. That's checked once every argument has been read,
  and before the group's size is.
- If a generator is called x or y, the unknowns are u and v, or the first pair that's free of p and q, and X
  and Y. If one is called h, by my choice or by its position, a subgroup's unknown member is the first that's
  free of n, k and Z.
- Of two products that are equally short, the name is the one with the earlier generator where they first
  differ, in the order that I gave them. Repeats are written as powers, as in a²b and (ab)³.
- Points are numbered from 1, and needn't be consecutive. Cycles that share a point are refused, and
  aren't multiplied.
- If no cycle of a permutation has a space or a comma between two digits, each digit is a point, so (12)
  swaps 1 and 2, and so does (12,), even when another permutation uses the point 12. A mixture such as
  (3 4)(12) is refused, since 12 could be one point.
- A comma between cycles is refused, since "(1 2), (3 4)" could be one permutation or two. One before or
  after a permutation is ignored, and one by itself is refused as blank.
- An argument with a second =, or with ) or ] before its =, is told to give each permutation its own quotes,
  whatever else is wrong with it. `"2 1 3, s=1 3 2"` has neither, so it's told to put one letter before the =.
- Any kind of space separates points, including the no-break and thin ones in pasted text. So a point's
  number can't have a space between its thousands.
- The empty set isn't a subgroup. Subgroups are numbered from the smallest up.
- A subgroup's layer is the number of prime factors in its order, and its color shows the order.
- A table that's too wide for the page is split into as few equal parts as fit, each with all the rows. The last
  may have fewer columns. Each column's width is rounded up to a whole pixel, as a browser may do.
- An exercise that would be pointless in the group is left out, so the trivial group has none. A statement
  that's true of the group isn't mentioned, and each one that's false gets an exercise.
- The seed is 1 unless it's given, and it's printed beside the exercises. It changes nothing above them.
- In the list, a quotient is the first that fits of trivial, cyclic, abelian and nonabelian. The centre and
  the commutator subgroup are marked. With `--quotient`, they're those of G/N.
- N has to be spelled exactly: h2, H02 and Centre are refused. It's looked up once G is known, so a group of
  more than sixty elements exits with 1 whatever N is.
- The trivial group's only label is G, so there `--quotient e` exits with 2.
- A coset is named by its first member and N, or just N, and the cosets come in the order of those members.
- A subgroup of G/N has the label of the subgroup of G that its cosets make up, as in H₆/N, and they keep
  G's order. The smallest is {N}, unless N is G. A quotient's boxes are as wide as its longest label needs.
- On a quotient's page, the usual exercises and statements say G/N for G, and N for e. The product from
  cycles multiplies the first member of each coset.
- Four more exercises follow them, unless N is {e} or G: that N is normal, that a product of cosets doesn't
  depend on the members, and a counterexample on orders and one on commuting, each just when there is one.
- The two cosets that are multiplied twice are different, unless N is half of G. Then its other coset is
  multiplied by itself.
- To show that N is normal, every generator that was given is used, even a repeat or the identity.
- In "If xN and yN commute, then so do x and y", x and y may be in N.
