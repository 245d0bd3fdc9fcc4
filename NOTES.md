# Notes

## Open questions
None.

## Rules that must always hold
1. Every row and every column of the table holds each element exactly once, and each entry is the true
   product of its row and its column.
2. The group has everything that my permutations make, and nothing else. If that's more than sixty
   elements, I'm told so, and never get part of a group.
3. An element's name multiplies out to that element, and no shorter product does.
4. Every subgroup is listed, once, and nothing else is.
5. The diagram joins two subgroups when one contains the other with none between, and only then.
6. An exercise asks for a counterexample only when the program has found one.
7. Every worked answer is right.
8. A quotient is only ever by a normal subgroup. Each element of G is in exactly one coset, and whichever
   members I multiply, the result is in the coset that the table gives.
9. The list from `--normal` has every normal subgroup once, and nothing else.
10. Choosing letters changes only the letters, and where the table is split. The group, the subgroups' labels
    and the diagram are the same, and a seed sets the same exercises. No unknown ever has the letter of a
    generator, whether I chose it or not.
11. Every part of a table fits across the page, whatever the letters. A table is split into as few equal parts
    as fit, each with all the rows, though the last may have fewer columns. For this, each column's width is
    rounded up to a whole pixel, as a browser may do.

## Other rules

**Permutations**
- Points are numbered from 1, and needn't be consecutive. Cycles that share a point are refused, and
  aren't multiplied.
- Any kind of space separates points, including the no-break and thin ones in pasted text. So a point's
  number can't have a space between its thousands.
- If no cycle of a permutation has a space or a comma between two digits, each digit is a point, so (12)
  swaps 1 and 2, and so does (12,), even when another permutation uses the point 12. A mixture such as
  (3 4)(12) is refused, since 12 could be one point.
- A comma before or after a permutation is ignored, and one by itself is refused as blank.
- An argument with a second =, or with ) or ] before its =, is told to give each permutation its own quotes,
  whatever else is wrong with it. `"2 1 3, s=1 3 2"` has neither, so it's told to put one letter before the =.

**Letters and names**
- A generator has the letter that I choose, or else the one for its position: a, b, c, d, f and so on, skipping
  e, i, l and o. With more than nineteen generators, the positions give g₁, g₂ and so on. I may choose ς, but
  accented letters and symbols such as ϕ and µ are refused, and so is a comma beside the letter.
- A letter clashes only if it would stand for two different permutations. So `"e=()"` is allowed, and so is
  giving `"r=(1 2)"` twice. That's checked once every argument has been read, and before the group's size is.
- The unknowns x and y are the first pair that no generator uses, of x and y, u and v, p and q, and X and Y.
  A subgroup's unknown member is the first that's free of h, n, k and Z.
- A name is a product of the given permutations alone, so the inverse of a 5-cycle a is a⁴. Of two that are
  equally short, it's the one with the earlier generator where they first differ, in the order that I gave them.
  So a generator that's repeated, or is the identity, keeps its letter but appears in no name. Repeats are
  written as powers, as in a²b and (ab)³.

**Subgroups and the diagram**
- The empty set isn't a subgroup. Subgroups are numbered from the smallest up.
- A subgroup's layer is the number of prime factors in its order, and its color shows the order. A quotient's
  boxes are as wide as its longest label needs.
- The warning that a diagram is too small goes by the exact size, so 4.99 points gets one, and it comes once
  the page is written.

**Normal subgroups and quotients**
- In the list, a quotient is the first that fits of trivial, cyclic, abelian and nonabelian.
- N has to be spelled exactly: h2, H02 and Centre are refused. The trivial group's only label is G, so there
  `--quotient e` exits with 2. N is looked up once G is known, so a group of more than sixty elements exits
  with 1 whatever N is.
- A coset is named by its first member and N, or just N, and the cosets come in the order of those members.
- A subgroup of G/N has the label of the subgroup of G that its cosets make up, as in H₆/N, and they keep
  G's order. The smallest is {N}, unless N is G.

**Exercises**
- An exercise that would be pointless in the group is left out, so the trivial group has none. A statement
  that's true of the group isn't mentioned.
- The seed is 1 unless it's given, and it's printed beside the exercises. It changes nothing above them.
- On a quotient's page, the usual exercises and statements say G/N for G, and N for e. The product from
  cycles multiplies the first member of each coset.
- The exercises on the quotient itself are to show that N is normal, to show that a product of cosets doesn't
  depend on the members, and to find a counterexample on orders and one on commuting, each just when there is one.
- To show that N is normal, every generator that was given is used, even a repeat or the identity.
- The two cosets that are multiplied twice are different, unless N is half of G. Then its other coset is
  multiplied by itself.
- In "If xN and yN commute, then so do x and y", x and y may be in N.
