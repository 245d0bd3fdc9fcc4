# Reviews

## 2027-01-07, at 2ac6e88
**I found no bug.** Three known gaps could hurt a user, and are below for the owner to decide.

### What I tried
- All 311 solvable groups of up to sixty elements, each from two sets of generators and with a random seed. I put
  their pages and lists through the checks in test/proofread.py, with 12,099 choices of N, which include every
  subgroup of every one of them. Nothing was wrong, and the diagrams' print sizes are as README.md says.
- The worked answers for S₄ and for a quotient with generators x, h and e, read by eye.
- About 140 odd command lines: notations, letters, pasted spaces, bad UTF-8, labels for N and extreme seeds.
- `-o` through links, to a pipe, a folder and a full disk, and eight runs at once. A refusal leaves the old file alone.
- Sixteen generators on 19,800 points, and 40,000 small generators, take about a second each. One on 18,000 points
  together with 40,000 small ones took 455 s. I don't count that, since no lecturer has such input.
- The tables' widths on about 47,000 pages, worked out from the styles and DejaVu Serif's metrics. I had no browser, so
  I saw no page on screen or paper.

### For the owner to decide
1. **With some Greek letters, a table runs past the right margin.** NOTES.md says that the split goes by an estimate.
   For `"σ=(2 8)(3 5)(6 9)" "π=(2 4)(5 8)(6 9)" "α=(1 9)"`, the widest part comes to 192 mm, and the page has room for
   180. It's 184 mm with σ, τ and π, and 172 mm with no chosen letters. A₅ as `"σ=(1 3)(2 4)" "π=(1 4 5 3 2)"` comes to
   183 mm. In print, the last column could be cut off, or the page shrunk. These widths are for DejaVu Serif, which is
   used only where there's no Cambria or Georgia. With no chosen letters, no table that I measured was over 180 mm.
2. **A seventh generator and the unknown are both h, so a message can contradict itself.** NOTES.md asks about this.
   Give the square's seven symmetries other than e:
   `"(1 2 3 4)" "(1 4 3 2)" "(1 3)(2 4)" "(1 2)(3 4)" "(1 4)(2 3)" "(1 3)" "(2 4)" --quotient H4`.
   The refusal is right, but it says "it has h = g, but with x = a, xhx⁻¹ = a · g · b = h is outside it". With
   `--quotient centre`, one worked answer has both "each h in N" and "The inverse of h is h", and that h isn't in N.
3. **The largest diagrams can't be read on paper, and the command doesn't say so.** README.md does.
   `"(1 2)" "(3 4)" "(5 6)" "(7 8)" "(9 10)"` gets names in 1.8-point type, and
   `"(1 2)" "(3 4)" "(5 6)" "(7 8)" "(7 8 9)"` in 2.6-point. The list of subgroups has the same lines in words.

I also tried the gap that NOTES.md names for (12), which is read as (1 2) even beside `"(12 13)"`. The page's first line
shows how it was read, so I think that it's harmless.

## 2027-01-07, at 9c91a49
**I found no bug.** The program hasn't changed since the review above, so its three gaps are still open. The first is
wider than it says, as shown below.

### What I tried
- A₅, which the sweep above left out, and its subgroups, from 240 lists of generators. The checks in
  test/proofread.py found nothing wrong.
- 215 sets of generators, with every order up to sixty, each with six seeds, for G and for one quotient.
  `--no-answers` removes only the answers, and a seed changes nothing above the exercises. Two seeds gave G the same
  exercises only in groups of up to four elements. Chosen letters changed only the letters.
- Each of those groups again, with all the elements on its own page given back as the generators. The pages were right
  and the subgroups kept their labels. None took over 0.1 s.
- The diagrams of S₄, A₄, A₅, SL(2, 3) and a quotient, drawn from their coordinates and looked at. In all 215, no two
  lines share a bend, and no line bends where another ends. There's still no browser here, so I saw no whole page.
- The worked answers for three quotients, read by eye. One has so many letters that the unknowns are X, Y and Z.
- About 110 command lines: LaTeX, GAP and SymPy spellings, two-line notation, powers and products of cycles, a letter
  for a repeated generator, and options that are mistyped, repeated or missing their values. Each was read as
  NOTES.md says, or refused. With `-o` given twice, only the last file is written.
- A save that's cut short by a limit on file size says so, keeps the old file and leaves nothing beside it. I also
  tried odd file names, a closed or full standard output, and two locales.
- The tables' widths on 3,744 pages with eight to twenty-five generators, from the styles and DejaVu Serif's metrics.

### For the owner to decide
1. **A table can run past the right margin with no chosen letters, too.** A tenth generator is m by its position,
   and a nineteenth is w, but the table makes room for those letters only when they're chosen. Give the pentagon's nine
   symmetries other than e, and one more permutation, to make A₅:
   `"(25)(34)" "(12345)" "(15)(24)" "(12)(35)" "(13524)" "(15432)" "(14253)" "(14)(23)" "(13)(45)" "(12)(34)"`.
   The widest part comes to 184 mm, and the page has room for 180. With `"m=(12)(34)"` last, the names are the same,
   but there are four parts in place of three, and the widest is 141 mm. Of the pages that I measured, 17 were over
   180 mm, and the worst was 203 mm. It takes ten to nineteen generators, most of them redundant, so it should be
   rare. I don't count it as a bug, since NOTES.md says that the split is an estimate, and the ticket says that
   handouts with no chosen letters have to stay as they were.
