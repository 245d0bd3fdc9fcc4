# Reviews

## 2027-01-07, at 2ac6e88
**I found no bug.** Three known gaps could hurt a user, and are below for the owner to decide.

### What I tried
- All 311 solvable groups of up to sixty elements, each from two sets of generators and with a random seed. I put
  their pages and lists through the checks in test/proofread.py, with 12,099 choices of N, which include every
  subgroup of every one of them. Nothing was wrong, and the diagrams' print sizes are as README.md says.
- The worked answers for S₄ and for a quotient with generators x, h and e, read by eye.
- About 140 odd command lines: notations, letters, pasted spaces, bad UTF-8, labels for N and extreme seeds.
- `-o` through links, to a pipe, a folder and a full disk, and eight runs at once. A refusal leaves the old file alone.
- Sixteen generators on 19,800 points, and 40,000 small generators, take about a second each. One on 18,000 points
  together with 40,000 small ones took 455 s. I don't count that, since no lecturer has such input.
- The tables' widths on about 47,000 pages, worked out from the styles and DejaVu Serif's metrics. I had no browser, so
  I saw no page on screen or paper.

### For the owner to decide
1. **With some Greek letters, a table runs past the right margin.** NOTES.md says that the split goes by an estimate.
   For `"σ=(2 8)(3 5)(6 9)" "π=(2 4)(5 8)(6 9)" "α=(1 9)"`, the widest part comes to 192 mm, and the page has room for
   180. It's 184 mm with σ, τ and π, and 172 mm with no chosen letters. A₅ as `"σ=(1 3)(2 4)" "π=(1 4 5 3 2)"` comes to
   183 mm. In print, the last column could be cut off, or the page shrunk. These widths are for DejaVu Serif, which is
   used only where there's no Cambria or Georgia. With no chosen letters, no table that I measured was over 180 mm.
2. **A seventh generator and the unknown are both h, so a message can contradict itself.** NOTES.md asks about this.
   Give the square's seven symmetries other than e:
   `"(1 2 3 4)" "(1 4 3 2)" "(1 3)(2 4)" "(1 2)(3 4)" "(1 4)(2 3)" "(1 3)" "(2 4)" --quotient H4`.
   The refusal is right, but it says "it has h = g, but with x = a, xhx⁻¹ = a · g · b = h is outside it". With
   `--quotient centre`, one worked answer has both "each h in N" and "The inverse of h is h", and that h isn't in N.
3. **The largest diagrams can't be read on paper, and the command doesn't say so.** README.md does.
   `"(1 2)" "(3 4)" "(5 6)" "(7 8)" "(9 10)"` gets names in 1.8-point type, and
   `"(1 2)" "(3 4)" "(5 6)" "(7 8)" "(7 8 9)"` in 2.6-point. The list of subgroups has the same lines in words.

I also tried the gap that NOTES.md names for (12), which is read as (1 2) even beside `"(12 13)"`. The page's first line
shows how it was read, so I think that it's harmless.
