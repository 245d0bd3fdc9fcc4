# Small Group Handouts

Give it a few permutations, and it writes a handout about the group that they generate, of up to sixty
elements. The handout is one HTML page in English, for A4 paper. It has the elements, each named by a
shortest product; the multiplication table; a layered diagram and a list of the subgroups; and up to
thirteen exercises, with worked answers that start on a new sheet. It can also list the normal subgroups,
or write the handout about a quotient.

## Running it

Build it with `stet build -o tmp/handouts`. Then:

    tmp/handouts "(1 2 3 4)" "(1 3)" -o square.html
    tmp/handouts "2 3 1 4" "2 1 4 3" --seed 7 --no-answers -o students.html
    tmp/handouts "(1 2 3 4)" "(1 3)" --normal
    tmp/handouts "(1 2 3 4)" "(1 3)" --quotient H2 -o quotient.html
    tmp/handouts "r=(1 2 3 4)" "s=(1 3)" -o square.html

Write each permutation in its own quotes, as disjoint cycles, or as the list of where 1, 2, 3 and so on go.
Commas will do for spaces, except between two cycles, and `"(123)(45)"` works too. Products are read from
right to left.

The generators are called a, b, c and so on. To choose a letter, put it and `=` before the permutation, as in
`"r=(1 2 3 4)"` or `"σ = 2 3 1"`. It's one small letter, from a to z or from α to ω, and it's used on the page,
in the list and in messages, so a²b becomes r²s. The other generators keep the letters for their positions.
Nothing is reordered or renumbered, and a seed sets the same exercises.

A letter can't mean two things. So e is kept for the identity, and two different permutations can't share a
letter, as they would in `"b=(1 2 3)" "(1 2)"`. If a generator is called x, y or h, as a seventh one usually is,
the unknowns are called something else, such as u, v and n.

| Option | What it does |
|-|-|
| `-o FILE` | Saves the page or the list, replacing FILE. Without it, that goes to standard output. |
| `--seed N` | Chooses another set of exercises. The same seed always gives the same set. |
| `--no-answers` | Leaves out the answers, and changes nothing else. |
| `--normal` | Writes plain text in place of the page, with a line for each normal subgroup. |
| `--quotient N` | Writes about G/N. N is a label from G's handout (`H₂` or `H2`, `{e}` or `e`, `G`), or `centre`, `center` or `commutator`. |

A line of the list has the subgroup's label, its order, whether its quotient is trivial, cyclic, abelian or
nonabelian, whether it's the centre or the commutator subgroup, and its members:

    H₂ (order 2, quotient abelian, centre, commutator): e, a²

A quotient's page opens with G's elements and the cosets of N, and goes on with the table, subgroups and
exercises of G/N. Unless N is {e} or G, up to four exercises on the quotient itself come last. With both
options, the list is that of G/N.

It exits with 1 if there are more than sixty elements, 2 if it can't read an argument, can't use a letter or
G has no such subgroup, 3 if it can't write the page, and 4 if N isn't normal.

A wide table is split into parts that each fit the page's 180 mm, so the letters may change where it's split.
The fit is for the font DejaVu Serif. The page uses Cambria or Georgia if you have one, and those aren't measured.

A wide diagram scrolls on screen, and is shrunk to one sideways sheet in print. Its names are then in at
least 8-point type with up to sixty subgroups, 7-point with up to eighty, and 5-point with up to a hundred.
Beyond that they may be too small to read, but the list of subgroups gives every line of it in words.
A quotient's labels need wider boxes, so its three sizes are 6, 5 and 4 points. When the names would print
in less than 5-point type, the page is still written, and a line on standard error says so.

## What's proved

These hold of the program's calculations. Reading your arguments, passing them to those calculations, and
writing the results as text are only tested.

**The group**
- A permutation does just what its cycles say, and cycles that repeat a point are refused.
- Composing the permutations always ends, and they're refused only if they make more than sixty elements.
- Otherwise the elements are all the products of the permutations, each once, and there are at most sixty.
- The product that names an element multiplies out to it, and no shorter one does.
- Each entry of the table is the true product, and each row and column has each element exactly once.
- The parts of a split table hold every column once, in order. Given the columns' widths and the room for
  them, no part of two or more columns is too wide. Working out those widths, and that one column always fits,
  are only tested.

**The letters**
- Each generator gets the letter that was chosen for it, if there is one.
- The check for clashes refuses the letters exactly when one would stand for two different permutations, or e
  for anything but the identity. Letters that are accepted have no such clash.
- The page's three unknowns, usually x, y and h, get three different letters, and none gets the letter of a
  generator, whether you chose it or not.
- Giving a group its letters leaves its elements, their shortest products and its table as they were.

**The subgroups**
- Every subgroup is found, once, and nothing else is.
- A line is laid out between two subgroups exactly when one contains the other with none between. There's
  only one such line, and it runs from the top of the inner one's box to the bottom of the outer one's.

**Normal subgroups and quotients**
- The list has every normal subgroup once, and nothing else.
- The centre has just the elements that commute with all the others. The commutator subgroup is the smallest
  one that has every xyx⁻¹y⁻¹.
- A quotient is made exactly when N is normal. Otherwise the refusal's example is genuine: h is in N, and
  xhx⁻¹ isn't.
- Each element of G is in exactly one coset, no coset is empty, and x and y share one just when y is in xN.
- Whichever members of two cosets are multiplied, the result is in the coset that the table gives. Each row
  and column of that table has each coset exactly once.
- The element that's chosen to name a coset is one of its members.
- A subgroup of G/N is matched with the subgroup of G that its cosets make up. That the two then show the
  same number, as H₆/N and H₆ do, is only tested.
- What's said here of the subgroups and the exercises holds in G/N as well.

**The exercises**
- The program knows seven statements, such as "Every subgroup is normal". It asks for a counterexample to
  one exactly when it's false of this group, and the counterexample in the answer is genuine.
- The same goes for two more statements, which compare G/N with G. That those are skipped when N is {e} or G,
  and only then, is only tested.
- Inverses, powers and orders are right. The x that's found for an equation solves it, and nothing else does.
- The answer on what two elements generate lists the smallest subgroup that has both, with no repeats.
- A left or right coset has all its members, each once, and no others. A list of the left cosets of H has each
  one once, and their number is the group's order divided by that of H.
- The test behind the answer to "Is H normal?" is right. Where an answer shows that K is normal in H, and H
  in G, the left and right cosets that it calls equal are equal.
- A centralizer has just the elements that commute with x. A conjugacy class has every conjugate once, and
  its size is the group's order divided by the centralizer's.

It isn't proved that the program never crashes, or that it always finishes once it has found the group's
elements. It makes some checks of its own work as it runs, and if one of those failed, it would stop and write
no handout.

## What's only tested

- Reading the text of a permutation, turning a rearranged list into cycles, and the exit codes.
- Reading a letter and refusing any other name, such as a capital, and which letter each position gets.
- That the letters appear everywhere, and change nothing else in the text, the labels, the diagram or the exercises.
- Which subgroup the N in `--quotient N` means, and whether a quotient is trivial, cyclic, abelian or nonabelian.
- That a coset is named after its first member, and that the cosets and their subgroups keep G's order.
- That the generators' order decides among the shortest names, and that subgroups are numbered from the
  smallest up.
- The rest of the layout: each box's layer and color, that boxes don't overlap, that each label fits its
  box, that a line climbs clear of every other box, and the size that the styles give the diagram on paper,
  with the warning when that's too small.
- Putting all of that on the page: writing cycles and the names of elements and subgroups, printing each
  part of the table and the list of subgroups, drawing the lines and boxes where they were laid out, and
  including every exercise that was chosen. The same goes for the cosets, and for the lines of the list.
- The words of the exercises and answers: that each statement's words mean what was proved of it, that each
  sentence quotes the right values, and which round an element is listed in.
- Which calculations are set, which members the answers on cosets conjugate and multiply, and
  what `--seed` and `--no-answers` change.

test/proofread.py runs the built program on about 450 sets of permutations, written in several
notations, and checks the finished pages against arithmetic of its own. They include about two hundred
different groups, with every order from 1 to 60, and groups of every order from 61 to 70, which have to be
refused. For each group it also checks the list of normal subgroups, a quotient's page and list, and the
refusal of a subgroup that isn't normal, if there is one. test/letters.py runs about ninety sets with and
without chosen letters, and compares the pages, lists and refusals letter for letter, apart from where the
table is split. test/margins.py measures the tables of about 1,500 pages, from their styles and DejaVu Serif's
widths, and checks that every part fits and that one part fewer wouldn't. Nothing tests how a browser lays out or
prints the page.
