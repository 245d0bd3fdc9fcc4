# Small Group Handouts

This command writes an algebra handout for a lecturer. You give it a few permutations, and it works out the
group that they generate, which may have up to sixty elements. It writes out that group's multiplication table
and subgroups, and sets exercises with worked answers.

## Making a handout

From the top of this project, build the program, and give it a rotation and a reflection of the square:

    stet build -o tmp/handouts
    tmp/handouts "(1 2 3 4)" "(1 3)" -o square.html

The second command prints nothing, and writes the file square.html. Open that in a web browser, by
double-clicking it or with the browser's Open File command, and print it from there.

The handout is one page of HTML in English, which needs no other file and is laid out for A4. This one is headed
"A group of order 8". It calls your two permutations a and b, and names each element by a shortest product of
them, such as a²b. Products are read from right to left. The multiplication table comes next, and then a layered
diagram and a list of the subgroups. A handout ends with up to thirteen exercises, whose worked answers start on
a new sheet.

### Writing permutations

Put each permutation in its own quotes. Write it as disjoint cycles, such as `"(1 2 3)(4 5)"` or `"(123)(45)"`,
or as the list of where 1, 2, 3 and so on go, such as `"2 3 1 5 4"`. Commas will do for spaces, except between
two cycles, where a comma is refused.

### Options

| Option | What it does |
|-|-|
| `-o FILE` | Saves the page or the list, replacing FILE. Without it, that goes to standard output. |
| `--seed N` | Chooses another set of exercises. The same seed always gives the same set. |
| `--no-answers` | Leaves out the answers, and changes nothing else. |
| `--normal` | Lists the normal subgroups as plain text, in place of the page. |
| `--quotient N` | Writes about the quotient G/N, in place of the group G. |

For example, this writes the students' copy of a handout on A₄, with the seventh set of exercises and no answers:

    tmp/handouts "2 3 1 4" "2 1 4 3" --seed 7 --no-answers -o students.html

### Choosing letters

The generators are called a, b, c and so on. To choose a letter, put it and `=` before the permutation. This
writes the square's handout with r and s, so that a²b becomes r²s:

    tmp/handouts "r=(1 2 3 4)" "s=(1 3)" -o lettered.html

The letter has to be one small one, from a to z or from α to ω, and may have spaces around it, as in
`"σ = 2 3 1"`. It's used on the page, in the list and in messages. The other generators keep the letters for
their positions. Nothing is reordered or renumbered, and a seed sets the same exercises.

A letter can't mean two things. So e is kept for the identity, and two different permutations can't share a
letter, as they would in `"b=(1 2 3)" "(1 2)"`. If a generator is called x, y or h, as a seventh one usually is,
the exercises call their unknowns something else, such as u, v and n.

### Normal subgroups and quotients

This prints a line for each of the square's six normal subgroups:

    tmp/handouts "(1 2 3 4)" "(1 3)" --normal

A line gives the subgroup's label and its order, and says whether its quotient is trivial, cyclic, abelian or
nonabelian. It marks the centre and the commutator subgroup, and ends with the members. The second line is:

    H₂ (order 2, quotient abelian, centre, commutator): e, a²

This writes a handout about the quotient by that subgroup:

    tmp/handouts "(1 2 3 4)" "(1 3)" --quotient H2 -o quotient.html

Name the subgroup N by its label on G's handout, which is `G`, `{e}` or one such as `H₂`. You can type the last two
as `e` and `H2`. You can also write `centre`, `center` or `commutator`.

A quotient's page opens with G's elements and the cosets of N, and goes on with the table, subgroups and
exercises of G/N. Unless N is {e} or G, up to four more exercises, on the quotient itself, come last. If you give
both `--normal` and `--quotient`, the list is that of G/N.

### When it refuses

The command says what's wrong on standard error, and exits with one of these codes.

| Code | Why |
|-|-|
| 1 | The permutations make more than sixty elements. |
| 2 | It can't read an argument or use a letter, or G has no subgroup of that name. |
| 3 | It can't write the page or the list. |
| 4 | N isn't normal. |

### Limits on paper

A wide table is split into parts that each fit the page's 180 mm, so the letters may change where it's split.
The fit is for the font DejaVu Serif. The page uses Cambria or Georgia if you have one, and those aren't measured.

A wide diagram scrolls on screen, and is shrunk to one sideways sheet in print, however small that makes it. Its
names are then in at least 8-point type with up to sixty subgroups, 7-point with up to eighty, and 5-point with
up to a hundred. A quotient's labels need wider boxes, so its three sizes are 6, 5 and 4 points. With more
subgroups the names may be too small to read, but the list of subgroups gives every line of the diagram in words.
When the names would print in less than 5-point type, the page is still written, and a line on standard error
says so.

## What's proved

`stet prove` checks that these hold of the program's calculations, for every input. The next section has the
rest of its work, which includes reading your arguments and writing the results as text.

**The group**
- A permutation does just what its cycles say, and cycles that repeat a point are refused.
- Composing the permutations always ends, and they're refused only if they make more than sixty elements.
- Otherwise the elements are all the products of the permutations, each once, and there are at most sixty.
- The product that names an element multiplies out to it, and no shorter one does.
- Each entry of the table is the true product, and each row and column has each element exactly once.
- The parts of a split table hold every column once, in order. Given the columns' widths and the room for
  them, no part of two or more columns is too wide.

**The letters**
- Each generator gets the letter that was chosen for it, if there is one.
- The check for clashes refuses the letters exactly when one would stand for two different permutations, or e
  for anything but the identity. Letters that are accepted have no such clash.
- The page's three unknowns, usually x, y and h, get three different letters, and none gets the letter of a
  generator, whether you chose it or not.
- The letters make no difference to the group's elements, their shortest products or its table.

**The subgroups**
- Every subgroup is found, once, and nothing else is.
- A line is laid out between two subgroups exactly when one contains the other with none between. There's
  only one such line, and it runs from the top of the inner one's box to the bottom of the outer one's.

**Normal subgroups and quotients**
- The list has every normal subgroup once, and nothing else.
- The centre has just the elements that commute with all the others. The commutator subgroup is the smallest
  one that has every xyx⁻¹y⁻¹.
- A quotient is made exactly when N is normal. Otherwise the refusal's example is genuine: h is in N, and
  xhx⁻¹ isn't.
- Each element of G is in exactly one coset, no coset is empty, and x and y share one just when y is in xN.
- Whichever members of two cosets are multiplied, the result is in the coset that the table gives. Each row
  and column of that table has each coset exactly once.
- The element that's chosen to name a coset is one of its members.
- A subgroup of G/N is matched with the subgroup of G that its cosets make up.
- What's said here of the subgroups and the exercises holds in G/N as well.

**The exercises**
- The program knows seven statements, such as "Every subgroup is normal". It asks for a counterexample to
  one exactly when it's false of this group, and the counterexample in the answer is genuine.
- When it sets exercises on a quotient itself, the same goes for two more statements, which compare G/N with G.
- Inverses, powers and orders are right. The x that's found for an equation solves it, and nothing else does.
- The answer on what two elements generate lists the smallest subgroup that has both, with no repeats.
- A left or right coset has all its members, each once, and no others. A list of the left cosets of H has each
  one once, and their number is the group's order divided by that of H.
- The test behind the answer to "Is H normal?" is right, and if H isn't, it finds an x for which xH and Hx differ.
  Where an answer shows that K is normal in H, and H in G, the left and right cosets that it calls equal are equal.
- A centralizer has just the elements that commute with x. A conjugacy class has every conjugate once, and
  its size is the group's order divided by the centralizer's.

## What's only tested

It isn't proved that the program never crashes, or that it always finishes once it has found the group's
elements. It makes some checks of its own work as it runs, and if one of those failed, it would stop and write
no handout. For the following, there are tests but no proofs.

**Your arguments**
- The text of a permutation is read as you wrote it, and a rearranged list is turned into the right cycles.
- A letter is read, any other name such as a capital is refused, and each position gets its usual letter.
- The N in `--quotient N` picks out the subgroup that you meant.
- What was read is passed to the calculations, and each refusal has the right message and exit code.

**Names and labels**
- The generators' order decides among the shortest names, and subgroups are numbered from the smallest up.
- Chosen letters appear everywhere, and change nothing else in the text, the labels, the diagram or the exercises.
- A coset is named after its first member, and the cosets and their subgroups keep G's order.
- A subgroup of G/N shows the same number as its match in G, as H₆/N and H₆ do.
- The list rightly calls each quotient trivial, cyclic, abelian or nonabelian.

**The page**
- The widths of the table's columns are worked out correctly, and a single column always fits.
- Each box of the diagram has the right layer and color, overlaps no other, and is wide enough for its label.
  Each line climbs clear of every other box.
- The styles give the diagram the sizes above, and the warning comes just when it's too small.
- What was worked out is what's printed. That covers the cycles, the names, the cosets, each part of the table,
  the diagram's lines and boxes, the list of subgroups, every chosen exercise and the lines of `--normal`.

**The exercises**
- Each statement's words mean what was proved of it, each sentence quotes the right values, and an answer on what
  two elements generate lists each one in the right round.
- The calculations that are set are those that have a point in this group, and the answers on cosets conjugate
  and multiply the right members.
- The exercises on the quotient itself are skipped when N is {e} or G, and only then.
- `--seed` changes only the exercises, and `--no-answers` removes only the answers.

`stet test --scripts` runs the tests in src/, and also these scripts, which try the built program. The
arithmetic and the font's widths that they use are in test/support/, and share nothing with the program.

- test/proofread.py checks the finished pages for about 450 sets of permutations, written in several notations.
  They include about two hundred different groups, with every order from 1 to 60, and groups of every order from
  61 to 70, which have to be refused. For each group it also checks the list of normal subgroups, a quotient's
  page and list, and the refusal of a subgroup that isn't normal, if there is one.
- test/letters.py runs about ninety sets with and without chosen letters, and compares the pages, lists and
  refusals letter for letter, apart from where the table is split.
- test/margins.py measures the tables of about 1,500 pages, from their styles and DejaVu Serif's widths. It checks
  that every part fits, and that one part fewer wouldn't.
- test/run.sh runs the examples above, some refusals and the largest inputs.

Nothing tests how a browser lays out or prints the page.
