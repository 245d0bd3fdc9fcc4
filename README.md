# Small Group Handouts

Give it a few permutations, and it writes a handout about the group that they generate, of up to sixty
elements. The handout is one HTML page, laid out to print on A4. It has the elements, each named by a
shortest product; the multiplication table; a layered diagram and a list of the subgroups; and up to
thirteen exercises, with worked answers that start on a new sheet.

## Running it

Build it with `stet build -o tmp/handouts`. Then:

    tmp/handouts "(1 2 3 4)" "(1 3)" -o square.html
    tmp/handouts "2 3 1 4" "2 1 4 3" --seed 7 --no-answers -o students.html

Write each permutation in quotes, as disjoint cycles, or as the list of where 1, 2, 3 and so on go.
Commas will do for spaces, and `"(123)(45)"` works too. Products are read from right to left.

| Option | What it does |
|-|-|
| `-o FILE` | Saves the page, replacing FILE. Without it, the page goes to standard output. |
| `--seed N` | Chooses another set of exercises. The same seed always gives the same set. |
| `--no-answers` | Leaves out the answers, and changes nothing else. |

It exits with 1 if there are more than sixty elements, 2 if it can't read an argument, and 3 if it can't
write the page.

A wide diagram scrolls on screen, and is shrunk to one sideways sheet in print. With more than about a
hundred subgroups that's too small to read, but the list of subgroups gives every line of it in words.

## What's proved

These hold of what the program works out, whenever it gets as far as a handout.

- Each entry of the table is the true product, and each row and column has each element exactly once.
- The elements are all the products of the permutations, each once, and there are at most sixty.
- The product that names an element multiplies out to it, and no shorter one does.
- Every subgroup is found, once, and nothing else is.
- One subgroup is recorded as directly inside another exactly when no subgroup lies between them.
- Each counterexample behind an exercise is a genuine one in this group.

## What's only tested

- Reading the permutations, and that only groups of more than sixty elements are refused.
- Putting all of that on the page: writing the names, printing the table, and drawing one line for each
  pair that's recorded, clear of every other box.
- The wording of the exercises and their statements, the worked answers, and that no counterexample is
  overlooked.

test/proofread.py reads the finished pages for about two hundred sets of permutations, and checks them
against arithmetic of its own. Nothing tests how a browser lays out or prints the page.
