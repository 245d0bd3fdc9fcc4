// Well-known groups, for the other tests.
import ./group { Group }
import ./lattice { Lattice }
import ./letters { Letters }
import ./notation
import ./permutation { Permutation }

pub table Sample | written: Str                             | order: Int {
  trivial        | "()"                                     | 1
  c2             | "(1 2)"                                  | 2
  klein          | "(1 2); (3 4)"                           | 4
  c6             | "(1 2 3)(4 5)"                           | 6
  s3             | "(1 2 3); (1 2)"                         | 6
  d4             | "(1 2 3 4); (1 3)"                       | 8
  q8             | "(1 2 3 4)(5 6 7 8); (1 5 3 7)(2 8 4 6)" | 8
  c2_cubed       | "(1 2); (3 4); (5 6)"                    | 8
  a4             | "(1 2 3); (1 2)(3 4)"                    | 12
  f21            | "(1 2 3 4 5 6 7); (2 3 5)(4 7 6)"        | 21
  s4             | "(1 2); (2 3); (3 4)"                    | 24
  a5             | "(1 2 3 4 5); (1 2)(3 4)"                | 60
  c60            | "(1 2 3)(4 5 6 7)(8 9 10 11 12)"         | 60
}

// The permutations are separated by semicolons.
pub fn parse_all(written: Str) -> List<Permutation> {
  written.split(';').map(text => notation.parse(text))
}

pub fn Sample.generators(self) -> List<Permutation> { parse_all(@written) }

pub fn Sample.group(self) -> Group { group_of(@written) }

pub fn Sample.lattice(self) -> Lattice { lattice_of(@written) }

pub fn Sample.lettered(self, chosen: Str) -> Group {
  group.generate(@generators(), choose_letters(chosen, @generators()))
}

// For a group that isn't a sample.
pub fn lattice_of(written: Str) -> Lattice { Lattice(group_of(written)) }

fn group_of(written: Str) -> Group {
  generators = parse_all(written)
  group.generate(generators, choose_letters("_".repeat(generators.size), generators))
}

// `chosen` has a character for each generator, which is _ if it keeps its usual letter.
pub fn choose_letters(chosen: Str, generators: [Permutation]) -> Letters {
  Letters(
    chosen.char_list().map(char => if char == '_' { none } else { some("{char}") }),
    generators,
  )
}
