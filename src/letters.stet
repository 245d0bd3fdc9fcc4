// The letters on a handout. The generators have the lecturer's own, or else the usual ones, and the
// unknowns keep out of their way.
import ./names { lowered }
import ./permutation { Permutation, identity }

// This skips e, which is the identity, and i, l and o, which look like digits. It stops before x
// and y, the usual unknowns.
const alphabet: Str = "abcdfghjkmnpqrstuvw"

pub type Letters { pub readonly of_generators: List<Text>, pub readonly unknowns: Unknowns }
  // No unknown has the letter of a generator, however it came by it, or of another unknown.
  claim every letter in @of_generators {
    letter != @unknowns.x and letter != @unknowns.y and letter != @unknowns.h
  }

  claim @unknowns.x != @unknowns.y and @unknowns.y != @unknowns.h and @unknowns.h != @unknowns.x

// What the text calls any two elements, and any member of a subgroup.
pub data Unknowns { x: Text, y: Text, h: Text }

pub fn Unknowns.xy(self) -> Text { "{@x}{@y}" }

pub fn Unknowns.yx(self) -> Text { "{@y}{@x}" }

pub fn Unknowns.conjugate(self) -> Text { "{@x}{@h}{@x}⁻¹" }

// Why a name would mean two different elements. The numbers are generators' positions.
pub type Clash = with_identity(Int) | between(Int, Int, letter: Text)

// `chosen` has an entry for each generator, which is none if it keeps its usual letter.
pub fn Letters.new(chosen: [Text?], generators: [Permutation]) -> Letters {
  require chosen.size == generators.size

  // No argument can choose a capital, so these are always free for the unknowns.
  require every letter in chosen {
    letter != some("X") and letter != some("Y") and letter != some("Z")
  }

  // Each generator has the letter that was chosen for it, or else the one for its position.
  claim if succeeds {
    result.of_generators.size == chosen.size and every position, letter in result.of_generators {
      letter == (chosen[position] else usual_letter(position, chosen.size))
    }
  }

  // The harm to rule out: a letter that means two things.
  claim if succeeds { are_unambiguous(result.of_generators, generators) }

  of_generators = List.filled_by(
    chosen.size,
    position => chosen[position] else usual_letter(position, chosen.size),
  )
  refuse_clashes(of_generators, generators)
  unknowns = free_unknowns(of_generators)
  Letters { of_generators, unknowns }
}

fn free_unknowns(taken: [Text]) -> Unknowns {
  (x, y) = free_pair(taken)
  Unknowns { x, y, h: free_member(taken) }
}

// The last resort, here and below, is a capital, which no generator can have.
fn free_pair(taken: [Text]) -> (Text, Text) {
  for (x, y) in [("x", "y"), ("u", "v"), ("p", "q")] {
    if not taken.has(x) and not taken.has(y) { return (x, y) }
  }

  ("X", "Y")
}

fn free_member(taken: [Text]) -> Text {
  ["h", "n", "k"].first_where(letter => not taken.has(letter)) else "Z"
}

// If the letters would run out, all are numbered.
fn usual_letter(position: Int, generator_count: Int) -> Text {
  if generator_count > alphabet.size { return "g{lowered(position + 1)}" }
  alphabet[position..position + 1]
}

// Whether e stands only for the identity, and no letter stands for two different permutations.
spec fn are_unambiguous(letters: [Text], generators: [Permutation]) -> Bool {
  letters.size <= generators.size
    and (every i, letter in letters { letter != "e" or generators[i] == identity() })
    and every i in 0..letters.size, j in 0..letters.size {
      letters[i] != letters[j] or generators[i] == generators[j]
    }
}

fn refuse_clashes(letters: [Text], generators: [Permutation]) {
  require letters.size == generators.size
  claim succeeds == are_unambiguous(letters, generators)

  var first_use = Map<Text, Int>()
  for position, letter in letters {
    invariant are_unambiguous(letters[..position], generators)
    invariant every used, first in first_use { 0 <= first < position and letters[first] == used }
    invariant every earlier in letters[..position] { first_use.has(earlier) }

    if letter == "e" and generators[position] != identity() { fail Clash.with_identity(position) }
    if first_use.get(letter) is some(first) {
      if generators[first] != generators[position] { fail Clash.between(first, position, letter) }
    } else {
      first_use[letter] = position
    }
  }
}
