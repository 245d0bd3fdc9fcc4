// The letters that the generators go by: the lecturer's own, or else the usual ones.
import ./names { lowered }
import ./permutation { Permutation, identity }

// The identity is e, the exercises' unknowns are x, y and z, and i, l and o look like digits.
const alphabet: Str = "abcdfghjkmnpqrstuvw"

pub type Letters { pub readonly of_generators: List<Text> }

// Why a name would mean two different elements. The numbers are generators' positions.
pub type Clash = with_identity(Int) | between(Int, Int)

pub fn Letters.usual(count: Size) -> Letters {
  Letters { of_generators: List.filled_by(count, position => usual_letter(position, count)) }
}

// `chosen` has an entry for each generator, which is none if it keeps its usual letter.
pub fn Letters.new(chosen: [Text?], generators: [Permutation]) -> Letters {
  require chosen.size == generators.size

  of_generators = List.filled_by(
    chosen.size,
    position => chosen[position] else usual_letter(position, chosen.size),
  )
  refuse_clashes(of_generators, generators)
  Letters { of_generators }
}

// If the letters would run out, all are numbered.
fn usual_letter(position: Int, generator_count: Int) -> Text {
  if generator_count > alphabet.size { return "g{lowered(position + 1)}" }
  alphabet[position..position + 1]
}

fn refuse_clashes(letters: [Text], generators: [Permutation]) {
  require letters.size == generators.size

  var first_use = Map<Text, Int>()
  for position, letter in letters {
    if letter == "e" and generators[position] != identity() { fail Clash.with_identity(position) }
    if first_use.get(letter) is some(first) {
      if generators[first] != generators[position] { fail Clash.between(first, position) }
    } else {
      first_use[letter] = position
    }
  }
}
