// Reads and writes permutations as a lecturer does: as cycles, such as (1 2 3)(4 5), or as a
// rearranged list, such as 2 3 1 5 4. A generator may have a letter in front, as in r=(1 2 3).
import unicode
import ./permutation { Permutation, identity }

pub type Mistake =
  | blank
  | unmatched_brackets
  | comma_between_cycles
  | not_a_point(Text)
  | repeated(Int)
  | missing(Int)
  | ambiguous(Text)
  | several_generators
  | not_a_letter
  | nothing_after_equals

pub fn Mistake.message(self) -> Text {
  match self {
    :blank => "it's blank. The identity is written ()"
    :unmatched_brackets => "each cycle needs its own pair of brackets, as in (1 2 3)(4 5)"
    :comma_between_cycles =>
      "there's a comma between cycles. Leave it out, or give each permutation its own quotes"
    :not_a_point(word) => "{word} isn't a point. Points are numbered 1, 2, 3 and so on"
    :repeated(point) => "{point} appears twice"
    :missing(point) => "{point} is missing from the list. For a cycle, write brackets: (1 2 3)"
    :ambiguous(word) => "({word}) could be one point or several. Space it out, or leave it out"
    :several_generators =>
      "it seems to have more than one generator, so give each permutation its own quotes"
    :not_a_letter => "there has to be one small letter before the =, from a to z or from α to ω"
    :nothing_after_equals => "there has to be a permutation after the =, as in r=(1 2 3)"
  }
}

pub data Generator { letter: Text?, permutation: Permutation }

pub fn parse_generator(text: Str) -> Generator {
  (before, some(after)) = text.cut('=')
    else return Generator { letter: none, permutation: parse(text) }
  if after.has('=') or before.has(')') or before.has(']') { fail Mistake.several_generators }
  letter = unicode.trim(before)
  if letter.char_list() is not ['a'..='z' | 'α'..='ω'] { fail Mistake.not_a_letter }
  if trim_separators(after).is_empty() { fail Mistake.nothing_after_equals }
  Generator { letter, permutation: parse(after) }
}

pub fn parse(text: Str) -> Permutation {
  trimmed = trim_separators(text)
  if trimmed.is_empty() { fail Mistake.blank }
  if trimmed.starts_with("(") { return parse_cycles(trimmed) }
  if trimmed.strip_prefix("[") is some(rest) and rest.strip_suffix("]") is some(inside) {
    return parse_list(inside)
  }

  parse_list(trimmed)
}

fn parse_cycles(text: Str) -> Permutation {
  var written = List<List<Text>>(), rest = text
  while not rest.is_empty() {
    opened = rest.strip_prefix("(") else fail Mistake.unmatched_brackets
    (inside, some(after)) = opened.cut(')') else fail Mistake.unmatched_brackets
    written.push(split_words(inside))
    rest = trim_separators(after)

    // In ⟨(1 2), (3 4)⟩ the comma parts two permutations, so it can't be taken for a space.
    if rest.starts_with("(") and after.cut('(').0.has(',') { fail Mistake.comma_between_cycles }
  }

  // In (123)(45), each digit is a point. Beside a cycle with spaces, (45) might be the point 45.
  is_compact = written.all(words => words.size <= 1)
  var cycles = List<List<Int>>()
  for words in written {
    points = parse_points(words, is_compact)
    if not is_compact and points is [point] and point > 9 { fail Mistake.ambiguous(words[0]) }
    cycles.push(points)
  }

  from_cycles(cycles)
}

fn parse_list(text: Str) -> Permutation {
  if text.has('(') or text.has(')') { fail Mistake.unmatched_brackets }
  words = split_words(text)
  images = parse_points(words, is_compact: words.size == 1)
  refuse_repeats(images)

  listed = Set.of(images)
  for point in 1..=images.size {
    if not listed.has(point) { fail Mistake.missing(point) }
  }

  from_cycles(trace_cycles(List.filled_by(images.size, i => i + 1), point => images[point - 1]))
}

fn trim_separators(text: Str) -> Str {
  unicode.trim_where(text, char => char.is_space() or char == ',')
}

fn split_words(text: Str) -> List<Text> {
  spaced = text.replace(",", " ")
  unicode.words(spaced).map(word => Text(word))
}

fn parse_points(words: [Text], is_compact: Bool) -> List<Int> {
  var points = List<Int>()
  for word in words {
    if is_compact and word.bytes.all(byte => byte.is_digit()) {
      for digit in word.chars { points.push(parse_point("{digit}")) }
    } else {
      points.push(parse_point(word))
    }
  }

  points
}

fn parse_point(word: Str) -> Int {
  if word.to_u64() is some(number) and Int.of(number) is some(point) and point >= 1 { return point }
  fail Mistake.not_a_point(word)
}

fn refuse_repeats(points: [Int]) {
  claim succeeds == points.all_distinct(point => point)

  var seen = Set<Int>()
  for done, point in points {
    invariant every earlier: Int { seen.has(earlier) == points[..done].has(earlier) }

    if seen.has(point) { fail Mistake.repeated(point) }
    seen.add(point)
  }
}

// Whether the permutation sends each of the cycle's points to the next, and the last to the first.
spec fn follows(permutation: Permutation, cycle: [Int]) -> Bool {
  every i, point in cycle {
    permutation.at(point) == cycle[if i + 1 < cycle.size { i + 1 } else { 0 }]
  }
}

fn from_cycles(cycles: [List<Int>]) -> Permutation {
  spec points = cycles.flat_map(cycle => cycle)
  claim succeeds == points.all_distinct(point => point)
  claim if succeeds {
    every cycle in cycles { follows(result, cycle) }
  }

  claim if succeeds {
    every point: Int { points.has(point) or result.at(point) == point }
  }

  refuse_repeats(cycles.flat_map(cycle => cycle))
  var built = identity()
  for done, cycle in cycles {
    // The cycles share no point, so adding one leaves the earlier ones as they were.
    invariant every earlier in cycles[..done] { follows(built, earlier) }
    invariant every point: Int {
      cycles[..done].flat_map(each => each).has(point) or built.at(point) == point
    }

    proof is_apart(cycles, done)
    add_cycle(edit built, cycle)
  }

  built
}

// If no point is repeated anywhere, a cycle has none twice, and shares none with those before it.
proof fn is_apart(cycles: [List<Int>], at: Int) {
  require 0 <= at < cycles.size and cycles.flat_map(cycle => cycle).all_distinct(point => point)

  spec earlier = cycles[..at].flat_map(cycle => cycle)
  claim every i in 0..at, point in cycles[i] { not cycles[at].has(point) }
  claim cycles[at].all_distinct(point => point)
    and every point in cycles[at] { not earlier.has(point) }

  prove every i in 0..at, point in cycles[i] { earlier.has(point) }
  prove cycles == cycles[..at + 1] + cycles[at + 1..]
}

fn add_cycle(edit built: Permutation, cycle: [Int]) {
  proved require cycle.all_distinct(point => point)
    and every point in cycle { built.at(point) == point }
  claim follows(built, cycle)
  claim every point: Int { cycle.has(point) or built.at(point) == (old built).at(point) }

  for i in 1..cycle.size {
    invariant cycle.size == 0 or follows(built, cycle[..i])
    invariant every j in i..cycle.size { built.at(cycle[j]) == cycle[j] }

    built.swap_images(cycle[i - 1], cycle[i])
  }
}

// Follows each point until it comes back to itself.
fn trace_cycles(points: [Int], image: fn(Int) -> Int) -> List<List<Int>> {
  var cycles = List<List<Int>>(), seen = Set<Int>()
  for start in points {
    var cycle = List<Int>(), point = start
    while not seen.has(point) {
      seen.add(point)
      cycle.push(point)
      point = image(point)
    }

    if not cycle.is_empty() { cycles.push(cycle) }
  }

  cycles
}

// Each cycle starts at its lowest point, and the cycles are in the order of those points.
pub fn cycles(of: Permutation) -> List<List<Int>> {
  trace_cycles(of.moved_points(), point => of.image(point))
}

pub fn cycle_text(of: Permutation) -> Text {
  if of == identity() { return "()" }
  cycles(of).map(cycle => "({cycle.map(point => "{point}").join(" ")})").join("")
}
