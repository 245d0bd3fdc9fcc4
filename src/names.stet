// Writes an element's shortest product compactly, as a²b or (ab)³a, and a coset's as a²bN.
import ./group { Element, Group }
import ./letters { Unknowns }

pub fn generator_name(group: Group, position: Int) -> Text { group.letters.of_generators[position] }

pub fn unknowns(group: Group) -> Unknowns { group.letters.unknowns }

pub fn name(group: Group, x: Element) -> Text {
  word = group.word(x)
  product = word_text(word, group.letters.of_generators)
  if group.is_quotient() { "{product}N" } else if word.is_empty() { "e" } else { product }
}

pub fn group_name(group: Group) -> Text {
  if group.is_quotient() { "G/N" } else { "G" }
}

pub fn identity_name(group: Group) -> Text {
  if group.is_quotient() { "N" } else { "e" }
}

// Says where a question is set. It goes without saying on a page that has only G.
pub fn setting(group: Group) -> Text {
  if group.is_quotient() { " in G/N" } else { "" }
}

pub fn list_text(group: Group, elements: [Element]) -> Text {
  elements.map(x => name(group, x)).join(", ")
}

pub fn set_text(group: Group, elements: [Element]) -> Text { "\{{list_text(group, elements)}}" }

// The dots show where one name ends and the next begins, as in ab · a.
pub fn product_text(group: Group, factors: [Element]) -> Text {
  factors.map(x => name(group, x)).join(" · ")
}

// A product and its value, as in ab · a = b.
pub fn worked(group: Group, x: Element, y: Element) -> Text {
  "{product_text(group, [x, y])} = {name(group, group.times(x, y))}"
}

fn word_text(word: [Int], spellings: [Text]) -> Text {
  var text = "", at = 0
  while at < word.size {
    run = longest_run(word[at..])
    if run.period > 1 {
      text.add("({word_text(word[at..at + run.period], spellings)})")
    } else {
      text.add(spellings[word[at]])
    }

    if run.repeats > 1 { text.add(raised(run.repeats)) }
    at += run.period * run.repeats
  }

  text
}

// The first `period` letters of a word, `repeats` times over.
data Run { period: Int, repeats: Int }

// With fewer letters than this, brackets make a name longer: abab is shorter than (ab)².
const shortest_bracketed_run = 6

fn longest_run(word: [Int]) -> Run {
  var best = Run { period: 1, repeats: count_repeats(word, 1) }
  for period in 2..=word.size / 2 {
    repeats = count_repeats(word, period)
    size = period * repeats
    if repeats > 1 and size >= shortest_bracketed_run and size > best.period * best.repeats {
      best = Run { period, repeats }
    }
  }

  best
}

fn count_repeats(word: [Int], period: Int) -> Int {
  var end = period
  while end < word.size and word[end] == word[end - period] { end += 1 }
  end / period
}

pub fn raised(number: Int) -> Text { in_digits(number, "⁰¹²³⁴⁵⁶⁷⁸⁹") }

pub fn lowered(number: Int) -> Text { in_digits(number, "₀₁₂₃₄₅₆₇₈₉") }

fn in_digits(number: Int, digits: Str) -> Text {
  require number >= 0

  last = "{digits.char_list()[number % 10]}"
  if number < 10 { last } else { in_digits(number / 10, digits) + last }
}
