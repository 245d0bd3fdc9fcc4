import random

fn tidied(text: Str) -> Text { cycle_text(parse(text)) }

test "cycles may have spaces, commas or neither" {
  written = each("(1 2 3)(4 5)", "(1,2,3) (4, 5)", "(123)(45)", " (5 4)(3 1 2)(6) ")
  expect tidied(written) == "(1 2 3)(4 5)"
}

test "a no-break or thin space, as pasted from a document, is a space" {
  space = each("\u{a0}", "\u{202f}", "\u{2009}")
  written = each("(1 2 3)(4 5)", " (123) (45) ", "2 3 1 5 4", " [2, 3, 1, 5, 4] ")
  expect tidied(written.replace(" ", space)) == "(1 2 3)(4 5)"
  expect parse(space) fails Mistake.blank
}

test "a list says where 1, 2, 3 and so on go" {
  expect tidied(each("2 3 1 5 4", "[2,3,1,5,4]", "23154", "2 3 1 5 4 6")) == "(1 2 3)(4 5)"
}

expect parse("(1 2 3)").image(1) == 2 and parse("(1 2 3)").image(3) == 1
expect tidied(each("()", "(1)", "1 2 3", "[]")) == "()"
expect tidied(each("(12)", "(12,)", "( 12 )")) == "(1 2)"
expect tidied("(10 9223372036854775807)") == "(10 9223372036854775807)"

expect parse(" ") fails Mistake.blank
expect parse(each("(1 2", "1 2)", "(1 2) 3", "(1 2))")) fails Mistake.unmatched_brackets
expect parse("(1 two)") fails Mistake.not_a_point("two")
expect parse(each("(0 1)", "(10)", "1 0")) fails Mistake.not_a_point("0")
expect parse("(1 -2)") fails Mistake.not_a_point("-2")
expect parse("(1 9223372036854775808)") fails Mistake.not_a_point("9223372036854775808")
expect parse(each("(1 2)(2 3)", "(2 1 2)", "2 2 1")) fails Mistake.repeated(2)
expect parse("1 2 4") fails Mistake.missing(3)
expect parse("(3 4)(12)") fails Mistake.ambiguous("12")

test "a letter and = may stand before any form, with any spaces around them" {
  letter = each("a", "z", "α", "ς", "ω")
  space = each("", " ", "\u{a0}\t")
  written = each("(1 2 3)", "(123),", "2 3 1", "[2,3,1]")
  expect parse_generator("{space}{letter}{space}={space}{written}")
    == Generator { letter, permutation: parse("(1 2 3)") }
}

expect parse_generator("(12)") == Generator { letter: none, permutation: parse("(1 2)") }

test "nothing but one small Latin or Greek letter will do" {
  // The last four are the characters on either side of the two alphabets.
  name = each("| |rho|R|2|r s|r,|(r|Σ|é|σ\u{301}|ϕ|µ|`|\{|ΰ|ϊ".split('|').list())
  expect parse_generator("{name}=(1 2)") fails Mistake.not_a_letter
}

expect parse_generator(each("s=", "s = ", "s=,")) fails Mistake.nothing_after_equals

expect parse_generator(
  each("r==(1 2)", "r=s=(1 2)", "(1 2)=(1 2)")
) fails Mistake.several_generators

expect parse_generator("r=(1 1)") fails Mistake.repeated(1)

fn advice(text: Str) -> Text {
  _ = parse_generator(text) catch mistake { return mistake.message() }
  ""
}

test "however two generators are put in one argument, the advice is to part them" {
  first = each("r=(1 2)", "σ = 2 1 3", "r=[2,1]", "rho=(12)", "r=", "(1 2)(3 4)", "[2, 1]", "()")
  between = each(", ", ",", " ", "", "; ", " and ")
  second = each("s=(2 3)", "τ = 1 3 2", "s=[1,3,2]", "S=(23)", "s=", "s=(2 3), t=(3 4)")
  expect advice("{first}{between}{second}").contains("give each permutation its own quotes")
}

// What the lecturer is shown: the permutation, or why it's refused.
fn outcome(text: Str) -> Text {
  tidied(text) catch mistake { mistake.message() }
}

expect parse(each(",", " , ")) fails Mistake.blank
expect outcome(each("(1 2),", ",(1 2)", "[2,1],")) == "(1 2)"
expect parse(each("(1 2),(3 4)", "(1 2), (3 4)")) fails Mistake.comma_between_cycles

test "any rearranged list is read as written, and so are its cycles" (seed: u32, size: u8) {
  var images = List.filled_by(Int(size) % 30 + 1, i => i + 1), rng = random.new(seed)
  rng.shuffle(edit images)
  parsed = parse(images.map(image => "{image}").join(" "))
  for i, image in images { expect parsed.image(i + 1) == image }
  expect parse(cycle_text(parsed)) == parsed
}

table Piece | text: Str {
  open      | "("
  close     | ")"
  square    | "["
  unsquare  | "]"
  cycle     | "(3 4)"
  list      | "[2 1]"
  space     | " "
  comma     | ","
  one       | "1"
  two       | "2"
  zero      | "0"
  accent    | "é"
}

test "any text is read or refused, with no panic" (pieces: List<Piece>) {
  parsed = parse(pieces.map(piece => piece.text).join("")) catch _ { return }
  expect parse(cycle_text(parsed)) == parsed
}

// Short texts are likelier to be readable, so this tries each start of the one that's drawn.
test "a comma does what a space does, unless it's refused for parting two cycles" (
  pieces: List<Piece>,
) {
  var text = ""
  for piece in pieces.first_items(12) {
    text.add(piece.text)
    if outcome(text).contains("comma") {
      expect text.replace(" ", "").contains("),")
      expect text.replace(" ", "").replace(",", "").contains(")(")
    } else {
      expect outcome(text) == outcome(text.replace(",", " "))
    }
  }
}
