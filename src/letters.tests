import ./samples

expect usual_letter(4, 5) == "f"
expect usual_letter(18, 19) == "w"
expect usual_letter(0, 20) == "g₁" and usual_letter(19, 20) == "g₂₀"

fn assigned(chosen: Str, permutations: Str) -> Text {
  samples.choose_letters(chosen, samples.parse_all(permutations)).of_generators.join(" ")
}

test "a generator with no chosen letter keeps the one for its position" {
  expect assigned("_t_", "(123); (12); (45)") == "a t c"
  expect assigned("ba", "(123); (12)") == "b a"
  expect assigned("σ" + "_".repeat(19), "(123)" + "; (12)".repeat(19)).starts_with("σ g₂ g₃ ")
}

test "a letter can't stand for two different permutations" {
  expect assigned("rsr", "(123); (12); (45)") fails Clash.between(0, 2, "r")
  expect assigned("b_", "(123); (12)") fails Clash.between(0, 1, "b")
  expect assigned("_a", "(123); (12)") fails Clash.between(0, 1, "a")
  expect assigned("b_", "(123); ()") fails Clash.between(0, 1, "b")
  expect assigned("re", "(123); (12)") fails Clash.with_identity(1)
}

test "a letter may be given again to the permutation that it already stands for" {
  expect assigned("rre", "(123); (231); ()") == "r r e"
}

test "the usual letters are never refused" {
  count = each(1..=25)
  generators = List.filled_by(count, i => samples.parse_all("(1 {i + 2})")[0])
  expect samples.choose_letters("_".repeat(count), generators).of_generators
    == List.filled_by(count, position => usual_letter(position, count))
}

fn unknowns_beside(chosen: Str) -> Text {
  generators = samples.parse_all("(12)" + "; (12)".repeat(chosen.char_count() - 1))
  Unknowns { x, y, h } = samples.choose_letters(chosen, generators).unknowns
  "{x} {y} {h}"
}

test "the unknowns give way to the generators' letters, and only to those" {
  expect unknowns_beside(each("rs", "χυ", "uvn", "______", "______t")) == "x y h"
  expect unknowns_beside(each("x_", "_y", "xy")) == "u v h"
  expect unknowns_beside("gh") == "x y n"
  expect unknowns_beside("xvhn") == "p q k"
  expect unknowns_beside("yuqhnk") == "X Y Z"
}

// By their positions, the seventh generator is h, the ninth k and the eleventh n. Twenty are
// numbered.
expect unknowns_beside("_".repeat(each(7..=10))) == "x y n"
expect unknowns_beside("n______") == "x y k"
expect unknowns_beside("_".repeat(each(11..=19))) == "x y Z"
expect unknowns_beside("_".repeat(20)) == "x y h"

// The first seventeen positions have h, k, n, p, q and u.
expect unknowns_beside("_".repeat(17) + "xh") == "X Y Z"
