// Exercises in calculating with elements.
import random
import ./exercises { Exercise, pick }
import ./group { Element, Group, identity }
import ./laws
import ./names { identity_name, name, product_text, raised, setting, unknowns }
import ./notation { cycle_text }

pub fn choose(
  group: Group,
  edit rng: random.Rng,
  ask_product: fn(Element, Element) -> Exercise,
) -> List<Exercise> {
  var chosen = List<Exercise>()
  others = group.elements().filter(x => x != identity)

  // The names would give away a product such as a · b, which is called ab.
  pairs = group.pairs().filter(((x, y)) => {
    group.word(group.times(x, y)) != group.word(x) + group.word(y)
  })

  if pick(edit rng, pairs, ((x, y)) => not group.commute(x, y)) is some((x, y)) {
    chosen.push(ask_product(x, y))
  }

  if pick(edit rng, others, x => 3 <= group.powers(x).size <= 12) is some(x) {
    chosen.push(order_and_inverse(group, x))
  }

  if rng.sample(others, 3) is [left, right, target] {
    chosen.push(equation(group, left, right, target))
  }

  chosen
}

pub fn product(group: Group, x: Element, y: Element) -> Exercise {
  Exercise {
    question: "Work out {product_text(group, [x, y])} from the cycles, and check it against the table.",
    answer: product_steps(group, x, y),
  }
}

// The steps in multiplying two elements of G, by following each point.
pub fn product_steps(group: Group, x: Element, y: Element) -> List<Text> {
  (left, right, xy) = (group.permutation(x), group.permutation(y), group.times(x, y))
  points = Set.of(left.moved_points() + right.moved_points()).keys().sorted()
  journeys =
    points.map(point => "{point} ↦ {right.image(point)} ↦ {left.image(right.image(point))}")
  [
    "First do {name(group, y)} = {cycle_text(right)}, and then {name(group, x)} = {cycle_text(left)}.",
    "{journeys.join(", ")}.",
    "So {product_text(group, [x, y])} = {cycle_text(group.permutation(xy))} = {name(group, xy)}.",
  ]
}

fn order_and_inverse(group: Group, x: Element) -> Exercise {
  (order, letter) = (group.powers(x).size, unknowns(group).x)
  Exercise {
    question: "Find the order and the inverse of {letter} = {name(group, x)}{setting(group)}.",
    answer: [
      "Keep multiplying by {letter} until {identity_name(group)} appears: {powers_text(group, x, letter)}.",
      "So the order is {order}, and the inverse is {power_of(letter, order - 1)} = {name(group, group.inverse(x))}.",
    ],
  }
}

// Lists the powers of x up to the identity, with x written as `base`.
pub fn powers_text(group: Group, x: Element, base: Str) -> Text {
  var listed = List<Text>()
  for i, power in group.powers(x) {
    listed.push("{power_of(base, i + 1)} = {name(group, power)}")
  }

  listed.join(", ")
}

fn power_of(base: Str, exponent: Int) -> Text {
  if exponent == 1 { return base }
  if base.size == 1 { "{base}{raised(exponent)}" } else { "({base}){raised(exponent)}" }
}

// The steps in solving left · x · right = target.
data Working { undo_left: Element, undo_right: Element, halfway: Element, solution: Element }

fn solve(group: Group, left: Element, right: Element, target: Element) -> Working {
  require 0 <= left < group.order() and 0 <= right < group.order() and 0 <= target < group.order()
  claim group.has(result.undo_left) and group.times(result.undo_left, left) == identity
  claim group.has(result.undo_right) and group.times(right, result.undo_right) == identity
  claim result.halfway == group.times(result.undo_left, target)
  claim result.solution == group.times(result.halfway, result.undo_right)

  // The answer solves the equation, and nothing else does.
  claim every x in 0..group.order() {
    (group.times(group.times(left, x), right) == target) == (x == result.solution)
  } by {
    laws.associative(group, left, x, right)
    laws.undoes(group, right, result.undo_right, x)
  }

  (undo_left, undo_right) = (group.inverse(left), group.inverse(right))
  halfway = group.times(undo_left, target)
  Working { undo_left, undo_right, halfway, solution: group.times(halfway, undo_right) }
}

fn equation(group: Group, left: Element, right: Element, target: Element) -> Exercise {
  Working { undo_left, undo_right, halfway, solution } = solve(group, left, right, target)
  letter = unknowns(group).x
  Exercise {
    question: "Solve {name(group, left)} · {letter} · {name(group, right)} = {name(group, target)} for {letter}{setting(group)}.",
    answer: [
      "The table gives the inverses: {product_text(group, [undo_left, left])} = {identity_name(group)} and "
        + "{product_text(group, [right, undo_right])} = {identity_name(group)}.",
      "Multiply both sides by {name(group, undo_left)} on the left, and by {name(group, undo_right)} on the right.",
      "So {letter} = {product_text(group, [undo_left, target, undo_right])} = "
        + "{product_text(group, [halfway, undo_right])} = {name(group, solution)}.",
    ],
  }
}
