import ./notation { cycle_text }
import ./samples { Sample, parse_all }

test "well-known groups have their well-known orders" {
  sample = each(Sample.all)
  expect expand(sample.generators()).elements.size == sample.order
}

test "of two products that are equally short, the one with the earlier generator is the name" {
  s3 = expand(Sample.s3.generators())
  expect s3.words == [[], [0], [1], [0, 0], [0, 1], [1, 0]]
  expect s3.elements.map(cycle_text) == ["()", "(1 2 3)", "(1 2)", "(1 3 2)", "(1 3)", "(2 3)"]
}

test "a generator that's repeated, or is the identity, adds nothing" {
  expect expand(parse_all("(); (1 2); (2 1)")).words == [[], [1]]
}

fn long_cycle(length: Int) -> Text { "({List.filled_by(length, i => "{i + 1}").join(" ")})" }

test "sixty elements are allowed, and sixty-one aren't" {
  expect expand(parse_all(long_cycle(60))).elements.size == 60
  expect expand(parse_all(long_cycle(61))) fails TooManyElements {}
}

test "a vast group is refused at once" {
  expect expand(parse_all("{long_cycle(50)}; (1 2)")) fails TooManyElements {}
}
