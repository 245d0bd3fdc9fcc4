type Order = Int where 1 <= it <= 60

test "the parts have every column once, however long the names" (order: Order, name_size: u8) {
  parts = split(List.filled(order, "a".repeat(name_size)), :dense)
  expect parts.flat_map(part => part) == List.filled_by(order, x => x)
}

test "the parts are equal, and as few as fit" {
  widths: List<Int> = [10, 10, 10, 10, 30]
  expect split_to_fit(widths, 70) == [[0, 1, 2, 3, 4]]
  expect split_to_fit(widths, each(40, 69)) == [[0, 1, 2], [3, 4]]
  expect split_to_fit(widths, each(30, 39)) == [[0, 1], [2, 3], [4]]
  expect split_to_fit(widths, 29) == [[0], [1], [2], [3], [4]]
}
