import ./samples { Sample }

test "the table of S3, whose elements are e, a, b, a², ab and ba" {
  expect Sample.s3.group().products == [
    [0, 1, 2, 3, 4, 5],
    [1, 3, 4, 0, 5, 2],
    [2, 5, 0, 4, 3, 1],
    [3, 0, 5, 1, 2, 4],
    [4, 2, 1, 5, 0, 3],
    [5, 4, 3, 2, 1, 0],
  ]
}

test "the identity changes nothing, and products are associative" {
  group = each(Sample.all).group()
  for x in group.elements() {
    expect group.times(identity, x) == x and group.times(x, identity) == x
    for y in group.elements() {
      expect group.elements().all(z => {
        group.times(group.times(x, y), z) == group.times(x, group.times(y, z))
      })
    }
  }
}
