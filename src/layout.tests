import ./normal
import ./quotient { Quotient }
import ./samples { Sample }

// The lattice of a sample, or of its quotient by the trivial subgroup or by the centre.
fn each_lattice() -> Lattice {
  whole = each(Sample.all).lattice()
  if each(true, false) { whole } else { Quotient(whole, each(0, normal.center(whole))).lattice }
}

expect [1, 2, 12, 32, 59, 60].map(prime_factor_count) == [0, 1, 3, 5, 1, 4]

test "the boxes are inside the picture, and apart" {
  layout = arrange(each_lattice())
  box_width = layout.box_width
  for id, center in layout.centers {
    expect box_width / 2 < center.x < layout.width - box_width / 2
    expect box_height / 2 < center.y < layout.height - box_height / 2
    for other in layout.centers[..id] {
      expect (other.x - center.x).abs() > box_width or (other.y - center.y).abs() > box_height
    }
  }
}

test "each maximal subgroup has one line, which climbs from its box to the outer one's" {
  lattice = each_lattice()
  layout = arrange(lattice)
  for outer, maximal in lattice.maximal {
    expect layout.lines.filter(line => line.outer == outer).map(line => line.inner) == maximal
  }

  for line in layout.lines {
    (inner, outer) = (layout.centers[line.inner], layout.centers[line.outer])
    expect line.points.first() == Point { x: inner.x, y: inner.y - box_height / 2 }
    expect line.points.last() == Point { x: outer.x, y: outer.y + box_height / 2 }
    for i in 1..line.points.size { expect line.points[i].y < line.points[i - 1].y }
  }
}

test "no line runs behind a box" {
  layout = arrange(each_lattice())
  box_width = layout.box_width
  for line in layout.lines {
    for i in 1..line.points.size {
      (low, high) = (line.points[i - 1], line.points[i])
      expect layout.centers.all(center => {
        center.y - box_height / 2 >= low.y
          or center.y + box_height / 2 <= high.y
          or center.x + box_width / 2 < min(low.x, high.x)
          or center.x - box_width / 2 > max(low.x, high.x)
      })
    }
  }
}

test "no lines cross in the diagram of the square's symmetries" {
  lines = arrange(Sample.d4.lattice()).lines.map(line => line.points)
  for a in lines {
    expect not lines.any(b => a[0].y == b[0].y and a[0].x < b[0].x and a[1].x > b[1].x)
  }
}

// The sheet has room for 267 mm by 140 mm. A taller shape would be shrunk until its height fitted.
test "the diagram of the cube's symmetries can use the whole width of its sideways sheet" {
  layout = arrange(samples.lattice_of("(1 2 3 4); (1 2); (5 6)"))
  expect layout.centers.size == 98
  expect layout.height * 267 <= layout.width * 140
}

test "a quotient's boxes grow with its labels" {
  expect arrange(Sample.s4.lattice()).box_width == 32
  expect arrange(Quotient(Sample.d4.lattice(), 2).lattice).box_width == 38   // H₆/N
  expect arrange(Quotient(Sample.s4.lattice(), 16).lattice).box_width == 44  // H₂₈/N
}
