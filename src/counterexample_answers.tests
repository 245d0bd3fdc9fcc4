import ./samples { Sample }

// The elements of S3 are e, a, b, a², ab and ba. These answers were worked by hand.
expect explain(Sample.s3.lattice(), :not_commuting(3, 2))
  == ["Take x = a² and y = b.", "Then xy = a² · b = ba, but yx = b · a² = ab."]

expect explain(Sample.s3.lattice(), :open_union(1, 2, 2, 4)) == [
  "Take H = H₁ = \{e, b} and K = H₂ = \{e, ab}.",
  "Their union has b from H and ab from K.",
  "But b · ab = a² is in neither, so the union isn't closed.",
]

expect explain(Sample.s3.lattice(), :not_normal(1, Witness { x: 1, h: 2 })) == [
  "Take H = H₁ = \{e, b}.",
  "The coset a · H has a · b = ab, which isn't in H · a = \{a, ba}. So H is not normal in G.",
]

expect explain(Sample.a4.lattice(), :missing_order(6)) == [
  "Take 6, which divides 12.",
  "The list has every subgroup of G. Their orders are 1, 2, 3, 4, 12, and never 6.",
]
