// Permutations, as functions on all the integers that move only a few of them. That way, two
// permutations can be composed without agreeing on the length of a list.

pub type Permutation { moves: Map<Int, Int> }
  // A point that stays put isn't stored, so `==` means that two permutations do the same thing.
  claim every point, target in @moves { point != target }
  claim is_one_to_one(@moves)
  claim is_onto(@moves)

Permutation is Equal

spec fn follow(moves: Map<Int, Int>, point: Int) -> Int { moves.get(point) else point }

spec fn is_one_to_one(moves: Map<Int, Int>) -> Bool {
  every x: Int, y: Int { x == y or follow(moves, x) != follow(moves, y) }
}

spec fn is_onto(moves: Map<Int, Int>) -> Bool {
  every y: Int {
    any x: Int { follow(moves, x) == y }
  }
}

// Where the permutation sends a point.
pub spec fn Permutation.at(self, point: Int) -> Int { follow(@moves, point) }

pub spec fn is_same(p: Permutation, q: Permutation) -> Bool {
  every point: Int { p.at(point) == q.at(point) }
}

// Whether `product` does `right` first, and then `left`.
pub spec fn is_product(product: Permutation, left: Permutation, right: Permutation) -> Bool {
  every point: Int { product.at(point) == left.at(right.at(point)) }
}

pub fn identity() -> Permutation {
  claim every point: Int { result.at(point) == point }

  Permutation { moves: Map() }
}

pub fn Permutation.image(self, point: Int) -> Int {
  claim result == @at(point)

  @moves.get(point) else point
}

// In increasing order.
pub fn Permutation.moved_points(self) -> List<Int> { @moves.keys().sorted() }

// Trades the images of two points. Any permutation can be built from the identity this way.
pub fn Permutation.swap_images(edit self, x: Int, y: Int) {
  claim @at(x) == (old self).at(y) and @at(y) == (old self).at(x)
  claim every other: Int {
    other == x or other == y or @at(other) == (old self).at(other)
  }

  (from_x, from_y) = (@image(x), @image(y))
  send(edit @moves, x, from_y)
  send(edit @moves, y, from_x)
}

fn send(edit moves: Map<Int, Int>, point: Int, target: Int) {
  if point == target { moves.swap_remove(point) } else { moves[point] = target }
}

// Returns the permutation that does `right` first, and then `left`.
pub fn compose(left: Permutation, right: Permutation) -> Permutation {
  claim is_product(result, left, right)

  var moves = copy left.moves
  for point, target in right.moves {
    invariant every x: Int {
      follow(moves, x) == if _rest.has(x) { left.at(x) } else { left.at(right.at(x)) }
    }

    invariant every x, y in moves { x != y }

    send(edit moves, point, left.image(target))
  }

  Permutation { moves }
}

pub proof fn equal_means_same(p: Permutation, q: Permutation) { claim (p == q) == is_same(p, q) }

// If p and q have the same product with r, on either side, they're the same.
pub proof fn cancels(product: Permutation, p: Permutation, q: Permutation, r: Permutation) {
  claim if is_product(product, r, p) and is_product(product, r, q) { is_same(p, q) }
  claim if is_product(product, p, r) and is_product(product, q, r) { is_same(p, q) }
}
