// The group laws, proved of the table. The proofs about worked answers start from these.
import ./expansion { Expansion }
import ./group { Element, Group, identity, is_table, is_true_table, multiplies_cosets, obeys_laws }
import ./permutation { is_product, is_same }

pub proof fn hold_of_permutations(expansion: Expansion, products: [List<Element>]) {
  require is_true_table(expansion.elements, products)
  claim is_table(products) and obeys_laws(products)

  spec elements = expansion.elements
  spec order = products.size
  prove is_table(products)
  prove every x in 0..order { products[identity][x] == x and products[x][identity] == x } by {
    prove is_same(elements[products[identity][x]], elements[x])
    prove is_same(elements[products[x][identity]], elements[x])
  }

  prove every x in 0..order, y in 0..order, z in 0..order {
    products[products[x][y]][z] == products[x][products[y][z]]
  } by {
    spec xy = products[x][y]
    spec yz = products[y][z]
    prove is_product(elements[xy], elements[x], elements[y])
    prove is_product(elements[yz], elements[y], elements[z])
    prove is_product(elements[products[xy][z]], elements[xy], elements[z])
    prove is_product(elements[products[x][yz]], elements[x], elements[yz])
    prove is_same(elements[products[xy][z]], elements[products[x][yz]])
  }

  prove every x in 0..order, y in 0..order, z in 0..order {
    y == z or (products[x][y] != products[x][z] and products[y][x] != products[z][x])
  } by {
    permutation.cancels(elements[products[x][y]], elements[y], elements[z], elements[x])
    permutation.cancels(elements[products[y][x]], elements[y], elements[z], elements[x])
  }
}

// Each law carries over from the members of the cosets.
pub proof fn hold_of_cosets(
  group: Group,
  firsts: [Element],
  coset_of: [Element],
  products: [List<Element>],
) {
  require multiplies_cosets(group, coset_of, products) and coset_of[identity] == identity
  require firsts.size == products.size
  require every coset, x in firsts { group.has(x) and coset_of[x] == coset }
  claim obeys_laws(products)

  spec order = products.size
  prove every x in 0..order { products[identity][x] == x and products[x][identity] == x }

  prove every x in 0..order, y in 0..order, z in 0..order {
    products[products[x][y]][z] == products[x][products[y][z]]
  } by {
    associative(group, firsts[x], firsts[y], firsts[z])
  }

  prove every x in 0..order, y in 0..order, z in 0..order {
    y == z or (products[x][y] != products[x][z] and products[y][x] != products[z][x])
  } by {
    // The coset of a member's inverse undoes x, on either side.
    spec undo = coset_of[group.inverse(firsts[x])]
    prove products[undo][x] == identity and products[x][undo] == identity
  }
}

pub proof fn associative(group: Group, x: Element, y: Element, z: Element) {
  require group.has(x) and group.has(y) and group.has(z)
  claim group.times(group.times(x, y), z) == group.times(x, group.times(y, z))
}

pub proof fn identity_changes_nothing(group: Group, x: Element) {
  require group.has(x)
  claim group.times(identity, x) == x and group.times(x, identity) == x
}

pub proof fn cancels(group: Group, x: Element, y: Element, z: Element) {
  require group.has(x) and group.has(y) and group.has(z)
  claim if group.times(x, y) == group.times(x, z) { y == z }
  claim if group.times(y, x) == group.times(z, x) { y == z }
}

pub proof fn inverse_works_on_both_sides(group: Group, x: Element, y: Element) {
  require group.has(x) and group.has(y) and group.times(x, y) == identity
  claim group.times(y, x) == identity
}

// If x and y are inverses, multiplying by one undoes multiplying by the other.
pub proof fn undoes(group: Group, x: Element, y: Element, z: Element) {
  require group.has(x) and group.has(y) and group.has(z) and group.times(x, y) == identity
  claim group.times(x, group.times(y, z)) == z and group.times(group.times(z, x), y) == z
}

pub proof fn inverse_is_a_power(group: Group, x: Element, order: Int) {
  require group.has(x) and group.is_order_of(x, order)
  claim group.inverse(x) == group.power(x, order - 1)
}

// Until the identity comes round again the powers all differ, so it can't take long.
pub proof fn powers_run_out(group: Group, x: Element, count: Int) {
  require group.has(x) and count >= 0
  require every n in 1..count + 1 { group.power(x, n) != identity }
  claim count < group.order()

  // If two powers were equal, canceling would give an earlier one that's the identity.
  prove every i in 0..count + 1, j in 0..i { group.power(x, i) != group.power(x, j) } by {
    // This cancels one x at a time.
    equal_powers(group, x, i, j)
  }

  pigeonhole_in_range(range_list(0, count + 1), n => group.power(x, n), 0, group.order())
}

proof fn equal_powers(group: Group, x: Element, i: Int, j: Int) {
  require group.has(x) and 0 <= j <= i
  claim if group.power(x, i) == group.power(x, j) { group.power(x, i - j) == identity }

  if j > 0 {
    cancels(group, x, group.power(x, i - 1), group.power(x, j - 1))
    equal_powers(group, x, i - 1, j - 1)
  }
}
