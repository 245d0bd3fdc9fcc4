// A group's multiplication table. From here on, an element is its position in the table.
import ./expansion { Expansion, Word, are_different, expand, makes_over_sixty }
import ./laws
import ./letters { Letters }
import ./permutation { Permutation, is_product }

pub type Element = Int

pub const identity: Element = 0

// The group G, whose elements are the expansion's permutations in order, or a quotient G/N.
pub type Group {
  pub readonly expansion: Expansion,
  // A quotient's elements are cosets. This has the first member of each, as an element of G.
  pub readonly first_members: List<Element>?,
  pub readonly products: List<List<Element>>,
  // What the generators are called. Nothing is worked out from these.
  pub readonly letters: Letters,
}
  claim is_table(@products) and obeys_laws(@products)

  // In G, each entry of the table is the true product of its row and its column.
  claim if @first_members is none { is_true_table(@expansion.elements, @products) }

pub spec fn is_table(products: [List<Int>]) -> Bool {
  products.size >= 1 and every row in products {
    row.size == products.size and every z in row { 0 <= z < products.size }
  }
}

// The identity changes nothing, products are associative, and a factor cancels on either side.
pub spec fn obeys_laws(products: [List<Int>]) -> Bool {
  opaque
  order = products.size
  is_table(products)
    and (every x in 0..order { products[identity][x] == x and products[x][identity] == x })
    and (every x in 0..order, y in 0..order, z in 0..order {
      products[products[x][y]][z] == products[x][products[y][z]]
    })
    and (every x in 0..order, y in 0..order, z in 0..order {
      y == z or (products[x][y] != products[x][z] and products[y][x] != products[z][x])
    })
}

pub spec fn is_true_table(elements: [Permutation], products: [List<Int>]) -> Bool {
  opaque
  products.size == elements.size
    and every x, row in products { row.size == products.size and are_products(elements, x, row) }
}

spec fn are_products(elements: [Permutation], x: Int, row: [Int]) -> Bool {
  0 <= x < elements.size and row.size <= elements.size and every y, z in row {
    0 <= z < elements.size and is_product(elements[z], elements[x], elements[y])
  }
}

pub fn generate(generators: [Permutation], take letters: Letters) -> Group {
  proved require letters.of_generators.size == generators.size
  claim terminates
  claim if succeeds {
    identical(result.expansion.generators, generators) and not result.is_quotient()
  }

  // The letters are kept as given. The elements, their words and the table don't depend on them.
  claim if succeeds {
    identical(result.letters, old letters)
      and identical(result.expansion, expand(generators))
      and every x, row in result.products { row == table_row(result.expansion, x) }
  }

  claim if fails { makes_over_sixty(generators) }

  expanded = expand(generators)
  var products = List<List<Element>>()
  for x in 0..expanded.elements.size {
    invariant products.size == x
    invariant every earlier, row in products {
      row.size == expanded.elements.size and are_products(expanded.elements, earlier, row)
    }

    products.push(table_row(expanded, x))
  }

  proof laws.hold_of_permutations(expanded, products)
  Group { expansion: expanded, first_members: none, products, letters }
}

// Whether `coset_of` sorts the elements into sets with these first members, the identity's first,
// and putting those members in place of a product's factors never moves it to another set.
pub spec fn is_congruence(group: Group, firsts: [Element], coset_of: [Element]) -> Bool {
  coset_of.size == group.products.size
    and coset_of[identity] == identity
    and (every coset in coset_of { 0 <= coset < firsts.size })
    and (every coset, x in firsts { group.has(x) and coset_of[x] == coset })
    and every x in 0..coset_of.size, y in 0..coset_of.size {
      coset_of[group.products[x][y]]
        == coset_of[group.products[firsts[coset_of[x]]][firsts[coset_of[y]]]]
    }
}

// Whether, whichever members are multiplied, the result is in the coset that `products` gives.
pub spec fn multiplies_cosets(group: Group, coset_of: [Element], products: [List<Int>]) -> Bool {
  is_table(products)
    and coset_of.size == group.products.size
    and (every coset in coset_of { 0 <= coset < products.size })
    and every x in 0..coset_of.size, y in 0..coset_of.size {
      coset_of[group.products[x][y]] == products[coset_of[x]][coset_of[y]]
    }
}

// Multiplies cosets by their first members. `coset_of` says which coset each element is in.
pub fn Group.quotient(self, firsts: [Element], coset_of: [Element]) -> Group {
  proved require not @is_quotient() and is_congruence(self, firsts, coset_of)
  claim result.first_members is some(kept) and kept == firsts
  claim result.products.size == firsts.size and multiplies_cosets(self, coset_of, result.products)

  products = firsts.map(x => firsts.map(y => coset_of[@times(x, y)]))
  proof laws.hold_of_cosets(self, firsts, coset_of, products)
  Group { expansion: @expansion, first_members: copy firsts, products, letters: @letters }
}

pub fn Group.is_quotient(self) -> Bool { @first_members is not none }

fn table_row(expanded: Expansion, x: Element) -> List<Element> {
  proved require 0 <= x < expanded.elements.size
  claim result.size == expanded.elements.size and are_products(expanded.elements, x, result)

  var row = List<Element>()
  for y, word in expanded.words {
    invariant row.size == y and are_products(expanded.elements, x, row)

    row.push(expanded.times_word(x, word))
  }

  row
}

pub fn Group.order(self) -> Int { @products.size }

pub spec fn Group.has(self, x: Int) -> Bool { 0 <= x < @products.size }

pub fn Group.elements(self) -> List<Element> {
  claim result == range_list(0, @products.size)
  claim every x: Element { result.has(x) == @has(x) }

  List.filled_by(@order(), x => x)
}

pub fn Group.pairs(self) -> List<(Element, Element)> {
  claim every pair in result { @has(pair.0) and @has(pair.1) }
  claim every x in 0..@order(), y in 0..@order() { result.has((x, y)) }

  @elements().flat_map(x => @elements().map(y => (x, y)))
}

pub fn Group.times(self, x: Element, y: Element) -> Element { @products[x][y] }

pub fn Group.commute(self, x: Element, y: Element) -> Bool { @times(x, y) == @times(y, x) }

pub fn Group.inverse(self, x: Element) -> Element {
  require 0 <= x < @order()
  claim never panics
  claim @has(result) and @times(x, result) == identity and @times(result, x) == identity

  proof each_row_has_each_element_once(self, x)
  inverse = @products[x].find(identity) else panic("every row has the identity")

  // It was found as a right inverse, and this is why it's a left one too.
  proof laws.inverse_works_on_both_sides(self, x, inverse)
  inverse
}

// The product of this many copies of x.
pub spec fn Group.power(self, x: Element, exponent: Int) -> Element {
  claim @has(result)

  if exponent <= 0 or not @has(x) { identity } else { @products[@power(x, exponent - 1)][x] }
}

// Whether `order` is the least positive exponent that gives the identity.
pub spec fn Group.is_order_of(self, x: Element, order: Int) -> Bool {
  order >= 1 and @power(x, order) == identity and every n in 1..order { @power(x, n) != identity }
}

// Returns x, x², x³ and so on, up to the first that's the identity.
pub fn Group.powers(self, x: Element) -> List<Element> {
  require 0 <= x < @order()
  claim never panics
  claim terminates
  claim every i, power in result { power == @power(x, i + 1) }
  claim @is_order_of(x, result.size)

  var powers: List<Element> = [x], power = x
  while power != identity {
    invariant 1 <= powers.size <= @order() and power == @power(x, powers.size)
    decreases @order() - powers.size

    proof laws.powers_run_out(self, x, powers.size)
    power = @times(power, x)
    powers.push(power)
  }

  powers
}

// The element of G that stands for x. That's x itself, or in a quotient, its first member.
fn Group.representative(self, x: Element) -> Element {
  if @first_members is some(firsts) { firsts[x] } else { x }
}

pub fn Group.permutation(self, x: Element) -> read Permutation {
  @expansion.elements[@representative(x)]
}

// The element of G that's the generator at this position.
pub fn Group.generator(self, position: Int) -> Element {
  require not @is_quotient() and 0 <= position < @expansion.generators.size

  @expansion.times_word(identity, [position])
}

pub fn Group.word(self, x: Element) -> read Word { @expansion.words[@representative(x)] }

// The harm to rule out: a row or a column that repeats an element, or lacks one.
pub proof fn each_row_has_each_element_once(group: Group, x: Element) {
  require 0 <= x < group.order()
  claim is_rearrangement(group.products[x], group.order())

  spec row = group.products[x]
  fills_the_range(row)
}

pub proof fn each_column_has_each_element_once(group: Group, y: Element) {
  require 0 <= y < group.order()
  claim is_rearrangement(group.products.map(row => row[y]), group.order())

  spec column = group.products.map(row => row[y])
  fills_the_range(column)
}

pub spec fn is_rearrangement(line: [Int], order: Int) -> Bool {
  line.size == order and every x in 0..order { line.count_of(x) == 1 }
}

proof fn fills_the_range(line: [Int]) {
  require every x in line { 0 <= x < line.size }
  require every i in 0..line.size {
    every j in 0..line.size { i == j or line[i] != line[j] }
  }

  claim is_rearrangement(line, line.size)

  pigeonhole_in_range(line, x => x, 0, line.size)
}
