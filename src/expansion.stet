// Composes the given permutations until nothing new appears. The search is breadth first, so each
// element is first reached by a shortest product.
import ./permutation { Permutation, compose, identity, is_product, is_same }

pub const max_order = 60  // This limit comes from the spec.

// A product of generators, as their positions, in the order that they're written.
pub type Word = List<Int>

pub data TooManyElements {}

pub type Expansion {
  pub readonly generators: List<Permutation>,
  pub readonly elements: List<Permutation>,
  pub readonly words: List<Word>,
  // `steps[x][letter]` is the position of the element x times that generator.
  steps: List<List<Int>>,
}
  claim 1 <= @elements.size <= 60
  claim are_named(@generators, @elements, @words)
  claim are_different(@elements)
  claim @steps.size == @elements.size
  claim every x, row in @steps {
    row.size == @generators.size and are_steps(@generators, @elements, @words, x, row)
  }

pub spec fn is_word(generators: [Permutation], word: [Int]) -> Bool {
  every letter in word { 0 <= letter < generators.size }
}

// Where a product of generators sends a point. Its last letter acts first.
pub spec fn word_image(generators: [Permutation], word: [Int], point: Int) -> Int {
  last = word.last() else return point
  generator = generators.get(last) else return point
  word_image(generators, word[..word.size - 1], generator.at(point))
}

// Whether the word multiplies out to the element.
pub spec fn spells(generators: [Permutation], word: [Int], element: Permutation) -> Bool {
  is_word(generators, word)
    and every point: Int { element.at(point) == word_image(generators, word, point) }
}

pub spec fn are_different(elements: [Permutation]) -> Bool {
  every x in 0..elements.size {
    every y in 0..elements.size { x == y or not is_same(elements[x], elements[y]) }
  }
}

// Each word spells its element, and the first is the empty product.
spec fn are_named(generators: [Permutation], elements: [Permutation], words: [Word]) -> Bool {
  words.size == elements.size
    and words.size >= 1
    and words[0].size == 0
    and every x in 0..words.size { spells(generators, words[x], elements[x]) }
}

// Each step from x leads to the right product, whose word is at most one letter longer.
spec fn are_steps(
  generators: [Permutation],
  elements: [Permutation],
  words: [Word],
  x: Int,
  row: [Int],
) -> Bool {
  0 <= x < elements.size == words.size and row.size <= generators.size and every letter, y in row {
    0 <= y < elements.size
      and is_product(elements[y], elements[x], generators[letter])
      and words[y].size <= words[x].size + 1
  }
}

// Whether more than sixty different permutations are products of the generators. The number is the
// spec's, and is written out so that a slip in `max_order` can't change it.
pub spec fn makes_over_sixty(generators: [Permutation]) -> Bool {
  any elements: List<Permutation>, words: List<Word> { are_over_sixty(generators, elements, words) }
}

spec fn are_over_sixty(generators: [Permutation], elements: [Permutation], words: [Word]) -> Bool {
  opaque
  elements.size > 60 and are_named(generators, elements, words) and are_different(elements)
}

// The identity comes first, and the rest follow in order of their words' lengths.
pub fn expand(generators: [Permutation]) -> Expansion {
  claim terminates
  claim if succeeds { identical(result.generators, generators) }
  claim if fails { makes_over_sixty(generators) }

  var elements: List<Permutation> = [identity()], words: List<Word> = [[]]
  var steps = List<List<Int>>()
  while steps.size < elements.size {
    decreases max_order - steps.size

    // This is why a product that's met again never has a shorter word than it did at first.
    invariant is_breadth_first(words, steps.size)

    row = multiply_by_each(generators, steps.size, edit elements, edit words)
    steps.push(row)
  }

  Expansion { generators, elements, words, steps }
}

// The words never get shorter, and none is more than a letter longer than that of `next`.
spec fn is_breadth_first(words: [Word], next: Int) -> Bool {
  every x in 0..words.size {
    every y in x..words.size {
      words[x].size <= words[y].size and (x < next or words[y].size <= words[x].size + 1)
    }
  }
}

// Multiplies x by each generator, adds the products that are new, and returns where they all are.
fn multiply_by_each(
  generators: [Permutation],
  x: Int,
  edit elements: List<Permutation>,
  edit words: List<Word>,
) -> List<Int> {
  proved require 0 <= x < elements.size <= max_order
  proved require are_named(generators, elements, words) and are_different(elements)
  proved require is_breadth_first(words, x)
  claim if fails { makes_over_sixty(generators) }
  claim if succeeds {
    (old elements).size <= elements.size <= max_order
      and are_named(generators, elements, words)
      and are_different(elements)
      and is_breadth_first(words, x)
      and result.size == generators.size
      and are_steps(generators, elements, words, x, result)
      and every y in 0..(old elements).size {
        identical(elements[y], (old elements)[y]) and words[y] == (old words)[y]
      }
  }

  var row = List<Int>()
  for letter, generator in generators {
    invariant are_named(generators, elements, words) and are_different(elements)
    invariant is_breadth_first(words, x)
    invariant row.size == letter and are_steps(generators, elements, words, x, row)

    product = compose(elements[x], generator)
    if find(elements, product) is some(known) {
      row.push(known)
    } else {
      word = words[x] + [letter]
      row.push(elements.size)
      elements.push(product)
      words.push(word)
      if elements.size > max_order {
        prove are_over_sixty(generators, elements, words)
        fail TooManyElements {}
      }
    }
  }

  row
}

fn find(elements: [Permutation], wanted: Permutation) -> Int? {
  claim if result is some(x) { 0 <= x < elements.size and is_same(elements[x], wanted) }
  claim if result is none {
    every element in elements { not is_same(element, wanted) }
  }

  prove every element in elements { (element == wanted) == is_same(element, wanted) }

  elements.find_where(element => element == wanted)
}

// Returns the position of the element `start` times the word.
pub fn Expansion.times_word(self, start: Int, word: [Int]) -> Int {
  proved require 0 <= start < @elements.size and is_word(@generators, word)
  claim never panics
  claim 0 <= result < @elements.size
  claim every point: Int {
    @elements[result].at(point) == @elements[start].at(word_image(@generators, word, point))
  }

  claim @words[result].size <= @words[start].size + word.size

  var x = start
  for done, letter in word {
    invariant every point: Int {
      @elements[x].at(point) == @elements[start].at(word_image(@generators, word[..done], point))
    }

    x = @steps[x][letter]
  }

  x
}

// Every product of the generators is an element, and that element's word is no longer than it.
pub proof fn nothing_is_missed(expansion: Expansion, word: Word) {
  require is_word(expansion.generators, word)
  claim spells(expansion.generators, word, expansion.elements[expansion.times_word(0, word)])
}

pub proof fn words_are_shortest(expansion: Expansion, x: Int, other: Word) {
  require 0 <= x < expansion.elements.size
  require spells(expansion.generators, other, expansion.elements[x])
  claim expansion.times_word(0, other) == x and expansion.words[x].size <= other.size

  nothing_is_missed(expansion, other)
}
