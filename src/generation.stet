// The subgroup that two elements generate, worked out in rounds as a student would.
import ./group { Element, Group, identity }
import ./laws
import ./subgroups { Subset, forms_subgroup, is_subgroup }

// The identity, and then each round's elements.
pub spec fn listed(rounds: [List<Element>]) -> [Element] {
  [identity] + rounds.flat_map(round => round)
}

// Whether every subgroup that has x and y has z too.
pub spec fn is_generated(group: Group, x: Element, y: Element, z: Element) -> Bool {
  group.has(x) and group.has(y) and group.has(z) and every subset: Subset {
    if is_subgroup(group, subset) and subset[x] and subset[y] { subset[z] }
  }
}

// Whether multiplying the list's elements on the right by z gives nothing new.
spec fn absorbs(group: Group, list: [Element], z: Element) -> Bool {
  group.has(z) and every w in list { group.has(w) and list.has(group.products[w][z]) }
}

// Starts from e, and lists what's new in each round of multiplying by x and y.
pub fn rounds(group: Group, x: Element, y: Element) -> List<List<Element>> {
  require 0 <= x < group.order() and 0 <= y < group.order()
  claim terminates

  // The rounds list the smallest subgroup that has x and y, with no repeats.
  claim forms_subgroup(group, listed(result)) and listed(result).has(x) and listed(result).has(y)
  claim every z in listed(result) { is_generated(group, x, y, z) }
  claim listed(result).all_distinct(z => z)

  var rounds = List<List<Element>>(), latest: List<Element> = [identity], seen = Set.of([identity])
  loop {
    invariant every z: Element { seen.has(z) == listed(rounds).has(z) }
    invariant listed(rounds).all_distinct(z => z)
    invariant every z in latest { seen.has(z) }
    invariant every z: Element {
      if seen.has(z) { is_generated(group, x, y, z) }
    }

    invariant every z: Element {
      if seen.has(z) and not latest.has(z) {
        seen.has(group.products[z][x]) and seen.has(group.products[z][y])
      }
    }

    invariant listed(rounds).size <= group.order()
    decreases group.order() - listed(rounds).size

    latest = next_round(group, x, y, latest, seen)
    if latest.is_empty() {
      proof is_complete(group, x, y, listed(rounds))
      return rounds
    }

    spec before = listed(rounds)
    seen.extend(latest)
    rounds.push(latest)
    prove listed(rounds) == before + latest
    proof distinct_join(before, latest)
    proof pigeonhole_in_range(listed(rounds), z => z, 0, group.order())
  }
}

fn next_round(
  group: Group,
  x: Element,
  y: Element,
  latest: [Element],
  seen: Set<Element>,
) -> List<Element> {
  proved require every z in latest { is_generated(group, x, y, z) }
  claim result.all_distinct(z => z)
  claim every z in result { not seen.has(z) and is_generated(group, x, y, z) }
  claim every z in latest {
    seen.has(group.products[z][x]) or result.has(group.products[z][x])
  }

  claim every z in latest {
    seen.has(group.products[z][y]) or result.has(group.products[z][y])
  }

  products = latest.flat_map(z => [group.times(z, x), group.times(z, y)])
  prove every z in products { is_generated(group, x, y, z) }
  prove every z in latest {
    products.has(group.products[z][x]) and products.has(group.products[z][y])
  }

  Set.of(products).difference(seen).keys()
}

proof fn distinct_join(a: [Element], b: [Element]) {
  require a.all_distinct(x => x) and b.all_distinct(x => x) and every x in b { not a.has(x) }
  claim (a + b).all_distinct(x => x)
}

// The elements that the list absorbs form a subgroup. It has x and y, so it has all of the list.
proof fn is_complete(group: Group, x: Element, y: Element, list: [Element]) {
  require list.has(identity) and absorbs(group, list, x) and absorbs(group, list, y)
  require every z in list { is_generated(group, x, y, z) }
  claim forms_subgroup(group, list) and list.has(x) and list.has(y)

  spec absorbed = group.elements().map(z => absorbs(group, list, z))

  // The absorbed elements are closed under products.
  prove every a in 0..group.order(), b in 0..group.order() {
    if absorbed[a] and absorbed[b] { absorbed[group.products[a][b]] }
  }

  // This is the heart of it: `is_generated` now puts each of the list in that subgroup.
  prove is_subgroup(group, absorbed)
  prove every z in list { absorbed[z] }
}
