// Finds every subgroup of a group.
import ./group { Element, Group, identity }
import ./laws

// For each element of the group, whether it's a member.
pub type Subset = List<Bool>

pub spec fn is_subgroup(group: Group, subset: [Bool]) -> Bool {
  subset.size == group.products.size and subset[identity] and every x in 0..subset.size {
    every y in 0..subset.size {
      if subset[x] and subset[y] { subset[group.products[x][y]] }
    }
  }
}

pub spec fn is_subset(inner: [Bool], outer: [Bool]) -> Bool {
  inner.size == outer.size and every x in 0..inner.size {
    if inner[x] { outer[x] }
  }
}

// Whether every subgroup that contains `seed` contains `subset` too.
pub spec fn is_forced(group: Group, seed: [Bool], subset: [Bool]) -> Bool {
  every other: Subset {
    if is_subgroup(group, other) and is_subset(seed, other) { is_subset(subset, other) }
  }
}

pub spec fn is_increasing(list: [Int]) -> Bool {
  every i in 0..list.size, j in 0..i { list[j] < list[i] }
}

// Whether the list has just the subset's members, in increasing order.
pub spec fn are_members(subset: [Bool], list: [Element]) -> Bool {
  is_increasing(list)
    and (every x in list { 0 <= x < subset.size and subset[x] })
    and (every x in 0..subset.size {
      if subset[x] { list.has(x) }
    })
}

// Whether the list has the members of a subgroup, in any order.
pub spec fn forms_subgroup(group: Group, list: [Element]) -> Bool {
  list.has(identity)
    and (every x in list { group.has(x) })
    and (every x in list, y in list { list.has(group.products[x][y]) })
}

pub spec fn lists_subgroup(group: Group, list: [Element]) -> Bool {
  is_increasing(list) and forms_subgroup(group, list)
}

pub fn members(subset: [Bool]) -> List<Element> {
  claim are_members(subset, result)
  claim result.size == order(subset)

  List.filled_by(subset.size, x => x).filter(x => subset[x])
}

pub fn order(subset: [Bool]) -> Int { subset.count(is_member => is_member) }

// A finite subset that's closed under products is closed under inverses too.
pub proof fn has_inverses(group: Group, list: [Element], x: Element) {
  require lists_subgroup(group, list) and list.has(x)
  claim list.has(group.inverse(x))

  spec order = group.powers(x).size

  // The inverse is a power of x, and a closed subset has all of those.
  laws.inverse_is_a_power(group, x, order)
  has_powers(group, list, x, order - 1)
}

proof fn has_powers(group: Group, list: [Element], x: Element, exponent: Int) {
  require lists_subgroup(group, list) and list.has(x)
  claim list.has(group.power(x, exponent))

  if exponent > 0 { has_powers(group, list, x, exponent - 1) }
}

// Returns the smallest subgroup that contains the seed.
pub fn closure(group: Group, seed: [Bool]) -> Subset {
  require seed.size == group.order()
  claim is_subgroup(group, result) and is_subset(seed, result)
  claim is_forced(group, seed, result)

  var subset = copy seed
  subset[identity] = true
  loop {
    // Only products of members are added, and any subgroup with the seed has to have those too.
    invariant is_subset(seed, subset) and subset[identity] and is_forced(group, seed, subset)

    (x, y) = escaping_pair(group, subset) else return subset
    subset[group.times(x, y)] = true
  }
}

// Returns two members whose product isn't a member, or none if the subset is closed.
pub fn escaping_pair(group: Group, subset: [Bool]) -> (Element, Element)? {
  require subset.size == group.order()
  claim if result is some((x, y)) {
    0 <= x < subset.size
      and 0 <= y < subset.size
      and subset[x]
      and subset[y]
      and not subset[group.products[x][y]]
  }

  claim if result is none and subset[identity] { is_subgroup(group, subset) }

  for x in 0..subset.size {
    if not subset[x] { continue }
    for y in 0..subset.size {
      if subset[y] and not subset[group.times(x, y)] { return (x, y) }
    }
  }

  none
}

// Whether the list has each of the group's subgroups once, and nothing else.
pub spec fn are_all_subgroups(group: Group, list: [Subset]) -> Bool {
  list.all_distinct(subset => subset)
    and (every subset in list { is_subgroup(group, subset) })
    and (every subset: Subset {
      if is_subgroup(group, subset) { list.has(subset) }
    })
}

// The smallest come first.
pub fn find_all(group: Group) -> List<Subset> {
  claim are_all_subgroups(group, result)

  // Each round adds the subgroups that one more element helps to generate.
  var found: List<Subset> = [closure(group, List.filled(group.order(), false))]
  for x in 0..group.order() {
    invariant found.all_distinct(subset => subset)
    invariant every subset in found { is_subgroup(group, subset) }
    invariant every wanted: Subset {
      if is_subgroup(group, wanted) {
        any subset in found { agrees_below(x, subset, wanted) }
      }
    }

    found = with_extensions(group, found, x)
  }

  found.sorted_by(subset => (order(subset), members(subset)))
}

// Whether `subset` is inside `wanted`, and has all of its members that come before `end`.
spec fn agrees_below(end: Int, subset: [Bool], wanted: [Bool]) -> Bool {
  is_subset(subset, wanted) and every x in 0..wanted.size {
    if x < end and wanted[x] { subset[x] }
  }
}

// Returns the subgroups, along with the one that each of them generates with x.
fn with_extensions(group: Group, known: [Subset], x: Element) -> List<Subset> {
  proved require 0 <= x < group.order() and known.all_distinct(subset => subset)
  proved require every subset in known { is_subgroup(group, subset) }
  claim result.all_distinct(subset => subset)
  claim every subset in result { is_subgroup(group, subset) }
  claim every wanted: Subset {
    if is_subgroup(group, wanted) and known.any(subset => agrees_below(x, subset, wanted)) {
      any subset in result { agrees_below(x + 1, subset, wanted) }
    }
  }

  var found = copy known
  for done, subgroup in known {
    invariant every wanted: Subset {
      every i in 0..done {
        if is_subgroup(group, wanted) and wanted[x] and agrees_below(x, known[i], wanted) {
          any subset in found { agrees_below(x + 1, subset, wanted) }
        }
      }
    }

    var seed = copy subgroup
    seed[x] = true
    found.push_unique(closure(group, seed))
  }

  found
}
