// Places the subgroups in layers, and routes the lines between them. Lengths are in pixels, and y
// grows downward.
//
// A line only slants in the gap between two layers. If it has to cross a layer, it gets a slot of
// its own there, so that it never runs behind a box and seems to join that subgroup too.
import random
import ./lattice { Lattice, SubgroupId, is_maximal }
import ./sheet { is_sideways, sideways_height, sideways_width }

pub const box_height = 34
const box_gap = 4
const line_slot_width = 8
const margin = 4

// Small diagrams are spread out up to this width, with at most `widest_spacing` between slots.
const widest_spread = 660
const widest_spacing = 70

pub data Point { x: Int, y: Int }

// The points run upward, from the top of the inner subgroup's box to the bottom of the outer one's.
pub data Line { inner: SubgroupId, outer: SubgroupId, points: List<Point> }

pub data Layout { width: Int, height: Int, box_width: Int, centers: List<Point>, lines: List<Line> }

// A place in a layer, for a box or for a line that passes through. It's joined to other slots in
// the layers on either side. A subgroup's slot has the same position in the list as the subgroup.
data Slot { layer: Int, width: Int, below: List<Int> = [], above: List<Int> = [] }

// The slots that a line visits, from the bottom up.
type Route = List<Int>

// The subgroups that a route joins. Every route has both, so -1 never appears.
spec fn ends(route: [Int]) -> (Int, Int) { (route.first() else -1, route.last() else -1) }

// Whether the points start on top of the lower box, and end under the upper one.
spec fn runs_between(points: [Point], centers: [Point], lower: Int, upper: Int) -> Bool {
  0 <= lower < centers.size
    and 0 <= upper < centers.size
    and points.first() is some(start)
    and points.last() is some(end)
    and (start.x, start.y) == (centers[lower].x, centers[lower].y - box_height / 2)
    and (end.x, end.y) == (centers[upper].x, centers[upper].y + box_height / 2)
}

pub fn arrange(lattice: Lattice) -> Layout {
  claim result.centers.size == lattice.subgroups.size
  claim every line in result.lines {
    runs_between(line.points, result.centers, line.inner, line.outer)
  }

  // Two subgroups have a line, and only one, just when one contains the other with none between.
  claim result.lines.all_distinct(line => (line.inner, line.outer))
  claim every inner, lower in lattice.subgroups, outer, upper in lattice.subgroups {
    result.lines.any(line => line.inner == inner and line.outer == outer)
      == is_maximal(lattice.group, lower, upper)
  }

  box_width = box_width_for(lattice)
  var slots = lattice.ids().map(id => {
    Slot { layer: prime_factor_count(lattice.order_of(id)), width: box_width + box_gap }
  })

  routes = add_routes(edit slots, lattice)
  layer_count = prime_factor_count(lattice.group.order()) + 1
  layers = untangled(slots, layer_count)
  width = layers.map(layer => natural_width(slots, layer)).max() else panic("there are no layers")
  gaps = fitted_gaps(layer_count, width)

  var centers = List.filled(slots.size, Point { x: 0, y: 0 }), y = margin + box_height / 2
  for level, layer in reverse layers {
    for i, x in spread(slots, layer, width) { centers[layer[i]] = Point { x: margin + x, y } }
    if level > 0 { y += box_height + gaps[level - 1] }
  }

  straighten(slots, layers, lattice.subgroups.size, box_width, edit centers)
  lines = routes.map(route => trace_line(route, centers))
  prove every i, line in lines { (line.inner, line.outer) == ends(routes[i]) }
  prove every inner: Int, outer: Int {
    lines.any(line => line.inner == inner and line.outer == outer)
      == routes.any(route => ends(route) == (inner, outer))
  }

  Layout {
    width: width + 2 * margin,
    height: y + box_height / 2 + margin,
    box_width,
    centers: centers[..lattice.subgroups.size],
    lines,
  }
}

// In the diagram's 13-pixel type, H/N, G/N and {N} are each about as wide as G's longest label,
// H₃₇₂. That's 28 pixels at most, and a box leaves 2 more on each side. A digit is just over 5.
const usual_box_width = 32
const digit_width = 6

// A quotient's boxes grow with the digits in its labels, and no more, since a wider diagram prints
// smaller.
fn box_width_for(lattice: Lattice) -> Int {
  if not lattice.group.is_quotient() { return usual_box_width }
  digit_counts = lattice.ids().map(id => lattice.label(id).char_count() - "H/N".size)
  usual_box_width + digit_width * (digit_counts.max() else panic("a group has a subgroup"))
}

// By Lagrange's theorem, a subgroup's order has more prime factors than that of any inside it.
fn prime_factor_count(order: Int) -> Int {
  var rest = order, count = 0
  for factor in 2..=order {
    while rest % factor == 0 {
      rest /= factor
      count += 1
    }
  }

  count
}

// Whether the routes run between just those pairs that are recorded before `maximal[outer][count]`.
spec fn are_routed(routes: [Route], maximal: [List<Int>], outer: Int, count: Int) -> Bool {
  routes.all_distinct(route => ends(route))
    and (every route in routes {
      route.size >= 2 and is_recorded(maximal, outer, count, ends(route))
    })
    and (every above, inside in maximal, i, inner in inside {
      if above < outer or (above == outer and i < count) {
        any route in routes { ends(route) == (inner, above) }
      }
    })
}

spec fn is_recorded(maximal: [List<Int>], outer: Int, count: Int, pair: (Int, Int)) -> Bool {
  0 <= pair.1 < maximal.size and any i, inner in maximal[pair.1] {
    inner == pair.0 and (pair.1 < outer or (pair.1 == outer and i < count))
  }
}

fn add_routes(edit slots: List<Slot>, lattice: Lattice) -> List<Route> {
  claim result.all_distinct(route => ends(route))
  claim every route in result {
    route.size >= 2
      and 0 <= ends(route).0 < lattice.subgroups.size
      and 0 <= ends(route).1 < lattice.subgroups.size
  }

  claim every inner, lower in lattice.subgroups, outer, upper in lattice.subgroups {
    result.any(route => ends(route) == (inner, outer)) == is_maximal(lattice.group, lower, upper)
  }

  var routes = List<Route>()
  for outer, maximal in lattice.maximal {
    invariant are_routed(routes, lattice.maximal, outer, 0)

    for i, inner in maximal {
      invariant are_routed(routes, lattice.maximal, outer, i)

      routes.push(add_route(edit slots, inner, outer))
    }
  }

  routes
}

fn add_route(edit slots: List<Slot>, inner: SubgroupId, outer: SubgroupId) -> Route {
  claim result.size >= 2 and ends(result) == (inner, outer)

  var route: Route = [inner]
  for layer in slots[inner].layer + 1..slots[outer].layer {
    route.push(slots.size)
    slots.push(Slot { layer, width: line_slot_width })
  }

  route.push(outer)
  for i in 1..route.size {
    slots[route[i]].below.push(route[i - 1])
    slots[route[i - 1]].above.push(route[i])
  }

  route
}

const attempt_count = 24
const sweep_count = 4

// Orders each layer so that few lines cross. Sweeps can get stuck, so this tries them from several
// shuffled starts. The seed is fixed, so a group always gets the same diagram.
fn untangled(slots: [Slot], layer_count: Int) -> List<List<Int>> {
  var layers = List.filled(layer_count, List<Int>())
  for at, slot in slots { layers[slot.layer].push(at) }

  var best = copy layers, fewest = count_crossings(slots, layers), rng = random.new(0)
  for _ in 0..attempt_count {
    for _ in 0..sweep_count { sweep(slots, edit layers) }
    crossings = count_crossings(slots, layers)
    if crossings < fewest {
      best = layers
      fewest = crossings
    }

    for edit layer in layers { rng.shuffle(edit layer) }
  }

  best
}

// Moves each slot toward those that it's joined to, going up the layers and then down again.
fn sweep(slots: [Slot], edit layers: List<List<Int>>) {
  for level in 1..layers.size {
    neighbors = copy layers[level - 1]
    layers[level].sort_by(at => mean_position(slots[at].below, neighbors))
  }

  for level in reverse 0..layers.size - 1 {
    neighbors = copy layers[level + 1]
    layers[level].sort_by(at => mean_position(slots[at].above, neighbors))
  }
}

fn count_crossings(slots: [Slot], layers: [List<Int>]) -> Int {
  var crossings = 0
  for level in 1..layers.size {
    // Where the lines from the slots that are further left end, in the layer below.
    var earlier_ends = List<Int>()
    for at in layers[level] {
      ends = slots[at].below.map(lower => position(lower, layers[level - 1]))
      for end in ends { crossings += earlier_ends.count(earlier => earlier > end) }
      earlier_ends.extend(ends)
    }
  }

  crossings
}

fn position(at: Int, layer: [Int]) -> Int { layer.find(at) else panic("a line skips a layer") }

fn mean_position(joined: [Int], layer: [Int]) -> F64 {
  F64(joined.sum(at => position(at, layer))) / F64(joined.size)
}

fn packed_width(slots: [Slot], layer: [Int]) -> Int { layer.sum(at => slots[at].width) }

fn natural_width(slots: [Slot], layer: [Int]) -> Int {
  packed = packed_width(slots, layer)
  max(packed, min(packed + layer.size * widest_spacing, widest_spread))
}

// Returns the middle of each slot, with the spare width shared evenly among them.
fn spread(slots: [Slot], layer: [Int], width: Int) -> List<Int> {
  spare = width - packed_width(slots, layer)
  var middles = List<Int>(), used = 0
  for i, at in layer {
    middles.push(used + slots[at].width / 2 + spare * (2 * i + 1) / (2 * layer.size))
    used += slots[at].width
  }

  middles
}

// Taller gaps keep a wide diagram's lines from lying flat. The lines from the top and the bottom
// fan out without crossing, so they need less room.
fn gap_below(level: Int, layer_count: Int, width: Int) -> Int {
  is_fan = level == 1 or level == layer_count - 1
  max(44, if is_fan { width / 12 } else { width / 6 })
}

// The gaps between the layers, from the bottom up. A sideways diagram's are narrowed until it has
// the shape of its sheet, since extra height would only make its names print smaller.
fn fitted_gaps(layer_count: Int, width: Int) -> List<Int> {
  gaps = List.filled_by(layer_count - 1, i => gap_below(i + 1, layer_count, width))
  full_width = width + 2 * margin
  if not is_sideways(full_width) { return gaps }

  tallest = max(full_width, sideways_width) * sideways_height / sideways_width
  room = tallest - 2 * margin - layer_count * box_height
  gaps.map(gap => min(gap, gap * room / gaps.sum()))
}

const slide_count = 20

// Slides each passing line toward the slot below it, so that it rises straight. It stays clear of
// the slots beside it, since a line that hugs a box is hard to follow.
fn straighten(
  slots: [Slot],
  layers: [List<Int>],
  box_count: Int,
  clearance: Int,
  edit centers: List<Point>,
) {
  for _ in 0..slide_count {
    for layer in layers {
      for i, at in layer {
        if at < box_count { continue }
        now = centers[at].x
        var x = centers[slots[at].below[0]].x
        if layer.get(i - 1) is some(left) { x = max(x, min(now, centers[left].x + clearance)) }
        if layer.get(i + 1) is some(right) { x = min(x, max(now, centers[right].x - clearance)) }
        centers[at].x = x
      }
    }
  }
}

fn trace_line(route: Route, centers: [Point]) -> Line {
  require route.size >= 2
  claim (result.inner, result.outer) == ends(route)
  claim runs_between(result.points, centers, result.inner, result.outer)

  var points = List<Point>()
  for i in 1..route.size {
    invariant i == 1 or runs_between(points, centers, route[0], route[i - 1])

    (lower, upper) = (centers[route[i - 1]], centers[route[i]])
    points.push(Point { x: lower.x, y: lower.y - box_height / 2 })
    points.push(Point { x: upper.x, y: upper.y + box_height / 2 })
  }

  Line { inner: route[0], outer: route[route.size - 1], points }
}
