// Draws the subgroup diagram as SVG.
import markup
import ./lattice { Lattice, SubgroupId }
import ./layout { Layout, Line, Point, box_height }
import ./names { set_text }
import ./sheet { mm, point, sideways_width_mm }

// A pale color for each order of subgroup. No number up to sixty has more than twelve divisors.
const fills: List<Text> = [
  "#eeeeee", "#d6e6fa", "#fbe0c8", "#d5efd3", "#f9d9e3", "#e4dcf7",
  "#fbf1bd", "#cdeeee", "#ecdfd0", "#e3efbf", "#f3d6f5", "#d3dbe8",
]

// layout.stet makes the boxes wide enough for names of this size.
const name_pixels = 13
const least_readable_points = 5

// A wide diagram is shrunk to the width of the sideways sheet. Its height fits then too, and a
// diagram that's printed upright is hardly shrunk at all.
pub fn is_too_small_to_read(layout: Layout) -> Bool {
  printed_size = name_pixels * sideways_width_mm * mm / layout.width
  printed_size < least_readable_points * point
}

pub fn draw(lattice: Lattice, layout: Layout) -> Html {
  lines: List<Html> = layout.lines.map(draw_line)
  boxes: List<Html> =
    lattice.ids().map(id => draw_box(lattice, id, layout.centers[id], layout.box_width))
  (width, height) = (layout.width, layout.height)
  """
    <svg xmlns="http://www.w3.org/2000/svg" width="{width}" height="{height}" viewBox="0 0 {width} {height}">
    <g fill="none" stroke="#4a5568" stroke-width="0.9">
    {lines}</g>
    <g text-anchor="middle">
    {boxes}</g>
    </svg>
    """
}

fn draw_line(line: Line) -> Html {
  points = line.points.map(at => "{at.x},{at.y}").join(" ")
  "<polyline points=\"{points}\"/>\n"
}

fn draw_box(lattice: Lattice, id: SubgroupId, center: Point, box_width: Int) -> Html {
  order = lattice.order_of(id)
  smaller_divisors =
    List.filled_by(order - 1, i => i + 1).count(n => lattice.group.order() % n == 0)
  (left, top) = (center.x - box_width / 2, center.y - box_height / 2)
  """
    <g><title>{set_text(lattice.group, lattice.members(id))}</title>
    <rect x="{left}" y="{top}" width="{box_width}" height="{box_height}" rx="6" fill="{fills[smaller_divisors]}" stroke="#4a5568"/>
    <text x="{center.x}" y="{top + 16}" font-size="{name_pixels}">{lattice.label(id)}</text>
    <text x="{center.x}" y="{top + 29}" font-size="9" fill="#444">{order}</text></g>

    """
}
