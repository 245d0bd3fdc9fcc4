// The printed sheet: its styles, and each of their sizes that the program has to know. sheet.tests
// checks that the two agree.

const annotated_style: Str = embed "style.html"

// The note that opens style.html is for whoever edits it, and isn't part of the page.
pub const style: Text = annotated_style.cut_text("-->\n").1 else panic("the note is missing")

// Lengths in different units are compared in a small one that divides them all.
const inch = 914_400
pub const mm = inch * 10 / 254
pub const point = inch / 72
pub const pixel = inch / 96

// The room inside A4's margins. A sideways sheet's height is what's left for the diagram, under its
// heading.
const margin_mm = 15
const upright_width_mm = 210 - 2 * margin_mm
pub const sideways_width_mm = 297 - 2 * margin_mm
const sideways_height_mm = 140

// The same in pixels. The sideways sheet's width is rounded up and its height down, so that a
// diagram of this shape fits in height once it's shrunk to fit in width.
pub const upright_width = upright_width_mm * mm / pixel
pub const sideways_width = (sideways_width_mm * mm).ceil_div(pixel)
pub const sideways_height = sideways_height_mm * mm / pixel

// A diagram of more pixels across than this is printed sideways, on a sheet of its own.
const widest_upright_diagram = 800

pub fn is_sideways(diagram_width: Int) -> Bool { diagram_width > widest_upright_diagram }

// The multiplication table's two sizes of type. A cell's padding, on both sides together, and its
// least width are in tenths of an em.
pub table TableStyle | class: Str       | points: Int | padding: Int {
  roomy              | "products"       | 11          | 8
  dense              | "products dense" | 8           | 6
}

pub const least_cell_width = 16
pub const border_pixels = 1

const most_roomy_rows = 12

pub fn TableStyle.for_rows(count: Int) -> TableStyle {
  if count > most_roomy_rows { :dense } else { :roomy }
}
