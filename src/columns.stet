// Splits the multiplication table into parts that fit across the page. Lengths are in pixels.
import ./font { bold_width, regular_width, units_per_em }
import ./group { Element }
import ./sheet { TableStyle, border_pixels, least_cell_width, pixel, point, upright_width }

// `labels` has each element's name. Every part repeats the column that has the rows' names.
pub fn split(labels: [Text], style: TableStyle) -> List<List<Element>> {
  // Together the parts have every column once, in order.
  claim result.flat_map(part => part) == range_list(0, labels.size)
  claim every part in result { part.size > 0 }

  // Every column has every name, under one in bold. The rows' names are all in bold.
  widest = labels.map(label => regular_width(label)).max() else panic("a group isn't empty")
  widths = labels.map(label => column_width(max(bold_width(label), widest), style))
  names_width = widths.max() else panic("a group isn't empty")
  split_to_fit(widths, room: upright_width - border_pixels - names_width)
}

// `text_width` is in the font's units. The result includes the border on one side, and is rounded
// up, since a browser may do that.
fn column_width(text_width: Int, style: TableStyle) -> Int {
  // This counts tenths of the font's units, since the style's sizes are in tenths of an em.
  cell = max(10 * text_width, least_cell_width * units_per_em) + style.padding * units_per_em
  em = style.points * point
  (cell * em).ceil_div(10 * units_per_em * pixel) + border_pixels
}

// Makes as few equal parts as will fit. The last may be smaller.
fn split_to_fit(widths: [Int], room: Int) -> List<List<Element>> {
  // No part is too wide, unless it can't be split any further.
  claim every part in result { part.size == 1 or part.sum(y => widths[y]) <= room }

  for part_count in 1..widths.size {
    parts = split_range(widths.size, widths.size.ceil_div(part_count))
    if parts.all(part => part.sum(y => widths[y]) <= room) { return parts }
  }

  split_range(widths.size, 1)
}

fn split_range(count: Size, part_size: Int) -> List<List<Element>> {
  require part_size >= 1
  claim result.flat_map(part => part) == range_list(0, count)
  claim every part in result { part.size > 0 }

  all = List.filled_by(count, x => x)
  var parts = List<List<Element>>()
  for chunk in all.chunks(part_size) {
    invariant parts.flat_map(part => part) + _rest.remaining().flat_map(part => part) == all

    parts.push(copy chunk)
  }

  parts
}
