fn blank_layout(width: Int) -> Layout {
  Layout { width, height: 500, box_width: 32, centers: [], lines: [] }
}

// These print at 5.002 and 4.9995 points.
expect not is_too_small_to_read(blank_layout(1967))
expect is_too_small_to_read(blank_layout(1968))
