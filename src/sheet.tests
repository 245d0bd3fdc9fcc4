expect (upright_width, sideways_width, sideways_height) == (680, 1010, 529)
expect TableStyle.for_rows(12) == :roomy and TableStyle.for_rows(13) == :dense
expect style.starts_with("<style>\n")

// What's between the braces of the first rule with this selector.
fn rule(selector: Str) -> Text {
  rest = style.cut_text("  {selector} \{").1 else panic("style.html has no such rule")
  rest.cut('}').0
}

fn ems(tenths: Int) -> Text { "{tenths / 10}.{tenths % 10}em" }

test "the sheet is the one in style.html" {
  expect rule("@page") == " size: A4; margin: {margin_mm}mm; "
  expect rule("@page sideways") == " size: A4 landscape; "
  expect rule("body").contains("max-width: {upright_width_mm}mm;")
  expect rule(".wide svg").contains("max-height: {sideways_height_mm}mm;")
}

test "the table's sizes are those in style.html" {
  (roomy, dense) = (TableStyle.roomy, TableStyle.dense)
  cell = rule(".products th, .products td")
  expect rule("body").contains("font: {roomy.points}pt/")
  expect cell.contains("border: {border_pixels}px ")
  expect cell.contains(" {ems(roomy.padding / 2)}; min-width: {ems(least_cell_width)};")
  expect rule(".dense").contains("font-size: {dense.points}pt;")
  expect rule(".dense th, .dense td").ends_with(" {ems(dense.padding / 2)}; ")
}
