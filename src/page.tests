import ./normal
import ./samples { Sample }

const usual_edition = Edition { seed: 1, has_answers: true }

fn page_of(lattice: Lattice) -> Text { handout(lattice, usual_edition).text }

fn quotient_page_of(whole: Lattice, normal: Int) -> Text {
  quotient_handout(Quotient(whole, normal), usual_edition).text
}

test "the page for S3 has its generators, elements and table" {
  text = page_of(Sample.s3.lattice())
  expect text.contains("<h1>A group of order 6</h1>")
  expect text.contains("a = (1 2 3), b = (1 2)")
  expect text.contains("<li><b>ab</b> = (1 3)</li>")
  expect text.contains(
    "<tr><th>b</th><td>b</td><td>ba</td><td class=\"identity\">e</td><td>ab</td><td>a²</td><td>a</td></tr>"
  )
  expect not text.contains("split")
}

test "each subgroup is listed with its members and its maximal subgroups" {
  text = page_of(Sample.s3.lattice())
  expect text.contains("G has 6 subgroups.")
  expect text.contains("<tr><th>H₄</th><td>3</td><td>\{e, a, a²}</td><td>\{e}</td></tr>")
  expect text.contains("<td>H₁, H₂, H₃, H₄</td>")
}

test "the diagram has a box for each subgroup, and a line for each maximal one" {
  text = page_of(Sample.s3.lattice())
  expect text.count("<rect ") == 6 and text.count("<polyline ") == 8
  expect not text.contains("diagram wide") and page_of(Sample.a5.lattice()).contains("diagram wide")
}

test "the trivial group has no exercises, and says so" {
  text = page_of(Sample.trivial.lattice())
  expect text.contains("G is too small to ask about.") and not text.contains("Worked answers")
}

test "a wide table is split into parts" {
  text = page_of(Sample.c60.lattice())
  expect text.contains("The columns are split into 3 parts.")
  expect text.count("<table class=\"products dense\">") == 3
}

test "a quotient's page opens with G, N and the cosets" {
  (opening, _) = quotient_page_of(Sample.d4.lattice(), 2).cut_text("<table")
  expect opening.contains("<h1>A quotient G/N of order 4</h1>")
  expect opening.contains("a = (1 2 3 4), b = (1 3)")
  expect opening.contains("<li><b>a²b</b> = (2 4)</li>")
  expect opening.contains("N is the normal subgroup <span id=\"normal\">H₂</span>.")
  expect opening.contains("""
    <li><b>N</b> = \{e, a²}</li>
    <li><b>aN</b> = \{a, a³}</li>
    <li><b>bN</b> = \{b, a²b}</li>
    <li><b>abN</b> = \{ab, ba}</li>
    </ul>
    """)
}

test "the table, the diagram and the subgroups are those of G/N" {
  text = quotient_page_of(Sample.d4.lattice(), 2)
  expect text.contains(
    "<tr><th>bN</th><td>bN</td><td>abN</td><td class=\"identity\">N</td><td>aN</td></tr>"
  )
  expect text.count("<rect ") == 5 and text.count("<polyline ") == 6
  expect text.contains("G/N has 5 subgroups.")
  expect text.contains("<tr><th>H₇/N</th><td>2</td><td>\{N, bN}</td><td>\{N}</td></tr>")
  expect text.contains("<td>H₆/N, H₇/N, H₈/N</td>")
}

test "the cosets are named in the chosen letters" {
  text = quotient_page_of(Lattice(Sample.d4.lettered("rs")), 2)
  expect text.contains("r = (1 2 3 4), s = (1 3)")
    and text.contains("<li><b>rsN</b> = \{rs, sr}</li>")
  expect text.contains("The inverse of s is s, and s · e · s = e, s · r² · s = r².")
}

test "G/G has no exercises, and says so" {
  text = quotient_page_of(Sample.s3.lattice(), 5)
  expect text.contains("G/N is too small to ask about.") and not text.contains("Worked answers")
}

// In one part, this table would be 188 mm wide in DejaVu Serif, and the page has room for 180.
test "a quotient's table leaves room for the N in each name" {
  written = "(); (21 61 99 63)(14 60 58 7)(44 30); (14 60 61)(58 7 63)(44 30); (14 61 60)(58 63 7)"
  text = quotient_page_of(samples.lattice_of(written), 9)
  expect text.contains("The columns are split into 2 parts.")
}

fn pages_of_s4(chosen: Str) -> Text {
  whole = Lattice(Sample.s4.lettered(chosen))
  klein = normal.find_all(whole)[1]
  page_of(whole) + quotient_page_of(whole, klein)
}

// These pages have every sentence that has an unknown. Their Greek letters can only be generators.
test "where generators are called x, y and h, no unknown is" {
  greek = pages_of_s4("αβγ")
  expect pages_of_s4("xyh")
    == with_other_unknowns(greek).replace("α", "x").replace("β", "y").replace("γ", "h")
}

// Changes x, y and h to u, v and n, in each word that has no other small letter.
fn with_other_unknowns(page: Str) -> Text {
  var changed = "", word = ""
  for char in page.chars {
    if char is 'a'..='z' | 'A'..='Z' | '0'..='9' | '<' | '-' | '=' {
      word.push_char(char)
      continue
    }

    formula = word.cut('<').0
    if formula.chars.all(letter => letter is 'x' | 'y' | 'h' | 'N') {
      word = formula.replace("x", "u").replace("y", "v").replace("h", "n") + word[formula.size..]
    }

    changed.add("{word}{char}")
    word = ""
  }

  changed + word
}

fn part_count(sample: Sample, chosen: Str) -> Int {
  multiplication_table(sample.lettered(chosen)).into_text().count("<table")
}

// In DejaVu Serif, A4's table in one part is 175 mm wide with ω and r, and would be 206 mm with m
// and w. The page has room for 180.
test "wide letters split a table only if it would run past the edge of the page" {
  expect part_count(:a4, each("__", "στ", "ij", "ωr")) == 1
  expect part_count(:a4, "mw") == 2
  expect part_count(:d4, "mw") == 1
}
