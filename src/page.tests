import ./normal
import ./samples { Sample }

fn sample_page(sample: Sample) -> Text {
  lattice = Lattice(group.generate(sample.generators()))
  handout(lattice, Edition { seed: 1, has_answers: true }).text
}

test "the page for S3 has its generators, elements and table" {
  text = sample_page(:s3)
  expect text.contains("<h1>A group of order 6</h1>")
  expect text.contains("a = (1 2 3), b = (1 2)")
  expect text.contains("<li><b>ab</b> = (1 3)</li>")
  expect text.contains(
    "<tr><th>b</th><td>b</td><td>ba</td><td class=\"identity\">e</td><td>ab</td><td>a²</td><td>a</td></tr>"
  )
  expect not text.contains("split")
}

test "each subgroup is listed with its members and its maximal subgroups" {
  text = sample_page(:s3)
  expect text.contains("G has 6 subgroups.")
  expect text.contains("<tr><th>H₄</th><td>3</td><td>\{e, a, a²}</td><td>\{e}</td></tr>")
  expect text.contains("<td>H₁, H₂, H₃, H₄</td>")
}

test "the diagram has a box for each subgroup, and a line for each maximal one" {
  text = sample_page(:s3)
  expect text.count("<rect ") == 6 and text.count("<polyline ") == 8
  expect not text.contains("diagram wide") and sample_page(:a5).contains("diagram wide")
}

test "the trivial group has no exercises, and says so" {
  text = sample_page(:trivial)
  expect text.contains("G is too small to ask about.") and not text.contains("Worked answers")
}

test "a wide table is split into parts" {
  text = sample_page(:c60)
  expect text.contains("The columns are split into 3 parts.")
  expect text.count("<table class=\"products dense\">") == 3
}

fn quotient_page(sample: Sample, normal: Int) -> Text {
  quotient = Quotient(Lattice(group.generate(sample.generators())), normal)
  quotient_handout(quotient, Edition { seed: 1, has_answers: true }).text
}

test "a quotient's page opens with G, N and the cosets" {
  (opening, _) = quotient_page(:d4, 2).cut_text("<table")
  expect opening.contains("<h1>A quotient G/N of order 4</h1>")
  expect opening.contains("a = (1 2 3 4), b = (1 3)")
  expect opening.contains("<li><b>a²b</b> = (2 4)</li>")
  expect opening.contains("N is the normal subgroup <span id=\"normal\">H₂</span>.")
  expect opening.contains("""
    <li><b>N</b> = \{e, a²}</li>
    <li><b>aN</b> = \{a, a³}</li>
    <li><b>bN</b> = \{b, a²b}</li>
    <li><b>abN</b> = \{ab, ba}</li>
    </ul>
    """)
}

test "the table, the diagram and the subgroups are those of G/N" {
  text = quotient_page(:d4, 2)
  expect text.contains(
    "<tr><th>bN</th><td>bN</td><td>abN</td><td class=\"identity\">N</td><td>aN</td></tr>"
  )
  expect text.count("<rect ") == 5 and text.count("<polyline ") == 6
  expect text.contains("G/N has 5 subgroups.")
  expect text.contains("<tr><th>H₇/N</th><td>2</td><td>\{N, bN}</td><td>\{N}</td></tr>")
  expect text.contains("<td>H₆/N, H₇/N, H₈/N</td>")
}

test "the cosets are named in the chosen letters" {
  quotient = Quotient(Lattice(Sample.d4.lettered("rs")), 2)
  text = quotient_handout(quotient, Edition { seed: 1, has_answers: true }).text
  expect text.contains("r = (1 2 3 4), s = (1 3)")
    and text.contains("<li><b>rsN</b> = \{rs, sr}</li>")
  expect text.contains("The inverse of s is s, and s · e · s = e, s · r² · s = r².")
}

test "G/G has no exercises, and says so" {
  text = quotient_page(:s3, 5)
  expect text.contains("G/N is too small to ask about.") and not text.contains("Worked answers")
}

// In one part, this table would be 188 mm wide in DejaVu Serif, and the page has room for 180.
test "a quotient's table leaves room for the N in each name" {
  written = "(); (21 61 99 63)(14 60 58 7)(44 30); (14 60 61)(58 7 63)(44 30); (14 61 60)(58 63 7)"
  quotient = Quotient(Lattice(group.generate(samples.parse_all(written))), 9)
  text = quotient_handout(quotient, Edition { seed: 1, has_answers: true }).text
  expect text.contains("The columns are split into 2 parts.")
}

fn pages_of_s4(chosen: Str) -> Text {
  (whole, edition) = (Lattice(Sample.s4.lettered(chosen)), Edition { seed: 1, has_answers: true })
  klein = normal.find_all(whole)[1]
  handout(whole, edition).text + quotient_handout(Quotient(whole, klein), edition).text
}

// These pages have every sentence that has an unknown. Their Greek letters can only be generators.
test "where generators are called x, y and h, no unknown is" {
  greek = pages_of_s4("αβγ")
  expect pages_of_s4("xyh")
    == with_other_unknowns(greek).replace("α", "x").replace("β", "y").replace("γ", "h")
}

// Changes x, y and h to u, v and n, in each word that has no other small letter.
fn with_other_unknowns(page: Str) -> Text {
  var changed = "", word = ""
  for char in page.chars {
    if char is 'a'..='z' | 'A'..='Z' | '0'..='9' | '<' | '-' | '=' {
      word.push_char(char)
      continue
    }

    formula = word.cut('<').0
    if formula.chars.all(letter => letter is 'x' | 'y' | 'h' | 'N') {
      word = formula.replace("x", "u").replace("y", "v").replace("h", "n") + word[formula.size..]
    }

    changed.add("{word}{char}")
    word = ""
  }

  changed + word
}

fn part_count(sample: Sample, chosen: Str) -> Int {
  multiplication_table(sample.lettered(chosen)).into_text().count("<table")
}

// In DejaVu Serif, A4's table in one part is 175 mm wide with ω and r, and would be 206 mm with m
// and w. The page has room for 180.
test "wide letters split a table only if it would run past the edge of the page" {
  expect part_count(:a4, each("__", "στ", "ij", "ωr")) == 1
  expect part_count(:a4, "mw") == 2
  expect part_count(:d4, "mw") == 1
}
