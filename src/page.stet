// Writes the handout as one HTML page, which needs no other file and is laid out for A4.
import markup
import ./columns
import ./diagram
import ./exercises { Exercise }
import ./group { Element, Group, identity }
import ./lattice { Lattice }
import ./layout { Layout }
import ./names { generator_name, group_name, name, set_text, unknowns }
import ./notation { cycle_text }
import ./quotient { Quotient }
import ./sheet { TableStyle }

pub data Edition { seed: Int, has_answers: Bool }

pub data Handout { text: Text, is_diagram_too_small: Bool }

pub fn handout(lattice: Lattice, edition: Edition) -> Handout {
  group = lattice.group
  opening: Html = "{introduction(group)}\n{element_list(group, "Elements")}"
  chosen = exercises.choose(lattice, edition.seed)
  assemble("A group of order {group.order()}", opening, lattice, chosen, edition)
}

pub fn quotient_handout(quotient: Quotient, edition: Edition) -> Handout {
  (whole, lattice) = (quotient.whole.group, quotient.lattice)
  opening: Html =
    "{introduction(whole)}\n{element_list(whole, "Elements of G")}\n{coset_list(quotient)}"
  chosen = exercises.choose_for_quotient(quotient, edition.seed)
  assemble("A quotient G/N of order {lattice.group.order()}", opening, lattice, chosen, edition)
}

fn assemble(
  title: Str,
  opening: Html,
  lattice: Lattice,
  chosen: [Exercise],
  edition: Edition,
) -> Handout {
  (group, arranged) = (lattice.group, layout.arrange(lattice))
  answers: Html = if edition.has_answers and not chosen.is_empty() {
    answer_list(chosen)
  } else {
    ""
  }

  body: Html = """
    <h1>{title}</h1>
    {opening}
    {multiplication_table(group)}
    {subgroup_diagram(lattice, arranged)}
    {subgroup_list(lattice)}
    {question_list(group, chosen, edition.seed)}
    {answers}
    """
  Handout {
    text: document(title, body),
    is_diagram_too_small: diagram.is_too_small_to_read(arranged),
  }
}

// This joins plain text, since Html would escape the styles.
fn document(title: Str, body: Html) -> Text {
  title_element: Html = "<title>{title}</title>"
  """
    <!doctype html>
    <html lang="en">
    <head>
    <meta charset="utf-8">
    <meta name="viewport" content="width=device-width">
    {title_element.text()}
    {sheet.style}</head>
    <body>
    {body.text()}
    </body>
    </html>

    """
}

fn introduction(group: Group) -> Html {
  var definitions = List<Text>()
  for position, generator in group.expansion.generators {
    definitions.push("{generator_name(group, position)} = {cycle_text(generator)}")
  }

  unknown = unknowns(group)
  """
    <p>The group G is generated by <span id="generators">{definitions.join(", ")}</span>.
    Products are read from right to left, as functions are: {unknown.xy()} does {unknown.y} first, and then {unknown.x}.</p>
    """
}

fn element_list(group: Group, heading: Str) -> Html {
  var items = List<Html>()
  for x in group.elements() {
    items.push("<li><b>{name(group, x)}</b> = {cycle_text(group.permutation(x))}</li>\n")
  }

  """
    <h2>{heading}</h2>
    <p>The identity is e. Every other element is named by a shortest product of the generators.</p>
    <ul class="elements">
    {items}</ul>
    """
}

fn coset_list(quotient: Quotient) -> Html {
  (whole, factor) = (quotient.whole, quotient.lattice.group)
  var items = List<Html>()
  for coset in factor.elements() {
    members = set_text(whole.group, quotient.members(coset))
    items.push("<li><b>{name(factor, coset)}</b> = {members}</li>\n")
  }

  """
    <h2>Cosets</h2>
    <p>N is the normal subgroup <span id="normal">{whole.label(quotient.normal)}</span>. Its cosets are the elements of G/N.
    The identity is N itself, and every other coset is named by its first member.</p>
    <ul class="elements">
    {items}</ul>
    <p>The table and the subgroups that follow are those of G/N. A subgroup is called H/N when its cosets
    make up the subgroup that's called H on the handout for G.</p>
    """
}

fn multiplication_table(group: Group) -> Html {
  labels = group.elements().map(x => name(group, x))
  table_style = TableStyle.for_rows(group.order())
  parts = columns.split(labels, table_style)
  tables: List<Html> = parts.map(part => table_part(group, labels, part, table_style))
  note = if parts.size > 1 { " The columns are split into {parts.size} parts." } else { "" }
  unknown = unknowns(group)
  """
    <h2>Multiplication table</h2>
    <p>The entry in row {unknown.x} and column {unknown.y} is {unknown.xy()}.{note}</p>
    {tables}
    """
}

fn table_part(group: Group, labels: [Text], part: [Element], table_style: TableStyle) -> Html {
  var heads = List<Html>(), rows = List<Html>()
  for y in part { heads.push("<th>{labels[y]}</th>") }
  for x in group.elements() {
    cells: List<Html> = part.map(y => table_cell(labels, group.times(x, y)))
    rows.push("<tr><th>{labels[x]}</th>{cells}</tr>\n")
  }

  """
    <table class="{table_style.class}">
    <thead><tr><th>∘</th>{heads}</tr></thead>
    <tbody>
    {rows}</tbody>
    </table>

    """
}

fn table_cell(labels: [Text], product: Element) -> Html {
  if product == identity { return "<td class=\"identity\">{labels[product]}</td>" }
  "<td>{labels[product]}</td>"
}

fn subgroup_diagram(lattice: Lattice, arranged: Layout) -> Html {
  class = if sheet.is_sideways(arranged.width) { "diagram wide" } else { "diagram" }
  """
    <section class="{class}">
    <h2>Subgroup diagram</h2>
    <p>A line joins two subgroups when the upper one contains the lower one, with no subgroup between.
    Each box has a subgroup's name and its order, and the orders in a layer all have the same number
    of prime factors, counting repeats.</p>
    <figure>{diagram.draw(lattice, arranged)}</figure>
    </section>
    """
}

fn subgroup_list(lattice: Lattice) -> Html {
  var rows = List<Html>()
  for id in lattice.ids() {
    members = set_text(lattice.group, lattice.members(id))
    maximal = lattice.maximal[id].map(inner => lattice.label(inner)).join(", ")
    cells: Html = "<td>{lattice.order_of(id)}</td><td>{members}</td><td>{maximal}</td>"
    rows.push("<tr><th>{lattice.label(id)}</th>{cells}</tr>\n")
  }

  """
    <h2>Subgroups</h2>
    <p>{group_name(lattice.group)} has {rows.size.with_noun("subgroup", "subgroups")}.</p>
    <table class="subgroups">
    <thead><tr><th>Name</th><th>Order</th><th>Elements</th><th>Maximal subgroups</th></tr></thead>
    <tbody>
    {rows}</tbody>
    </table>
    """
}

fn question_list(group: Group, chosen: [Exercise], seed: Int) -> Html {
  if chosen.is_empty() {
    return "<h2>Exercises</h2>\n<p>{group_name(group)} is too small to ask about.</p>"
  }

  var items = List<Html>()
  for exercise in chosen { items.push("<li>{exercise.question}</li>\n") }
  """
    <h2>Exercises <small>set {seed}</small></h2>
    <ol class="questions">
    {items}</ol>
    """
}

fn answer_list(chosen: [Exercise]) -> Html {
  var items = List<Html>()
  for exercise in chosen {
    var steps = List<Html>()
    for step in exercise.answer { steps.push("<p>{step}</p>") }
    items.push("<li><p class=\"asked\">{exercise.question}</p>{steps}</li>\n")
  }

  """
    <section class="answers">
    <h2>Worked answers</h2>
    <ol>
    {items}</ol>
    </section>
    """
}
