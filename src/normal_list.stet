// Writes the normal subgroups as plain text, with a line for each.
import ./lattice { Lattice }
import ./names { list_text }
import ./normal

pub fn write(lattice: Lattice) -> Text {
  (center, commutator) = (normal.center(lattice), normal.commutator_subgroup(lattice))
  var text = ""
  for id in normal.find_all(lattice) {
    var facts = "order {lattice.order_of(id)}, quotient {normal.quotient_kind(lattice, id).name}"
    if id == center { facts.add(", centre") }
    if id == commutator { facts.add(", commutator") }
    text.add("{lattice.label(id)} ({facts}): {list_text(lattice.group, lattice.members(id))}\n")
  }

  text
}
