// Why the command may write nothing. Each case holds the facts, and is put into words here.
import io
import ./conjugacy { conjugate }
import ./expansion
import ./lattice { Lattice, SubgroupId }
import ./letters { Clash }
import ./names { name, product_text, unknowns }
import ./normality { Witness }
import ./notation { Mistake }

pub type Failure =
  | too_many_elements
  | unreadable(argument: Text, Mistake)
  | clashing_letters(arguments: List<Text>, Clash)
  | no_such_subgroup(wanted: Text)
  | not_normal(Lattice, SubgroupId, Witness)
  | not_written(io.Error)

pub fn Failure.exit_code(self) -> u8 {
  match self {
    :too_many_elements => 1
    :unreadable(_, _) | :clashing_letters(_, _) | :no_such_subgroup(_) => 2
    :not_written(_) => 3
    :not_normal(_, _, _) => 4
  }
}

pub fn Failure.message(self) -> Text {
  match self {
    :too_many_elements => "these permutations make more than {expansion.max_order} elements"
    :unreadable(argument, mistake) => "can't read \"{argument}\": {mistake.message()}"
    :clashing_letters(arguments, :with_identity(position)) =>
      "can't use \"{arguments[position]}\": e is the identity's name. Choose another letter"
    :clashing_letters(arguments, :between(first, second, letter)) =>
      "\"{arguments[first]}\" and \"{arguments[second]}\" would both be called {letter}. "
        + "Choose another letter for one of them"
    :no_such_subgroup(wanted) => "G has no subgroup called \"{wanted}\". Give a label from its handout, or centre or commutator"
    :not_normal(whole, id, witness) => {
      (group, x, h) = (whole.group, witness.x, witness.h)
      unknown = unknowns(group)
      "{whole.label(id)} is not normal in G: it has {unknown.h} = {name(group, h)}, "
        + "but with {unknown.x} = {name(group, x)}, {unknown.conjugate()} = "
        + "{product_text(group, [x, h, group.inverse(x)])} = {name(group, conjugate(group, x, h))} is outside it"
    }
    :not_written(e) => "can't write the handout: {e}"
  }
}
