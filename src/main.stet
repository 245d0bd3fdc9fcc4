import cli
import io
import system
import ./conjugacy
import ./expansion
import ./group { Group }
import ./lattice { Lattice, SubgroupId }
import ./letters { Clash, Letters }
import ./names { name, product_text, unknowns }
import ./normal
import ./normal_list
import ./notation { Generator }
import ./page { Printout }
import ./quotient { NotNormal, Quotient }

// Writes a handout, as an HTML page, about the group that some permutations generate.
// Write each as cycles, "(1 2 3)(4 5)", or as a rearranged list, "2 3 1 5 4".
// To choose its letter, put a small Latin or Greek one and = in front: "r=(1 2 3 4)" "σ=2 1".
data Options {
  permutations: Arguments,
  out: cli.File?,    // save the page here, instead of printing it
  seed: Int = 1,     // choose another set of exercises
  no_answers: Bool,  // leave out the worked answers, for the students' copy
  normal: Bool,      // list the normal subgroups as plain text, in place of the page
  quotient: Text?,   // write about G/N, where N is a label such as H2, or centre or commutator
}

type Arguments = List<Text> where it.size > 0

Options is cli.Cli {
  permutations as "PERMUTATION", out as "-o --out FILE", quotient as "--quotient N"
}

type Failure =
  | too_many_elements
  | unreadable(Text, notation.Mistake)
  | clashing_letters(reason: Text)
  | no_such_subgroup(Text)
  | not_normal(reason: Text)
  | not_written(io.Error)

fn parse_all(arguments: [Text]) -> List<Generator> {
  arguments.map(text => notation.parse_generator(text) catch e { fail Failure.unreadable(text, e) })
}

fn read_group(arguments: [Text]) -> Group {
  given = parse_all(arguments)
  generators = given.map(generator => generator.permutation)
  assigned = Letters(given.map(generator => generator.letter), generators) catch clash {
    fail Failure.clashing_letters(why_letters_clash(arguments, clash))
  }

  group.generate(generators, assigned) catch _ { fail Failure.too_many_elements }
}

fn why_letters_clash(arguments: [Text], clash: Clash) -> Text {
  match clash {
    :with_identity(position) =>
      "can't use \"{arguments[position]}\": e is the identity's name. Choose another letter"
    :between(first, second, letter) =>
      "\"{arguments[first]}\" and \"{arguments[second]}\" would both be called {letter}. "
        + "Choose another letter for one of them"
  }
}

fn run(options: Options) {
  printout = write(Lattice(read_group(options.permutations)), options)
  io.save_or_print(options.out?.path(), add => add(printout.text)) catch e {
    fail Failure.not_written(e)
  }

  if printout.is_diagram_too_small {
    Log.line(
      "handouts: the diagram's names will be too small to read on paper, but the list of subgroups has the same in words"
    )
  }
}

fn write(whole: Lattice, options: Options) -> Printout {
  edition = page.Edition { seed: options.seed, has_answers: not options.no_answers }
  if options.quotient is some(wanted) {
    chosen = quotient_by(whole, wanted)
    if options.normal { return Printout { text: normal_list.write(chosen.lattice) } }
    return page.quotient_handout(chosen, edition)
  }

  if options.normal { return Printout { text: normal_list.write(whole) } }
  page.handout(whole, edition)
}

fn quotient_by(whole: Lattice, wanted: Str) -> Quotient {
  id = normal.find_named(whole, wanted) else fail Failure.no_such_subgroup(wanted)
  Quotient(whole, id) catch witness { fail Failure.not_normal(why_not_normal(whole, id, witness)) }
}

fn why_not_normal(whole: Lattice, id: SubgroupId, witness: NotNormal) -> Text {
  (g, x, h) = (whole.group, witness.x, witness.h)
  unknown = unknowns(g)
  "{whole.label(id)} is not normal in G: it has {unknown.h} = {name(g, h)}, "
    + "but with {unknown.x} = {name(g, x)}, {unknown.conjugate()} = "
    + "{product_text(g, [x, h, g.inverse(x)])} = {name(g, conjugacy.conjugate(g, x, h))} is outside it"
}

fn report(exit_code: u8, message: Str) -> u8 {
  io.report(exit_code, "handouts: {system.unquoted_line(message)}")
}

fn main() -> u8 {
  options = cli.read<Options>("handouts") catch e { return cli.report(e) }
  run(options) catch failure {
    return match failure {
      :too_many_elements =>
        report(1, "these permutations make more than {expansion.max_order} elements")
      :unreadable(text, mistake) => report(2, "can't read \"{text}\": {mistake.message()}")
      :clashing_letters(reason) => report(2, reason)
      :no_such_subgroup(text) => report(
        2,
        "G has no subgroup called \"{text}\". Give a label from its handout, or centre or commutator",
      )
      :not_normal(reason) => report(4, reason)
      :not_written(e) => report(3, "can't write the handout: {e}")
    }
  }

  0
}
