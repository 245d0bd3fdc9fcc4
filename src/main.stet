import cli
import io
import system
import ./failure { Failure }
import ./group { Group }
import ./lattice { Lattice }
import ./letters { Letters }
import ./normal
import ./normal_list
import ./notation { Generator }
import ./page { Edition }
import ./quotient { Quotient }

// Writes a handout, as an HTML page, about the group that some permutations generate.
// Write each as cycles, "(1 2 3)(4 5)", or as a rearranged list, "2 3 1 5 4".
// To choose its letter, put a small Latin or Greek one and = in front: "r=(1 2 3 4)" "σ=2 1".
data Options {
  permutations: Arguments,
  out: cli.File?,    // save the page here, instead of printing it
  seed: Int = 1,     // choose another set of exercises
  no_answers: Bool,  // leave out the worked answers, for the students' copy
  normal: Bool,      // list the normal subgroups as plain text, in place of the page
  quotient: Text?,   // write about G/N, where N is a label such as H2, or centre or commutator
}

type Arguments = List<Text> where it.size > 0

Options is cli.Cli {
  permutations as "PERMUTATION", out as "-o --out FILE", quotient as "--quotient N"
}

fn parse_all(arguments: [Text]) -> List<Generator> {
  arguments.map(text => notation.parse_generator(text) catch e { fail Failure.unreadable(text, e) })
}

fn read_group(arguments: [Text]) -> Group {
  given = parse_all(arguments)
  generators = given.map(generator => generator.permutation)
  assigned = Letters(given.map(generator => generator.letter), generators) catch clash {
    fail Failure.clashing_letters(arguments, clash)
  }

  group.generate(generators, assigned) catch _ { fail Failure.too_many_elements }
}

// What the page or the list is about.
type Subject = whole(Lattice) | quotient(Quotient)

fn read_subject(options: Options) -> Subject {
  whole = Lattice(read_group(options.permutations))
  if options.quotient is some(wanted) {
    :quotient(quotient_by(whole, wanted))
  } else {
    :whole(whole)
  }
}

fn quotient_by(take whole: Lattice, wanted: Str) -> Quotient {
  id = normal.find_named(whole, wanted) else fail Failure.no_such_subgroup(wanted)
  Quotient(whole, id) catch witness { fail Failure.not_normal(whole, id, witness) }
}

fn run(options: Options) {
  subject = read_subject(options)
  if options.normal { write_list(subject, options) } else { write_handout(subject, options) }
}

fn write_list(subject: Subject, options: Options) {
  list = match subject {
    :whole(lattice) => normal_list.write(lattice)
    :quotient(quotient) => normal_list.write(quotient.lattice)
  }

  save_or_print(list, options.out)
}

fn write_handout(subject: Subject, options: Options) {
  edition = Edition { seed: options.seed, has_answers: not options.no_answers }
  handout = match subject {
    :whole(lattice) => page.handout(lattice, edition)
    :quotient(quotient) => page.quotient_handout(quotient, edition)
  }

  save_or_print(handout.text, options.out)
  if handout.is_diagram_too_small {
    Log.line(
      "handouts: the diagram's names will be too small to read on paper, but the list of subgroups has the same in words"
    )
  }
}

fn save_or_print(text: Str, out: cli.File?) {
  io.save_or_print(out?.path(), add => add(text)) catch e { fail Failure.not_written(e) }
}

fn main() -> u8 {
  options = cli.read<Options>("handouts") catch e { return cli.report(e) }
  run(options) catch failure {
    return io.report(failure.exit_code(), "handouts: {system.unquoted_line(failure.message())}")
  }

  0
}
