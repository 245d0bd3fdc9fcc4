import cli
import io
import system
import ./expansion
import ./group
import ./lattice { Lattice }
import ./normal_list
import ./notation
import ./page
import ./permutation { Permutation }

// Writes a handout, as an HTML page, about the group that some permutations generate.
// Write each as cycles, "(1 2 3)(4 5)", or as a rearranged list, "2 3 1 5 4".
data Options {
  permutations: Arguments,
  out: cli.File?,    // save the page here, instead of printing it
  seed: Int = 1,     // choose another set of exercises
  no_answers: Bool,  // leave out the worked answers, for the students' copy
  normal: Bool,      // list the normal subgroups as plain text, in place of the page
}

type Arguments = List<Text> where it.size > 0

Options is cli.Cli { permutations as "PERMUTATION", out as "-o --out FILE" }

type Failure = too_many_elements | unreadable(Text, notation.Mistake) | not_written(io.Error)

fn parse_all(arguments: [Text]) -> List<Permutation> {
  arguments.map(text => notation.parse(text) catch e { fail Failure.unreadable(text, e) })
}

fn run(options: Options) {
  generators = parse_all(options.permutations)
  generated = group.generate(generators) catch _ { fail Failure.too_many_elements }
  text = write(Lattice(generated), options)
  io.save_or_print(options.out?.path(), add => add(text)) catch e { fail Failure.not_written(e) }
}

fn write(whole: Lattice, options: Options) -> Text {
  edition = page.Edition { seed: options.seed, has_answers: not options.no_answers }
  if options.normal { normal_list.write(whole) } else { page.handout(whole, edition).into_text() }
}

fn report(exit_code: u8, message: Str) -> u8 {
  io.report(exit_code, "handouts: {system.unquoted_line(message)}")
}

fn main() -> u8 {
  options = cli.read<Options>("handouts") catch e { return cli.report(e) }
  run(options) catch failure {
    return match failure {
      :too_many_elements =>
        report(1, "these permutations make more than {expansion.max_order} elements")
      :unreadable(text, mistake) => report(2, "can't read \"{text}\": {mistake.message()}")
      :not_written(e) => report(3, "can't write the handout: {e}")
    }
  }

  0
}
