import cli
import io
import system
import ./expansion
import ./group
import ./notation
import ./permutation { Permutation }

// Lists the group that the permutations generate. Write each as cycles, "(1 2 3)(4 5)", or as a
// rearranged list, "2 3 1 5 4".
data Options { permutations: Arguments }

type Arguments = List<Text> where it.size > 0

Options is cli.Cli { permutations as "PERMUTATION" }

type Failure { exit_code: u8, message: Text }

fn parse_all(arguments: [Text]) -> List<Permutation> {
  arguments.map(text => notation.parse(text) catch mistake {
    fail Failure { exit_code: 2, message: "can't read \"{text}\": {mistake.message()}" }
  })
}

fn run(options: Options) {
  generators = parse_all(options.permutations)
  generated = group.generate(generators) catch _ {
    message = "these permutations make more than {expansion.max_order} elements"
    fail Failure { exit_code: 1, message }
  }

  for x in generated.elements() { Console.print(notation.cycle_text(generated.permutation(x))) }
}

fn main() -> u8 {
  options = cli.read<Options>("handouts") catch e { return cli.report(e) }
  run(options) catch failure {
    return io.report(failure.exit_code, "handouts: {system.unquoted_line(failure.message)}")
  }

  0
}
