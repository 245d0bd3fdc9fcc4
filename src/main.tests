// These tests run the real main on a simulated machine, and so do those in command/. The ones here
// are about the handout, its options and saving it.
import server/scenarios { CommandResult, check_all_or_nothing, read_file, run_command, write_file }

pub fn with_tool(scene: fn()) { scenarios.run(main, autostart: false, scene) }

// `run_command` would take a first word such as r=(12) for a variable, so this puts the usual seed
// first.
pub fn run_lettered(arguments: Str) -> CommandResult { run_command("--seed 1 {arguments}") }

test "the handout is printed, or saved in a file" with scenarios {
  with_tool(() => {
    printed = run_command("2,3,1")
    expect printed.exit_code == 0 and printed.stdout.contains("A group of order 3")
    expect run_command("2,3,1 -o c3.html") == CommandResult {}
    expect read_file("c3.html") == printed.stdout
  })
}

test "the students' copy is the same page, without the answers" with scenarios {
  with_tool(() => {
    (questions, answers) =
      run_command("(1234) (13) --seed 7").stdout.cut_text("<section class=\"answers\">")
    expect answers is not none and questions.contains("set 7")
    expect run_command("(1234) (13) --seed 7 --no-answers").stdout
      == "{questions}\n</body>\n</html>\n"
  })
}

test "the seed changes nothing above the exercises" with scenarios {
  with_tool(() => {
    usual = run_command("(1234) (13)").stdout
    expect usual == run_command("(1234) (13) --seed 1").stdout

    for seed in [0, 2, -1, Int.min_value(), Int.max_value()] {
      (above, below) = run_command("(1234) (13) --seed {seed}").stdout.cut_text("<h2>Exercises")
      expect above == usual.cut_text("<h2>Exercises").0
      expect below is some(exercises) and exercises.contains("set {seed}<")
    }
  })
}

test "whatever fails, the file is the old handout or the new one" with scenarios {
  with_tool(() => {
    write_file("old.html", "old")
    check_all_or_nothing("(12) -o old.html")
  })
}

test "the handout on a quotient is printed, or saved in a file" with scenarios {
  with_tool(() => {
    printed = run_command("(1234) (13) --quotient H2").stdout
    expect printed.contains("A quotient G/N of order 4")
    expect run_command("(1234) (13) --quotient commutator -o square.html") == CommandResult {}
    expect read_file("square.html") == printed
  })
}

test "the quotient's four exercises come last, and obey the seed and --no-answers" with scenarios {
  with_tool(() => {
    command = "(1234) (13) --quotient commutator"
    (questions, answers) =
      run_command("{command} --seed 7").stdout.cut_text("<section class=\"answers\">")
    items = questions.lines().filter(line => line.starts_with("<li>"))
    last = items.last_items(4)
    expect last[0].contains("Show that N is normal") and last[1].contains("share a coset")
    expect last[2].contains("“If x is not in N, then xN has the same order as x.”")
    expect last[3].contains("“If xN and yN commute, then so do x and y.”")
    expect answers is not none
    expect run_command("{command} --seed 7 --no-answers").stdout
      == "{questions}\n</body>\n</html>\n"

    (above, below) = run_command(command).stdout.cut_text("<h2>Exercises")
    expect questions.starts_with(above) and below is some(rest) and rest.contains("set 1<")
  })
}
