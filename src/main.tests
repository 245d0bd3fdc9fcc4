// These tests run the real main on a simulated machine.
import server/scenarios { CommandResult, check_all_or_nothing, read_file, run_command, write_file }

fn with_tool(scene: fn()) { scenarios.run(main, autostart: false, scene) }

test "the handout is printed, or saved in a file" with scenarios {
  with_tool(() => {
    printed = run_command("2,3,1")
    expect printed.exit_code == 0 and printed.stdout.contains("A group of order 3")
    expect run_command("2,3,1 -o c3.html") == CommandResult {}
    expect read_file("c3.html") == printed.stdout
  })
}

test "the students' copy is the same page, without the answers" with scenarios {
  with_tool(() => {
    (questions, answers) =
      run_command("(1234) (13) --seed 7").stdout.cut_text("<section class=\"answers\">")
    expect answers is not none and questions.contains("set 7")
    expect run_command("(1234) (13) --seed 7 --no-answers").stdout
      == "{questions}\n</body>\n</html>\n"
  })
}

test "the seed changes nothing above the exercises" with scenarios {
  with_tool(() => {
    usual = run_command("(1234) (13)").stdout
    expect usual == run_command("(1234) (13) --seed 1").stdout

    for seed in [0, 2, -1, Int.min_value(), Int.max_value()] {
      (above, below) = run_command("(1234) (13) --seed {seed}").stdout.cut_text("<h2>Exercises")
      expect above == usual.cut_text("<h2>Exercises").0
      expect below is some(exercises) and exercises.contains("set {seed}<")
    }
  })
}

test "a refusal leaves an earlier handout alone" with scenarios {
  with_tool(() => {
    write_file("old.html", "old")
    expect run_command("(12345) (12) -o old.html").exit_code == 1
    expect run_command("(11) -o old.html").exit_code == 2
    expect run_command("(12345) (12) --quotient G --normal -o old.html").exit_code == 1
    expect run_command("(123) (12) --quotient H5 -o old.html").exit_code == 2
    expect run_command("(123) (12) --quotient H1 -o old.html").exit_code == 4
    expect read_file("old.html") == "old"
  })
}

test "whatever fails, the file is the old handout or the new one" with scenarios {
  with_tool(() => {
    write_file("old.html", "old")
    check_all_or_nothing("(12) -o old.html")
  })
}

test "a file that can't be written is reported" with scenarios {
  with_tool(() => {
    stderr = "handouts: can't write the handout: \"nowhere/a.html\": no such file or folder\n"
    expect run_command("(12) -o nowhere/a.html") == CommandResult { exit_code: 3, stderr }
  })
}

test "a group of more than sixty elements is refused" with scenarios {
  with_tool(() => {
    stderr = "handouts: these permutations make more than 60 elements\n"
    expect run_command("(12345) (12)") == CommandResult { exit_code: 1, stderr }
  })
}

test "a mistake names the permutation that it's in" with scenarios {
  with_tool(() => {
    expect run_command("(12) (1,2,1)") == CommandResult {
      exit_code: 2,
      stderr: "handouts: can't read \"(1,2,1)\": 1 appears twice\n",
    }

    expect run_command("").exit_code == 2
    expect run_command("--help").stdout.contains("usage")
  })
}

test "the normal subgroups are listed, or saved in a file" with scenarios {
  with_tool(() => {
    stdout = """
      \{e} (order 1, quotient nonabelian): e
      H₂ (order 2, quotient abelian, centre, commutator): e, a²
      H₆ (order 4, quotient cyclic): e, a, a², a³
      H₇ (order 4, quotient cyclic): e, b, a², a²b
      H₈ (order 4, quotient cyclic): e, a², ab, ba
      G (order 8, quotient trivial): e, a, b, a², ab, ba, a³, a²b

      """
    expect run_command("(1234) (13) --normal") == CommandResult { stdout }
    expect run_command("(1234) (13) --normal -o list.txt") == CommandResult {}
    expect read_file("list.txt") == stdout
  })
}

test "the seed and --no-answers don't affect the list" with scenarios {
  with_tool(() => {
    stdout = """
      \{e} (order 1, quotient cyclic, commutator): e
      H₁ (order 2, quotient cyclic): e, b
      H₂ (order 3, quotient cyclic): e, a, a²
      G (order 6, quotient trivial, centre): e, a, b, a², ab, a²b

      """
    expect run_command("(123) (45) --normal") == CommandResult { stdout }
    expect run_command("(123) (45) --normal --seed 5 --no-answers") == CommandResult { stdout }
  })
}

test "the handout on a quotient is printed, or saved in a file" with scenarios {
  with_tool(() => {
    printed = run_command("(1234) (13) --quotient H2").stdout
    expect printed.contains("A quotient G/N of order 4")
    expect run_command("(1234) (13) --quotient commutator -o square.html") == CommandResult {}
    expect read_file("square.html") == printed
  })
}

test "the four exercises on the quotient come last, and the options work as before" with scenarios {
  with_tool(() => {
    command = "(1234) (13) --quotient commutator"
    (questions, answers) =
      run_command("{command} --seed 7").stdout.cut_text("<section class=\"answers\">")
    items = questions.lines().filter(line => line.starts_with("<li>"))
    last = items.last_items(4)
    expect last[0].contains("Show that N is normal") and last[1].contains("share a coset")
    expect last[2].contains("“If x is not in N, then xN has the same order as x.”")
    expect last[3].contains("“If xN and yN commute, then so do x and y.”")
    expect answers is not none
    expect run_command("{command} --seed 7 --no-answers").stdout
      == "{questions}\n</body>\n</html>\n"

    (above, below) = run_command(command).stdout.cut_text("<h2>Exercises")
    expect questions.starts_with(above) and below is some(rest) and rest.contains("set 1<")
  })
}

test "with both options, the list is that of the quotient" with scenarios {
  with_tool(() => {
    expect run_command("(1234) (12) --quotient H16 --normal") == CommandResult {
      stdout: """
        \{N} (order 1, quotient nonabelian, centre): N
        H₂₈/N (order 3, quotient cyclic, commutator): N, abN, baN
        G/N (order 6, quotient trivial): N, aN, bN, abN, baN, abaN

        """,
    }

    expect run_command("(1234)(5678) (1537)(2846) (256)(478) --normal --quotient centre")
      == CommandResult {
        stdout: """
          \{N} (order 1, quotient nonabelian, centre): N
          H₁₃/N (order 4, quotient cyclic, commutator): N, aN, bN, abN
          G/N (order 12, quotient trivial): N, aN, bN, cN, abN, acN, bcN, cbN, c²N, ac²N, bc²N, cbcN

          """,
      }

    expect run_command("(123) (12) --quotient G --normal")
      == CommandResult { stdout: "G/N (order 1, quotient trivial, centre, commutator): N\n" }
  })
}

test "a subgroup that isn't normal is refused, with a conjugate that's outside it" with scenarios {
  with_tool(() => {
    stderr = "handouts: H₁ is not normal in G: it has h = b, but with x = a, "
      + "xhx⁻¹ = a · b · a³ = a²b is outside it\n"
    expect run_command("(1234) (13) --quotient H₁") == CommandResult { exit_code: 4, stderr }
    expect run_command("(1234) (13) --quotient H1 --normal")
      == CommandResult { exit_code: 4, stderr }
  })
}

test "a label that G lacks is refused, and repeated" with scenarios {
  with_tool(() => {
    stderr = "handouts: G has no subgroup called \"H9\". "
      + "Give a label from its handout, or centre or commutator\n"
    expect run_command("(1234) (13) --quotient H9") == CommandResult { exit_code: 2, stderr }
  })
}
