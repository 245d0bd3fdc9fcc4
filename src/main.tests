// These tests run the real main on a simulated machine.
import server/scenarios { CommandResult, check_all_or_nothing, read_file, run_command, write_file }

fn with_tool(scene: fn()) { scenarios.run(main, autostart: false, scene) }

test "the handout is printed, or saved in a file" with scenarios {
  with_tool(() => {
    printed = run_command("2,3,1")
    expect printed.exit_code == 0 and printed.stdout.contains("A group of order 3")
    expect run_command("2,3,1 -o c3.html") == CommandResult {}
    expect read_file("c3.html") == printed.stdout
  })
}

test "the students' copy is the same page, without the answers" with scenarios {
  with_tool(() => {
    (questions, answers) =
      run_command("(1234) (13) --seed 7").stdout.cut_text("<section class=\"answers\">")
    expect answers is not none and questions.contains("set 7")
    expect run_command("(1234) (13) --seed 7 --no-answers").stdout
      == "{questions}\n</body>\n</html>\n"
  })
}

test "the seed changes nothing above the exercises" with scenarios {
  with_tool(() => {
    usual = run_command("(1234) (13)").stdout
    expect usual == run_command("(1234) (13) --seed 1").stdout

    for seed in [0, 2, -1, Int.min_value(), Int.max_value()] {
      (above, below) = run_command("(1234) (13) --seed {seed}").stdout.cut_text("<h2>Exercises")
      expect above == usual.cut_text("<h2>Exercises").0
      expect below is some(exercises) and exercises.contains("set {seed}<")
    }
  })
}

test "a refusal leaves an earlier handout alone" with scenarios {
  with_tool(() => {
    write_file("old.html", "old")
    expect run_command("(12345) (12) -o old.html").exit_code == 1
    expect run_command("(11) -o old.html").exit_code == 2
    expect run_command("(12345) (12) --quotient G --normal -o old.html").exit_code == 1
    expect run_command("(123) (12) --quotient H5 -o old.html").exit_code == 2
    expect run_command("(123) (12) --quotient H1 -o old.html").exit_code == 4
    expect read_file("old.html") == "old"
  })
}

test "whatever fails, the file is the old handout or the new one" with scenarios {
  with_tool(() => {
    write_file("old.html", "old")
    check_all_or_nothing("(12) -o old.html")
  })
}

test "a file that can't be written is reported" with scenarios {
  with_tool(() => {
    stderr = "handouts: can't write the handout: \"nowhere/a.html\": no such file or folder\n"
    expect run_command("(12) -o nowhere/a.html") == CommandResult { exit_code: 3, stderr }
  })
}

test "a group of more than sixty elements is refused" with scenarios {
  with_tool(() => {
    stderr = "handouts: these permutations make more than 60 elements\n"
    expect run_command("(12345) (12)") == CommandResult { exit_code: 1, stderr }
  })
}

test "a mistake names the permutation that it's in" with scenarios {
  with_tool(() => {
    expect run_command("(12) (1,2,1)") == CommandResult {
      exit_code: 2,
      stderr: "handouts: can't read \"(1,2,1)\": 1 appears twice\n",
    }

    expect run_command("").exit_code == 2
    expect run_command("--help").stdout.contains("usage")
  })
}

// Their diagram's names print in 1.8-point type.
const five_swaps: Str = "'(1 2)' '(3 4)' '(5 6)' '(7 8)' '(9 10)'"

const size_warning: Str = "handouts: the diagram's names will be too small to read on paper, "
  + "but the list of subgroups has the same in words\n"

test "a diagram that can't be read on paper is written, with a warning" with scenarios {
  with_tool(() => {
    expect run_command("{five_swaps} -o big.html") == CommandResult { stderr: size_warning }
    stdout = read_file("big.html") else panic("it was saved")
    expect stdout.contains("G has 374 subgroups.")
    expect run_command(five_swaps) == CommandResult { stdout, stderr: size_warning }
  })
}

test "the warning goes by the diagram that's on the page, G's or a quotient's" with scenarios {
  with_tool(() => {
    expect run_command("(1234) (12) (56) -o a.html") == CommandResult {}  // 6.2 points
    expect run_command("(1234) (12) (56) --quotient e -o a.html")
      == CommandResult { stderr: size_warning }
    expect run_command("{five_swaps} --quotient G -o a.html") == CommandResult {}
  })
}

test "a list never warns, and neither does a run that fails" with scenarios {
  with_tool(() => {
    expect run_command("{five_swaps} --normal -o list.txt") == CommandResult {}
    expect run_command("{five_swaps} --quotient e --normal -o list.txt") == CommandResult {}

    stderr = "handouts: can't write the handout: \"nowhere/a.html\": no such file or folder\n"
    expect run_command("{five_swaps} -o nowhere/a.html") == CommandResult { exit_code: 3, stderr }
  })
}

test "the normal subgroups are listed, or saved in a file" with scenarios {
  with_tool(() => {
    stdout = """
      \{e} (order 1, quotient nonabelian): e
      H₂ (order 2, quotient abelian, centre, commutator): e, a²
      H₆ (order 4, quotient cyclic): e, a, a², a³
      H₇ (order 4, quotient cyclic): e, b, a², a²b
      H₈ (order 4, quotient cyclic): e, a², ab, ba
      G (order 8, quotient trivial): e, a, b, a², ab, ba, a³, a²b

      """
    expect run_command("(1234) (13) --normal") == CommandResult { stdout }
    expect run_command("(1234) (13) --normal -o list.txt") == CommandResult {}
    expect read_file("list.txt") == stdout
  })
}

test "the seed and --no-answers don't affect the list" with scenarios {
  with_tool(() => {
    stdout = """
      \{e} (order 1, quotient cyclic, commutator): e
      H₁ (order 2, quotient cyclic): e, b
      H₂ (order 3, quotient cyclic): e, a, a²
      G (order 6, quotient trivial, centre): e, a, b, a², ab, a²b

      """
    expect run_command("(123) (45) --normal") == CommandResult { stdout }
    expect run_command("(123) (45) --normal --seed 5 --no-answers") == CommandResult { stdout }
  })
}

test "the handout on a quotient is printed, or saved in a file" with scenarios {
  with_tool(() => {
    printed = run_command("(1234) (13) --quotient H2").stdout
    expect printed.contains("A quotient G/N of order 4")
    expect run_command("(1234) (13) --quotient commutator -o square.html") == CommandResult {}
    expect read_file("square.html") == printed
  })
}

test "the four exercises on the quotient come last, and the options work as before" with scenarios {
  with_tool(() => {
    command = "(1234) (13) --quotient commutator"
    (questions, answers) =
      run_command("{command} --seed 7").stdout.cut_text("<section class=\"answers\">")
    items = questions.lines().filter(line => line.starts_with("<li>"))
    last = items.last_items(4)
    expect last[0].contains("Show that N is normal") and last[1].contains("share a coset")
    expect last[2].contains("“If x is not in N, then xN has the same order as x.”")
    expect last[3].contains("“If xN and yN commute, then so do x and y.”")
    expect answers is not none
    expect run_command("{command} --seed 7 --no-answers").stdout
      == "{questions}\n</body>\n</html>\n"

    (above, below) = run_command(command).stdout.cut_text("<h2>Exercises")
    expect questions.starts_with(above) and below is some(rest) and rest.contains("set 1<")
  })
}

test "with both options, the list is that of the quotient" with scenarios {
  with_tool(() => {
    expect run_command("(1234) (12) --quotient H16 --normal") == CommandResult {
      stdout: """
        \{N} (order 1, quotient nonabelian, centre): N
        H₂₈/N (order 3, quotient cyclic, commutator): N, abN, baN
        G/N (order 6, quotient trivial): N, aN, bN, abN, baN, abaN

        """,
    }

    expect run_command("(1234)(5678) (1537)(2846) (256)(478) --normal --quotient centre")
      == CommandResult {
        stdout: """
          \{N} (order 1, quotient nonabelian, centre): N
          H₁₃/N (order 4, quotient cyclic, commutator): N, aN, bN, abN
          G/N (order 12, quotient trivial): N, aN, bN, cN, abN, acN, bcN, cbN, c²N, ac²N, bc²N, cbcN

          """,
      }

    expect run_command("(123) (12) --quotient G --normal")
      == CommandResult { stdout: "G/N (order 1, quotient trivial, centre, commutator): N\n" }
  })
}

test "a subgroup that isn't normal is refused, with a conjugate that's outside it" with scenarios {
  with_tool(() => {
    stderr = "handouts: H₁ is not normal in G: it has h = b, but with x = a, "
      + "xhx⁻¹ = a · b · a³ = a²b is outside it\n"
    expect run_command("(1234) (13) --quotient H₁") == CommandResult { exit_code: 4, stderr }
    expect run_command("(1234) (13) --quotient H1 --normal")
      == CommandResult { exit_code: 4, stderr }
  })
}

test "a label that G lacks is refused, and repeated" with scenarios {
  with_tool(() => {
    stderr = "handouts: G has no subgroup called \"H9\". "
      + "Give a label from its handout, or centre or commutator\n"
    expect run_command("(1234) (13) --quotient H9") == CommandResult { exit_code: 2, stderr }
  })
}

// `run_command` would take a first word such as r=(12) for a variable, so this puts the usual seed
// first.
fn run_lettered(arguments: Str) -> CommandResult { run_command("--seed 1 {arguments}") }

test "the list is in the chosen letters" with scenarios {
  with_tool(() => {
    stdout = """
      \{e} (order 1, quotient nonabelian): e
      H₂ (order 2, quotient abelian, centre, commutator): e, r²
      H₆ (order 4, quotient cyclic): e, r, r², r³
      H₇ (order 4, quotient cyclic): e, s, r², r²s
      H₈ (order 4, quotient cyclic): e, r², rs, sr
      G (order 8, quotient trivial): e, r, s, r², rs, sr, r³, r²s

      """
    expect run_lettered("'r=(1 2 3 4)' 's=(1 3)' --normal") == CommandResult { stdout }
  })
}

test "spaces may surround a letter, and the order given decides between names" with scenarios {
  with_tool(() => {
    stdout = """
      \{e} (order 1, quotient nonabelian, centre): e
      H₄ (order 3, quotient cyclic, commutator): e, r, r²
      G (order 6, quotient trivial): e, s, r, sr, rs, r²

      """
    expect run_lettered("'s = (1 2)' ' r =(1 2 3)' --normal") == CommandResult { stdout }
  })
}

test "the letters may be Greek" with scenarios {
  with_tool(() => {
    stdout = """
      \{e} (order 1, quotient nonabelian, centre): e
      H₈ (order 4, quotient cyclic, commutator): e, τ, σ²τσ, στσ²
      G (order 12, quotient trivial): e, σ, τ, σ², στ, τσ, σ²τ, στσ, τσ², τστ, σ²τσ, στσ²

      """
    expect run_lettered("'σ=2 3 1 4' τ=(12)(34) --normal") == CommandResult { stdout }
  })
}

test "the generators with no chosen letter keep their usual ones" with scenarios {
  with_tool(() => {
    stdout = """
      \{e} (order 1, quotient nonabelian): e
      H₂ (order 2, quotient nonabelian, centre): e, c
      H₈ (order 3, quotient abelian, commutator): e, a, a²
      H₁₂ (order 6, quotient cyclic): e, a, t, a², at, ta
      H₁₃ (order 6, quotient cyclic): e, a, c, a², ac, a²c
      H₁₄ (order 6, quotient cyclic): e, a, a², tc, atc, tac
      G (order 12, quotient trivial): e, a, t, c, a², at, ac, ta, tc, a²c, atc, tac

      """
    expect run_lettered("'(1 2 3)' 't=(1 2)' '(4 5)' --normal") == CommandResult { stdout }
  })
}

test "the cosets are listed in the chosen letters" with scenarios {
  with_tool(() => {
    stdout = """
      \{N} (order 1, quotient abelian, commutator): N
      H₂/N (order 2, quotient cyclic): N, iN
      H₃/N (order 2, quotient cyclic): N, jN
      H₄/N (order 2, quotient cyclic): N, ijN
      G/N (order 4, quotient trivial, centre): N, iN, jN, ijN

      """
    expect run_lettered("'i=(1 2 3 4)(5 6 7 8)' 'j=(1 5 3 7)(2 8 4 6)' --quotient centre --normal")
      == CommandResult { stdout }
  })
}

test "the page is in the chosen letters, and nothing else changes" with scenarios {
  with_tool(() => {
    expect run_lettered("'r=(1 2 3 4)' 's=(1 3)' -o square.html") == CommandResult {}
    square = read_file("square.html") else panic("it was saved")
    expect square.contains("generated by <span id=\"generators\">r = (1 2 3 4), s = (1 3)</span>")
    expect square.split_text("<li><b>").map(item => Text(item.cut('<').0))[1..]
      == ["e", "r", "s", "r²", "rs", "sr", "r³", "r²s"]

    // Greek letters can be told from the English around them.
    greek = run_lettered("'τ=(1234)' 'σ=(13)'").stdout
    expect greek.replace("τ", "r").replace("σ", "s") == square
    expect greek.replace("τ", "a").replace("σ", "b") == run_command("(1234) (13)").stdout
  })
}

test "the refusal of a subgroup that isn't normal is in the chosen letters" with scenarios {
  with_tool(() => {
    stderr = "handouts: H₁ is not normal in G: it has n = h, but with u = x, "
      + "unu⁻¹ = x · h · x³ = x²h is outside it\n"
    expect run_lettered("'x=(1234)' 'h=(13)' --quotient H1")
      == CommandResult { exit_code: 4, stderr }
  })
}

// The square's symmetries other than e and (2 4), which would be seventh.
const six_symmetries: Str = "'(1 2 3 4)' '(1 4 3 2)' '(1 3)(2 4)' '(1 2)(3 4)' '(1 4)(2 3)' '(1 3)'"

test "a refusal's unknown gives way to a generator that's h by its position" with scenarios {
  with_tool(() => {
    stderr = "handouts: H₄ is not normal in G: it has n = g, but with x = a, "
      + "xnx⁻¹ = a · g · b = h is outside it\n"
    for (rest, letter) in [("'(2 4)'", "n"), ("'h=(2 4)'", "n"), ("'(2 4)' () () () ()", "Z")] {
      expect run_command("{six_symmetries} {rest} --quotient H4") == CommandResult {
        exit_code: 4,
        stderr: stderr.replace("n =", "{letter} =").replace("xnx", "x{letter}x"),
      }
    }

    refused = run_command("{six_symmetries} 't=(2 4)' --quotient H4")
    expect refused.exit_code == 4 and refused.stderr.contains("xhx⁻¹ = a · g · b = t")
  })
}

test "a page's unknown gives way to a generator that's h by its position" with scenarios {
  with_tool(() => {
    printed = run_command("{six_symmetries} '(2 4)' --quotient centre").stdout
    expect printed.contains("each n in N") and printed.contains("The inverse of h is h")
    expect printed == run_command("{six_symmetries} 'h=(2 4)' --quotient centre").stdout
  })
}

test "a name that can't be used is repeated, and nothing is written" with scenarios {
  with_tool(() => {
    write_file("old.html", "old")
    for argument in [
      "rho=(1 2 3)", "R=(1 2 3)", "2=(1 2 3)", "=(1 2 3)", "=", "e=(1 2 3)", "s=(1 2 3)",
    ] {
      refused = run_lettered("'{argument}' 's=(1 2)' -o old.html")
      expect refused.exit_code == 2
        and refused.stdout == ""
        and refused.stderr.contains("\"{argument}\"")
    }

    expect read_file("old.html") == "old"
    expect run_lettered("'r=(1 2 3)' 's='") == CommandResult {
      exit_code: 2,
      stderr: "handouts: can't read \"s=\": there has to be a permutation after the =, as in r=(1 2 3)\n",
    }
  })
}

test "two generators in one argument are told to get their own quotes" with scenarios {
  with_tool(() => {
    for argument in ["r=(1 2), s=(2 3)", "r=2 1 3, s=1 3 2", "(1 2), s=(2 3)"] {
      refused = run_lettered("'{argument}'")
      expect refused.exit_code == 2 and refused.stdout == ""
      expect refused.stderr.contains("\"{argument}\"")
      expect refused.stderr.contains("give each permutation its own quotes")
    }
  })
}

test "a clash names both arguments, even if the group would be too large" with scenarios {
  with_tool(() => {
    stderr = "handouts: \"b=(12345)\" and \"(12)\" would both be called b. "
      + "Choose another letter for one of them\n"
    expect run_lettered("'b=(12345)' (12)") == CommandResult { exit_code: 2, stderr }
  })
}

test "the help shows how to choose a letter" with scenarios {
  with_tool(() => {
    expect run_command("--help").stdout.contains("\"r=(1 2 3 4)\"")
  })
}
