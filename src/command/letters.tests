// The generators' letters and the unknowns, on pages, in lists and in messages.
import server/scenarios { CommandResult, read_file, run_command }
import ../main { run_lettered, with_tool }

test "the list is in the chosen letters" with scenarios {
  with_tool(() => {
    stdout = """
      \{e} (order 1, quotient nonabelian): e
      H₂ (order 2, quotient abelian, centre, commutator): e, r²
      H₆ (order 4, quotient cyclic): e, r, r², r³
      H₇ (order 4, quotient cyclic): e, s, r², r²s
      H₈ (order 4, quotient cyclic): e, r², rs, sr
      G (order 8, quotient trivial): e, r, s, r², rs, sr, r³, r²s

      """
    expect run_lettered("'r=(1 2 3 4)' 's=(1 3)' --normal") == CommandResult { stdout }
  })
}

test "spaces may surround a letter, and the order given decides between names" with scenarios {
  with_tool(() => {
    stdout = """
      \{e} (order 1, quotient nonabelian, centre): e
      H₄ (order 3, quotient cyclic, commutator): e, r, r²
      G (order 6, quotient trivial): e, s, r, sr, rs, r²

      """
    expect run_lettered("'s = (1 2)' ' r =(1 2 3)' --normal") == CommandResult { stdout }
  })
}

test "the letters may be Greek" with scenarios {
  with_tool(() => {
    stdout = """
      \{e} (order 1, quotient nonabelian, centre): e
      H₈ (order 4, quotient cyclic, commutator): e, τ, σ²τσ, στσ²
      G (order 12, quotient trivial): e, σ, τ, σ², στ, τσ, σ²τ, στσ, τσ², τστ, σ²τσ, στσ²

      """
    expect run_lettered("'σ=2 3 1 4' τ=(12)(34) --normal") == CommandResult { stdout }
  })
}

test "the generators with no chosen letter keep their usual ones" with scenarios {
  with_tool(() => {
    stdout = """
      \{e} (order 1, quotient nonabelian): e
      H₂ (order 2, quotient nonabelian, centre): e, c
      H₈ (order 3, quotient abelian, commutator): e, a, a²
      H₁₂ (order 6, quotient cyclic): e, a, t, a², at, ta
      H₁₃ (order 6, quotient cyclic): e, a, c, a², ac, a²c
      H₁₄ (order 6, quotient cyclic): e, a, a², tc, atc, tac
      G (order 12, quotient trivial): e, a, t, c, a², at, ac, ta, tc, a²c, atc, tac

      """
    expect run_lettered("'(1 2 3)' 't=(1 2)' '(4 5)' --normal") == CommandResult { stdout }
  })
}

test "the cosets are listed in the chosen letters" with scenarios {
  with_tool(() => {
    stdout = """
      \{N} (order 1, quotient abelian, commutator): N
      H₂/N (order 2, quotient cyclic): N, iN
      H₃/N (order 2, quotient cyclic): N, jN
      H₄/N (order 2, quotient cyclic): N, ijN
      G/N (order 4, quotient trivial, centre): N, iN, jN, ijN

      """
    expect run_lettered("'i=(1 2 3 4)(5 6 7 8)' 'j=(1 5 3 7)(2 8 4 6)' --quotient centre --normal")
      == CommandResult { stdout }
  })
}

test "the page is in the chosen letters, and nothing else changes" with scenarios {
  with_tool(() => {
    expect run_lettered("'r=(1 2 3 4)' 's=(1 3)' -o square.html") == CommandResult {}
    square = read_file("square.html") else panic("it was saved")
    expect square.contains("generated by <span id=\"generators\">r = (1 2 3 4), s = (1 3)</span>")
    expect square.split_text("<li><b>").map(item => Text(item.cut('<').0))[1..]
      == ["e", "r", "s", "r²", "rs", "sr", "r³", "r²s"]

    // Greek letters can be told from the English around them.
    greek = run_lettered("'τ=(1234)' 'σ=(13)'").stdout
    expect greek.replace("τ", "r").replace("σ", "s") == square
    expect greek.replace("τ", "a").replace("σ", "b") == run_command("(1234) (13)").stdout
  })
}

test "the refusal of a subgroup that isn't normal is in the chosen letters" with scenarios {
  with_tool(() => {
    stderr = "handouts: H₁ is not normal in G: it has n = h, but with u = x, "
      + "unu⁻¹ = x · h · x³ = x²h is outside it\n"
    expect run_lettered("'x=(1234)' 'h=(13)' --quotient H1")
      == CommandResult { exit_code: 4, stderr }
  })
}

// The square's symmetries other than e and (2 4), which would be seventh.
const six_symmetries: Str = "'(1 2 3 4)' '(1 4 3 2)' '(1 3)(2 4)' '(1 2)(3 4)' '(1 4)(2 3)' '(1 3)'"

test "a refusal's unknown gives way to a generator that's h by its position" with scenarios {
  with_tool(() => {
    stderr = "handouts: H₄ is not normal in G: it has n = g, but with x = a, "
      + "xnx⁻¹ = a · g · b = h is outside it\n"
    for (rest, letter) in [("'(2 4)'", "n"), ("'h=(2 4)'", "n"), ("'(2 4)' () () () ()", "Z")] {
      expect run_command("{six_symmetries} {rest} --quotient H4") == CommandResult {
        exit_code: 4,
        stderr: stderr.replace("n =", "{letter} =").replace("xnx", "x{letter}x"),
      }
    }

    refused = run_command("{six_symmetries} 't=(2 4)' --quotient H4")
    expect refused.exit_code == 4 and refused.stderr.contains("xhx⁻¹ = a · g · b = t")
  })
}

test "a page's unknown gives way to a generator that's h by its position" with scenarios {
  with_tool(() => {
    printed = run_command("{six_symmetries} '(2 4)' --quotient centre").stdout
    expect printed.contains("each n in N") and printed.contains("The inverse of h is h")
    expect printed == run_command("{six_symmetries} 'h=(2 4)' --quotient centre").stdout
  })
}

test "the help shows how to choose a letter" with scenarios {
  with_tool(() => {
    expect run_command("--help").stdout.contains("\"r=(1 2 3 4)\"")
  })
}

test "e may be chosen for the identity, and for nothing else" with scenarios {
  with_tool(() => {
    expect run_lettered("'e=()' --normal")
      == CommandResult { stdout: "G (order 1, quotient trivial, centre, commutator): e\n" }

    stderr = "handouts: can't use \"e=(1 2)\": e is the identity's name. Choose another letter\n"
    expect run_lettered("'(1 2 3)' 'e=(1 2)'") == CommandResult { exit_code: 2, stderr }
  })
}
