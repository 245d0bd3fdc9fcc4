// What's refused, with which message and exit code.
import server/scenarios { CommandResult, read_file, run_command, write_file }
import ../main { run_lettered, with_tool }

test "a refusal leaves an earlier handout alone" with scenarios {
  with_tool(() => {
    write_file("old.html", "old")
    expect run_command("(12345) (12) -o old.html").exit_code == 1
    expect run_command("(11) -o old.html").exit_code == 2
    expect run_command("(12345) (12) --quotient G --normal -o old.html").exit_code == 1
    expect run_command("(123) (12) --quotient H5 -o old.html").exit_code == 2
    expect run_command("(123) (12) --quotient H1 -o old.html").exit_code == 4
    expect read_file("old.html") == "old"
  })
}

test "a file that can't be written is reported" with scenarios {
  with_tool(() => {
    stderr = "handouts: can't write the handout: \"nowhere/a.html\": no such file or folder\n"
    expect run_command("(12) -o nowhere/a.html") == CommandResult { exit_code: 3, stderr }
    expect run_command("'(1 2)' --normal -o nowhere/a.html")
      == CommandResult { exit_code: 3, stderr }
  })
}

test "a group of more than sixty elements is refused" with scenarios {
  with_tool(() => {
    stderr = "handouts: these permutations make more than 60 elements\n"
    expect run_command("(12345) (12)") == CommandResult { exit_code: 1, stderr }
    expect run_command("'(1 2 3 4 5)' '(1 2)'") == CommandResult { exit_code: 1, stderr }
  })
}

test "a mistake names the permutation that it's in" with scenarios {
  with_tool(() => {
    expect run_command("(12) (1,2,1)") == CommandResult {
      exit_code: 2,
      stderr: "handouts: can't read \"(1,2,1)\": 1 appears twice\n",
    }

    expect run_command("").exit_code == 2
    expect run_command("--help").stdout.contains("usage")
  })
}

test "two generators in one argument are told to get their own quotes" with scenarios {
  with_tool(() => {
    for argument in ["r=(1 2), s=(2 3)", "r=2 1 3, s=1 3 2", "(1 2), s=(2 3)"] {
      refused = run_lettered("'{argument}'")
      expect refused.exit_code == 2 and refused.stdout == ""
      expect refused.stderr.contains("\"{argument}\"")
      expect refused.stderr.contains("give each permutation its own quotes")
    }
  })
}

test "a name that can't be used is repeated, and nothing is written" with scenarios {
  with_tool(() => {
    write_file("old.html", "old")
    for argument in [
      "rho=(1 2 3)", "R=(1 2 3)", "2=(1 2 3)", "=(1 2 3)", "=", "e=(1 2 3)", "s=(1 2 3)",
    ] {
      refused = run_lettered("'{argument}' 's=(1 2)' -o old.html")
      expect refused.exit_code == 2
        and refused.stdout == ""
        and refused.stderr.contains("\"{argument}\"")
    }

    expect read_file("old.html") == "old"
    expect run_lettered("'r=(1 2 3)' 's='") == CommandResult {
      exit_code: 2,
      stderr: "handouts: can't read \"s=\": there has to be a permutation after the =, as in r=(1 2 3)\n",
    }
  })
}

test "a clash names both arguments, even if the group would be too large" with scenarios {
  with_tool(() => {
    stderr = "handouts: \"b=(12345)\" and \"(12)\" would both be called b. "
      + "Choose another letter for one of them\n"
    expect run_lettered("'b=(12345)' (12)") == CommandResult { exit_code: 2, stderr }
    expect run_lettered("'b=(1 2 3)' '(1 2)'") == CommandResult {
      exit_code: 2,
      stderr: stderr.replace("(12345)", "(1 2 3)").replace("(12)", "(1 2)"),
    }
  })
}

test "a label that G lacks is refused, and repeated" with scenarios {
  with_tool(() => {
    stderr = "handouts: G has no subgroup called \"H9\". "
      + "Give a label from its handout, or centre or commutator\n"
    expect run_command("(1234) (13) --quotient H9") == CommandResult { exit_code: 2, stderr }
  })
}

test "a subgroup that isn't normal is refused, with a conjugate that's outside it" with scenarios {
  with_tool(() => {
    stderr = "handouts: H₁ is not normal in G: it has h = b, but with x = a, "
      + "xhx⁻¹ = a · b · a³ = a²b is outside it\n"
    expect run_command("(1234) (13) --quotient H₁") == CommandResult { exit_code: 4, stderr }
    expect run_command("(1234) (13) --quotient H1 --normal")
      == CommandResult { exit_code: 4, stderr }
  })
}
