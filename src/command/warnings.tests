// The warning that a diagram is too small to read.
import server/scenarios { CommandResult, read_file, run_command }
import ../main { with_tool }

// Their diagram's names print in 1.8-point type.
const five_swaps: Str = "'(1 2)' '(3 4)' '(5 6)' '(7 8)' '(9 10)'"

const size_warning: Str = "handouts: the diagram's names will be too small to read on paper, "
  + "but the list of subgroups has the same in words\n"

test "a diagram that can't be read on paper is written, with a warning" with scenarios {
  with_tool(() => {
    expect run_command("{five_swaps} -o big.html") == CommandResult { stderr: size_warning }
    stdout = read_file("big.html") else panic("it was saved")
    expect stdout.contains("G has 374 subgroups.")
    expect run_command(five_swaps) == CommandResult { stdout, stderr: size_warning }
  })
}

test "the warning goes by the diagram that's on the page, G's or a quotient's" with scenarios {
  with_tool(() => {
    expect run_command("(1234) (12) (56) -o a.html") == CommandResult {}  // 6.2 points
    expect run_command("(1234) (12) (56) --quotient e -o a.html")
      == CommandResult { stderr: size_warning }
    expect run_command("{five_swaps} --quotient G -o a.html") == CommandResult {}
  })
}

test "a list never warns, and neither does a run that fails" with scenarios {
  with_tool(() => {
    expect run_command("{five_swaps} --normal -o list.txt") == CommandResult {}
    expect run_command("{five_swaps} --quotient e --normal -o list.txt") == CommandResult {}

    stderr = "handouts: can't write the handout: \"nowhere/a.html\": no such file or folder\n"
    expect run_command("{five_swaps} -o nowhere/a.html") == CommandResult { exit_code: 3, stderr }
  })
}
