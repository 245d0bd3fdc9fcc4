// These tests run the real main on a simulated machine.
import server/scenarios { CommandResult, run_command }

fn with_tool(scene: fn()) { scenarios.run(main, autostart: false, scene) }

test "the group's elements are listed" with scenarios {
  with_tool(() => {
    expect run_command("2,3,1") == CommandResult { stdout: "()\n(1 2 3)\n(1 3 2)\n" }
  })
}

test "a group of more than sixty elements is refused" with scenarios {
  with_tool(() => {
    stderr = "handouts: these permutations make more than 60 elements\n"
    expect run_command("(12345) (12)") == CommandResult { exit_code: 1, stderr }
  })
}

test "a mistake names the permutation that it's in" with scenarios {
  with_tool(() => {
    expect run_command("(12) (1,2,1)") == CommandResult {
      exit_code: 2,
      stderr: "handouts: can't read \"(1,2,1)\": 1 appears twice\n",
    }

    expect run_command("").exit_code == 2
    expect run_command("--help").stdout.contains("usage")
  })
}
