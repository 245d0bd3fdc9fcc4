// These tests run the real main on a simulated machine.
import server/scenarios { CommandResult, run_command }

fn with_tool(scene: fn()) { scenarios.run(main, autostart: false, scene) }

test "permutations are printed as cycles" with scenarios {
  with_tool(() => {
    expect run_command("2,3,1 (21)") == CommandResult { stdout: "(1 2 3)\n(1 2)\n" }
  })
}

test "a mistake names the permutation that it's in" with scenarios {
  with_tool(() => {
    expect run_command("(12) (1,2,1)") == CommandResult {
      exit_code: 2,
      stderr: "handouts: can't read \"(1,2,1)\": 1 appears twice\n",
    }

    expect run_command("").exit_code == 2
    expect run_command("--help").stdout.contains("usage")
  })
}
