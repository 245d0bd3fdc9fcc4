// The list of normal subgroups, from --normal.
import server/scenarios { CommandResult, read_file, run_command }
import ../main { with_tool }

test "the normal subgroups are listed, or saved in a file" with scenarios {
  with_tool(() => {
    stdout = """
      \{e} (order 1, quotient nonabelian): e
      H₂ (order 2, quotient abelian, centre, commutator): e, a²
      H₆ (order 4, quotient cyclic): e, a, a², a³
      H₇ (order 4, quotient cyclic): e, b, a², a²b
      H₈ (order 4, quotient cyclic): e, a², ab, ba
      G (order 8, quotient trivial): e, a, b, a², ab, ba, a³, a²b

      """
    expect run_command("(1234) (13) --normal") == CommandResult { stdout }
    expect run_command("(1234) (13) --normal -o list.txt") == CommandResult {}
    expect read_file("list.txt") == stdout
  })
}

test "the seed and --no-answers don't affect the list" with scenarios {
  with_tool(() => {
    stdout = """
      \{e} (order 1, quotient cyclic, commutator): e
      H₁ (order 2, quotient cyclic): e, b
      H₂ (order 3, quotient cyclic): e, a, a²
      G (order 6, quotient trivial, centre): e, a, b, a², ab, a²b

      """
    expect run_command("(123) (45) --normal") == CommandResult { stdout }
    expect run_command("(123) (45) --normal --seed 5 --no-answers") == CommandResult { stdout }
  })
}

test "with both options, the list is that of the quotient" with scenarios {
  with_tool(() => {
    expect run_command("(1234) (12) --quotient H16 --normal") == CommandResult {
      stdout: """
        \{N} (order 1, quotient nonabelian, centre): N
        H₂₈/N (order 3, quotient cyclic, commutator): N, abN, baN
        G/N (order 6, quotient trivial): N, aN, bN, abN, baN, abaN

        """,
    }

    expect run_command("(1234)(5678) (1537)(2846) (256)(478) --normal --quotient centre")
      == CommandResult {
        stdout: """
          \{N} (order 1, quotient nonabelian, centre): N
          H₁₃/N (order 4, quotient cyclic, commutator): N, aN, bN, abN
          G/N (order 12, quotient trivial): N, aN, bN, cN, abN, acN, bcN, cbN, c²N, ac²N, bc²N, cbcN

          """,
      }

    expect run_command("(123) (12) --quotient G --normal")
      == CommandResult { stdout: "G/N (order 1, quotient trivial, centre, commutator): N\n" }
  })
}

test "a generator that's repeated, or is the identity, uses up a letter" with scenarios {
  with_tool(() => {
    stdout = """
      \{e} (order 1, quotient nonabelian, centre): e
      H₄ (order 3, quotient cyclic, commutator): e, a, a²
      G (order 6, quotient trivial): e, a, d, a², ad, da

      """
    expect run_command("'(1 2 3)' () '[2,3,1]' '2 1' --normal") == CommandResult { stdout }
  })
}

test "twenty generators are numbered" with scenarios {
  with_tool(() => {
    stdout = """
      \{e} (order 1, quotient nonabelian, centre): e
      H₄ (order 3, quotient cyclic, commutator): e, g₁, g₁²
      G (order 6, quotient trivial): e, g₁, g₂₀, g₁², g₁g₂₀, g₂₀g₁

      """
    expect run_command("'(1 2 3)' {"() ".repeat(18)}'(1 2)' --normal") == CommandResult { stdout }
  })
}

test "a repeated product is bracketed only where that's shorter" with scenarios {
  with_tool(() => {
    stdout = """
      \{e} (order 1, quotient nonabelian): e
      H₇ (order 2, quotient nonabelian, centre): e, (ab)³
      H₈ (order 3, quotient abelian, commutator): e, abab, baba
      H₁₂ (order 6, quotient cyclic): e, a, bab, abab, baba, ababa
      H₁₃ (order 6, quotient cyclic): e, b, aba, abab, baba, babab
      H₁₄ (order 6, quotient cyclic): e, ab, ba, abab, baba, (ab)³
      G (order 12, quotient trivial): e, a, b, ab, ba, aba, bab, abab, baba, ababa, babab, (ab)³

      """
    expect run_command("'(2 6)(3 5)' '(1 2)(3 6)(4 5)' --normal") == CommandResult { stdout }
  })
}
