#!/bin/sh
# Tests the output and exit codes of the built program, $PROGRAM. It runs in an empty folder.
set -eu

expect_exit() {
  expected_code=$1
  shift
  code=0
  "$PROGRAM" "$@" > out 2> err || code=$?
  [ "$code" = "$expected_code" ] || { echo "expected $expected_code, got $code: $(cat err)"; exit 1; }
}

# The examples in README.md.
expect_exit 0 "(1 2 3 4)" "(1 3)" -o square.html
grep -qF 'A group of order 8' square.html
grep -qF 'Worked answers' square.html
expect_exit 0 "2 3 1 4" "2 1 4 3" --seed 7 --no-answers -o students.html
grep -qF 'A group of order 12' students.html
[ "$(grep -cF 'Worked answers' students.html)" = 0 ]
expect_exit 0 "(1 2 3 4)" "(1 3)" --normal
grep -qxF 'H₂ (order 2, quotient abelian, centre, commutator): e, a²' out
expect_exit 0 "(1 2 3 4)" "(1 3)" --quotient H2 -o quotient.html
grep -qF 'A quotient G/N of order 4' quotient.html
expect_exit 0 "r=(1 2 3 4)" "s=(1 3)" -o lettered.html
grep -qF 'r = (1 2 3 4), s = (1 3)' lettered.html
expect_exit 0 "σ=2 3 1 4" "(1 2)(3 4)" --normal
grep -qF 'e, b, σ²bσ, σbσ²' out

expect_exit 2 "rho=(1 2 3)" "s=(1 2)" -o refused.html
grep -qF 'rho=(1 2 3)' err
[ ! -e refused.html ]
expect_exit 2 "$(printf '\317=(1 2)')"
expect_exit 1 "(1 2 3 4 5)" "(1 2)"
grep -qF 'more than 60 elements' err
expect_exit 2 "(1 2"
grep -qF brackets err
expect_exit 2 "$(printf '(1 \377)')"
expect_exit 3 "(1 2)" -o missing/out.html
expect_exit 2 "(1 2 3 4)" "(1 3)" --quotient H9
grep -qF H9 err
expect_exit 4 "(1 2 3 4)" "(1 3)" --quotient H₁
grep -qF 'not normal' err

# About the longest argument that a command can be given: 300 cycles of 60 points.
longest=$(seq 18000 | xargs -n 60 | sed 's/.*/(&)/' | tr -d '\n')
expect_exit 0 "$longest"
grep -qF 'A group of order 60' out
expect_exit 0 "$longest" --quotient H1
grep -qF 'A quotient G/N of order 30' out
expect_exit 0 "ω=$longest" --quotient H1
grep -qF '<b>ω²⁹N</b>' out

# The most normal subgroups.
expect_exit 0 "(1 2)" "(3 4)" "(5 6)" "(7 8)" "(9 10)" --quotient e --normal
[ "$(wc -l < out)" -eq 374 ]

# The widest diagram gets a warning, unless the page can't be written.
expect_exit 0 "(1 2)" "(3 4)" "(5 6)" "(7 8)" "(9 10)" -o big.html
grep -qF 'too small' err
code=0
"$PROGRAM" "(1 2)" "(3 4)" "(5 6)" "(7 8)" "(9 10)" > /dev/full 2> err || code=$?
[ "$code" = 3 ]
[ "$(grep -cF 'too small' err)" = 0 ]

# Thousands of generators.
expect_exit 0 $(seq 5000 | sed 's/.*/(12345) (12)(34)/')
grep -qF 'G has 59 subgroups.' out
expect_exit 0 $(seq 2500 | sed 's/.*/(12345) (678) (12)(35)(67) (9,10)/') --quotient commutator
grep -qF 'The inverse of g₁₀₀₀₀ is g₄' out
expect_exit 0 $(seq 5000 | sed 's/.*/x=(12345) (12)(34)/')
grep -qF '<b>xg₂</b>' out
grep -qF 'row u and column v' out
expect_exit 1 $(seq 20000 | sed 's/.*/(&,99999)/')
