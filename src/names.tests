import ./samples { Sample }

fn compacted(spelled_out: Str) -> Text {
  word_text(spelled_out.bytes.map(letter => Int(letter - 'a')), 3)
}

expect compacted("abc") == "abc"
expect compacted("aaab") == "a³b"
expect compacted("aaaaaaaaaaaa") == "a¹²"
expect compacted("abab") == "abab"
expect compacted("abababa") == "(ab)³a"
expect compacted("caabaab") == "c(a²b)²"

expect generator_name(4, 5) == "f"
expect generator_name(18, 19) == "w"
expect generator_name(0, 20) == "g₁" and generator_name(19, 20) == "g₂₀"

test "the names in S3" {
  s3 = group.generate(Sample.s3.generators())
  expect s3.elements().map(x => name(s3, x)) == ["e", "a", "b", "a²", "ab", "ba"]
}

// Undoes the powers and brackets.
fn written_out(text: Str) -> Text {
  var open: List<Text> = [""], factor = "", power = 0
  for char in "{text} ".chars {
    if "⁰¹²³⁴⁵⁶⁷⁸⁹".char_list().find(char) is some(digit) {
      power = power * 10 + digit
      continue
    }

    open[open.size - 1].add(factor.repeat(max(power, 1)))
    power = 0
    factor = if char == ')' { open.pop() else panic("no open bracket") } else { "{char}" }
    if char == '(' { open.push(replace(edit factor, "")[1..]) }
  }

  open.join("(")
}

type Letter = a | b | c

test "powers and brackets never change a word" (runs: List<(List<Letter>, u8)>) {
  var word = ""
  for (block, repeats) in runs.first_items(4) {
    word.add(block.first_items(4).map(letter => letter.name).join("").repeat(repeats % 13))
  }

  expect written_out(compacted(word)) == word
}
