import ./samples { Sample }

fn compacted(spelled_out: Str) -> Text {
  word_text(spelled_out.bytes.map(letter => Int(letter - 'a')), ["a", "b", "c"])
}

expect compacted("abc") == "abc"
expect compacted("aaab") == "a³b"
expect compacted("aaaaaaaaaaaa") == "a¹²"
expect compacted("abab") == "abab"
expect compacted("abababa") == "(ab)³a"
expect compacted("caabaab") == "c(a²b)²"

test "the names in S3" {
  s3 = Sample.s3.group()
  expect s3.elements().map(x => name(s3, x)) == ["e", "a", "b", "a²", "ab", "ba"]
}

test "the order of the generators decides between equally short names, and not their letters" {
  d4 = Sample.d4.lettered("τσ")
  expect list_text(d4, d4.elements()) == "e, τ, σ, τ², τσ, στ, τ³, τ²σ"
}

// Undoes the powers and brackets.
fn written_out(text: Str) -> Text {
  var open: List<Text> = [""], factor = "", power = 0
  for char in "{text} ".chars {
    if "⁰¹²³⁴⁵⁶⁷⁸⁹".char_list().find(char) is some(digit) {
      power = power * 10 + digit
      continue
    }

    open[open.size - 1].add(factor.repeat(max(power, 1)))
    power = 0
    factor = if char == ')' { open.pop() else panic("no open bracket") } else { "{char}" }
    if char == '(' { open.push(replace(edit factor, "")[1..]) }
  }

  open.join("(")
}

type Letter = a | b | c

test "powers and brackets never change a word" (runs: List<(List<Letter>, u8)>) {
  var word = ""
  for (block, repeats) in runs.first_items(4) {
    word.add(block.first_items(4).map(letter => letter.name).join("").repeat(repeats % 13))
  }

  expect written_out(compacted(word)) == word
}
