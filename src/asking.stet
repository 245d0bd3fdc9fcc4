// Sets the exercises that ask for a counterexample. Every one of them comes from here, so the rule
// on when to ask is stated once.
import random
import ./counterexample_answers
import ./counterexamples
import ./exercises { Exercise }
import ./lattice { Lattice }
import ./names { group_name }
import ./quotient { Quotient }
import ./quotient_counterexamples
import ./quotient_exercises

// What statements may be about: a group with its subgroups, or how a quotient comes from G.
pub trait Topic {
  type Statement: Copy + Equal
  type Example

  statements(self) -> List<Self.Statement>
    claim every statement: Self.Statement { result.count_of(statement) == 1 }

  spec is_true(self, statement: Self.Statement) -> Bool
  spec is_genuine(self, example: Self.Example) -> Bool

  find(self, statement: Self.Statement, edit rng: random.Rng) -> Self.Example?
    claim (result is none) == @is_true(statement)
    claim if result is some(example) { @is_genuine(example) }

  question(self, statement: Self.Statement) -> Text

  answer(self, example: Self.Example) -> List<Text>
    proved require @is_genuine(example)
}

pub fn ask_for_counterexamples<T: Topic>(topic: T, edit rng: random.Rng) -> List<Exercise> {
  // A counterexample is asked for whenever there is one, and never to a statement that's true.
  claim result.map(exercise => exercise.question)
    == topic.statements().filter(each => not topic.is_true(each)).map(each => topic.question(each))

  var chosen = List<Exercise>()
  for done, statement in topic.statements() {
    invariant chosen.map(exercise => exercise.question)
      == topic.statements()[..done]
        .filter(each => not topic.is_true(each))
        .map(each => topic.question(each))

    if topic.find(statement, edit rng) is some(example) {
      chosen.push(Exercise { question: topic.question(statement), answer: topic.answer(example) })
    }
  }

  chosen
}

// `setting` says where to look, as in " in G/N", or is empty.
fn question_about(setting: Str, statement: Str) -> Text {
  "Find a counterexample{setting} to this statement: “{statement}”"
}

pub Lattice is Topic {
  Statement = counterexamples.Statement
  Example = counterexamples.Counterexample

  fn statements(self) -> List<Self.Statement> { counterexamples.Statement.all }

  spec fn is_true(self, statement: Self.Statement) -> Bool {
    counterexamples.is_true_of(@group, statement)
  }

  spec fn is_genuine(self, example: Self.Example) -> Bool {
    counterexamples.is_genuine(self, example)
  }

  fn find(self, statement: Self.Statement, edit rng: random.Rng) -> Self.Example? {
    counterexamples.find(self, statement, edit rng)
  }

  fn question(self, statement: Self.Statement) -> Text {
    question_about(" in {group_name(@group)}", statement.text(@group))
  }

  fn answer(self, example: Self.Example) -> List<Text> {
    counterexample_answers.explain(self, example)
  }
}

pub Quotient is Topic {
  Statement = quotient_counterexamples.Statement
  Example = quotient_counterexamples.Counterexample

  fn statements(self) -> List<Self.Statement> { quotient_counterexamples.Statement.all }

  spec fn is_true(self, statement: Self.Statement) -> Bool {
    quotient_counterexamples.is_true_of(self, statement)
  }

  spec fn is_genuine(self, example: Self.Example) -> Bool {
    quotient_counterexamples.is_genuine(self, example)
  }

  fn find(self, statement: Self.Statement, edit rng: random.Rng) -> Self.Example? {
    quotient_counterexamples.find(self, statement, edit rng)
  }

  fn question(self, statement: Self.Statement) -> Text {
    question_about("", statement.text(@whole.group))
  }

  fn answer(self, example: Self.Example) -> List<Text> { quotient_exercises.explain(self, example) }
}
