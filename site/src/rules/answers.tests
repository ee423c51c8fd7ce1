test "an answer is empty, then mistaken while it's half typed, and then given" {
  var answers = Answers()
  expect answers.reading(:phone) == "________"
  expect not answers.has(:phone) and not answers.is_mistaken(:phone)

  answers.set(:phone, "503  555")
  expect answers.reading(:phone) == "503 555"
  expect not answers.has(:phone) and answers.is_mistaken(:phone)

  answers.set(:phone, "503  5550142")
  expect answers.reading(:phone) == "(503) 555-0142"
  expect answers.has(:phone) and not answers.is_mistaken(:phone)
}

test "a choice reads as its phrase, and has to be one of those offered" {
  expect Fact.role.spell("driver") == "Delivery Driver"
  expect Fact.role.spell(each("", "pilot", "home")) is none
}

test "just the facts that are choices offer any" {
  for fact in Fact.all { expect (fact.kind == :choice) == (fact.choices().size >= 2) }
}

test "nothing answers a question with an empty blank" {
  for fact in Fact.all {
    expect fact.spell("") is none and fact.spell(empty_blank) is none
  }
}

test "spaces of any kind are no answer, and read as an empty blank" {
  var answers = Answers()
  spaces = each(" ", "\t\n", "\u{a0}", "\u{3000}", "\u{200b}", "\u{2060}", "\u{feff}")
  for fact in Fact.all {
    answers.set(fact, spaces)
    expect not answers.has(fact) and answers.reading(fact) == "________"
  }
}

test "typing an answer just as it's spelled changes nothing" (fact: Fact, typed: Text) {
  spelled = fact.spell(typed) else return
  expect fact.kind == :choice or fact.spell(spelled) == spelled
}

test "a condition is undecided until its fact is answered" {
  var answers = Answers()
  expect answers.meets(:drives) is none
  answers.set(:role, "driver")
  expect answers.meets(:drives) == true and answers.meets(:sees_secrets) == false
  expect answers.meets(:works_at_home) is none
}
