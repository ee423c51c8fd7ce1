import unicode
import ./documents { Document }
import ./sample

test "an answer is empty, then mistaken while it's half typed, and then given" {
  var answers = Answers()
  expect answers.reading(:phone) == "________"
  expect not answers.has(:phone) and not answers.is_mistaken(:phone)

  answers.set(:phone, "503  555")
  expect answers.reading(:phone) == "503 555"
  expect not answers.has(:phone) and answers.is_mistaken(:phone)

  answers.set(:phone, "503  5550142")
  expect answers.reading(:phone) == "(503) 555-0142"
  expect answers.has(:phone) and not answers.is_mistaken(:phone)
}

test "a choice reads as its phrase, and has to be one of those offered" {
  expect Fact.role.spell("driver") == "Delivery Driver"
  expect Fact.role.spell(each("", "pilot", "home")) is none
}

test "just the facts that are choices offer any" {
  for fact in Fact.all { expect (fact.kind == :choice) == (fact.choices().size >= 2) }
}

test "nothing answers a question with an empty blank" {
  for fact in Fact.all {
    expect fact.spell("") is none and fact.spell(empty_blank) is none
  }
}

test "spaces of any kind are no answer, and read as an empty blank" {
  var answers = Answers()
  spaces = each(" ", "\t\n", "\u{a0}", "\u{3000}", "\u{200b}", "\u{2060}", "\u{feff}")
  for fact in Fact.all {
    answers.set(fact, spaces)
    expect not answers.has(fact) and answers.reading(fact) == "________"
  }
}

test "typing an answer just as it's spelled changes nothing" (fact: Fact, typed: Text) {
  spelled = fact.spell(typed) else return
  expect fact.kind == :choice or fact.spell(spelled) == spelled
}

test "a condition is undecided until its fact is answered" {
  var answers = Answers()
  expect answers.meets(:drives) is none
  answers.set(:role, "driver")
  expect answers.meets(:drives) == true and answers.meets(:sees_secrets) == false
  expect answers.meets(:works_at_home) is none
}

// Those that Unicode calls invisible. Thousands more are only reserved, so a few stand for them.
pub fn invisible_characters() -> List<Char> {
  var found = List<Char>()
  for code in 0..0xe1000 {
    c = Char.of(code) else continue
    if unicode.is_default_ignorable(c) and (unicode.category(c) != :unassigned or code % 64 == 0) {
      found.push(c)
    }
  }

  expect found.size > 400
  found
}

test "no invisible character changes how a plain answer reads, or what's worked out from it" {
  plain = sample.all_answers()
  for c in invisible_characters() {
    var pasted = copy plain
    for fact in Fact.all {
      typed = plain.typed(fact)
      if fact.kind != :choice { pasted.set(fact, "{c}{typed[..1]}{c}{typed[1..]}{c} {c}{c}") }
      expect pasted.has(fact) and pasted.reading(fact) == plain.reading(fact)
    }

    for document in Document.all { expect document.wording(pasted) == document.wording(plain) }
  }
}

test "an answer with nothing to see in it is an empty blank" {
  controls = List.filled_by(0xa0, code => Char(code)).filter(c => unicode.category(c) == :control)
  var answers = Answers()
  for c in invisible_characters() + controls {
    for fact in Fact.all {
      answers.set(fact, "{c}{c}\u{a0}{c}")
      expect not answers.has(fact) and not answers.is_mistaken(fact)
      expect answers.reading(fact) == "________"
    }
  }
}

test "in any script, a reading has no control or mark of direction" (fact: Fact, typed: Text) {
  marks = "\x01\u{92}\u{61c}\u{200e}\u{200f}\u{202a}\u{202b}\u{202c}\u{202d}\u{202e}"
    + "\u{2066}\u{2067}\u{2068}\u{2069}"
  var answers = Answers()
  for mark in marks.chars {
    answers.set(fact, "{typed}{mark}é{mark}ש{mark}李{mark}{typed}")
    expect not answers.reading(fact).contains("{mark}")
  }
}

// These are Persian, Sinhala, Japanese and Mongolian.
test "a name keeps the invisible characters that shape its letters" {
  name = each("علی\u{200c}رضا", "ශ්\u{200d}රී", "葛\u{e0100}城", "ᠰᠠᠷ\u{180e}ᠠ")
  expect Fact.legal_name.spell(name) == name
}

test "punctuation alone answers no question" {
  marks: List<Text> = ["", " ", "+", "-", "$", ".", ",", "(", ")", "/", "@", "_"]
  typed = each(marks) + each(marks) + each(marks)
  for fact in Fact.all { expect fact.spell(typed) is none }
}
