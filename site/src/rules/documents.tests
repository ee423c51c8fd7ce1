import ./sample

fn extras_for(role: Str, workplace: Str) -> List<Document> {
  var answers = Answers()
  answers.set(:role, role)
  answers.set(:workplace, workplace)
  found = that_apply(answers)
  expect found[..4] == [:offer, :emergency, :tax, :payroll]
  found[4..]
}

test "the role adds documents to the four that everyone signs" {
  expect extras_for("packer", "office") == []
  expect extras_for("support", "office") == []
  expect extras_for("roaster", "office") == [:secrets]
  expect extras_for("developer", "office") == [:secrets]
  expect extras_for("driver", "office") == [:vehicle]
  expect extras_for("account_manager", "office") == [:secrets, :vehicle]
}

test "so does the workplace" {
  expect extras_for("packer", "roastery") == [:safety]
  expect extras_for("packer", "home") == [:remote]
  expect extras_for("packer", "hybrid") == [:safety, :remote]
}

test "a document applies until it's ruled out" {
  expect extras_for("", "") == [:secrets, :safety, :vehicle, :remote]
  expect extras_for("packer", "") == [:safety, :remote]
}

test "the pay method chooses a clause" {
  var answers = sample.all_answers()
  expect Document.payroll.blanks(answers).has(:bank)
  answers.set(:pay_method, "paper_check")
  expect Document.payroll.wording(answers).sections.map(section => section.body) == [
    "I, Maya Okafor, ask Larkspur Coffee Roasters to pay my wages by paper check.",
    "Mail each check to me at 418 Alder Street, Portland, OR 97214.",
    "My first payday is January 20, 2027. Send each pay statement to maya@example.com.",
    "This holds until I replace it, at least five working days before a payday.",
  ]
}

test "every fact is asked somewhere" {
  for fact in Fact.all { expect not that_ask(fact, sample.all_answers()).is_empty() }
}

test "a document names its signer, asks what decides it, and asks nothing twice" {
  for document in Document.all {
    blanks = document.blanks(sample.all_answers())
    expect blanks.has(:legal_name) and Set.of(blanks).size == blanks.size
    if document.only_if is some(condition) { expect blanks.has(condition.fact) }
    expect document.gaps(sample.all_answers()).is_empty()
  }
}

// This goes by the finished text alone: it's what a plain answer gives, with one stop for two.
test "whatever an answer ends in, it's there whole, and no sentence gains or loses a full stop" {
  (fact, ending) = (each(Fact.all), each(".", ". ", ".\u{200b}", "...", ".)", "!", ","))
  var plain = sample.all_answers()
  plain.set(:pay_method, each("deposit", "paper_check"))
  plain.set(fact, "Qx")
  var answers = copy plain
  answers.set(fact, "Qx{ending}")
  reading = answers.reading(fact)
  at_end = if reading.ends_with(".") { reading } else { "{reading}." }
  for document in Document.all {
    expect document.wording(answers).sections.map(section => section.body)
      == document.wording(plain).sections.map(
        section => section.body.replace("Qx.", "¶").replace("Qx", reading).replace("¶", at_end)
      )
  }
}
