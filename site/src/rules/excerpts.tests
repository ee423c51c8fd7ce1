import ./sample

test "every quote in the margin is in its document, letter for letter" {
  var answers = sample.all_answers()
  ending = each("", ".")
  for fact in Fact.all {
    if fact.kind != :choice { answers.set(fact, "{answers.typed(fact)}{ending}") }
  }

  for document in Document.all {
    for fact in document.questions(answers) {
      excerpt = around(fact, document, answers) else panic("the document uses the fact")
      quote = "{excerpt.before}{excerpt.answer}{excerpt.after}".replace("…", "")
      expect document.wording(answers).sections.any(section => section.body.contains(quote))
      if document.blanks(answers).has(fact) { expect excerpt.answer == answers.reading(fact) }
    }
  }
}
