// Facts about the documents that other files' proofs need. The page never runs any of this.
part of documents

// For the claim of `Pack.answer` that a correction spares the documents that don't use the fact.
pub proof fn ignores_other_facts(document: Document, fact: Fact, one: Answers, other: Answers) {
  require one.agrees_except(other, fact) and not document.depends_on(fact)
  claim document.wording(one) == document.wording(other)

  prove every clause in document.all_clauses() {
    clause.is_included(one) == clause.is_included(other) and clause.fill(one) == clause.fill(other)
  } by {
    clauses.ignores_other_facts(clause, fact, one, other)
  }

  prove document.clauses(one) == document.clauses(other)
}

// For the claim of `details.detail_of` that a detail's words are in a signed copy.
pub proof fn says_each_blank(wording: Wording, document: Document, fact: Fact, answers: Answers) {
  require answers.reading(fact) returns _
  claim if wording.has_each_answer(document, answers) and document.has_blank_for(fact, answers) {
    any section in wording.sections { section.body.contains(answers.reading(fact)) }
  }
}

// For the claim of `Pack.sign` that she never signs with no name, or with a clause left undecided.
pub proof fn filling_in_settles(document: Document, answers: Answers) {
  require document.is_filled_in(answers)
  claim document.is_settled(answers)

  prove asking_the_essentials.has(document)
  prove document.asks_the_essentials()
  prove every fact: Fact {
    if document.always_asks(fact) { Piece.blank(fact).is_filled_in(answers) }
  }

  prove every fact: Fact {
    if document.always_asks(fact) { answers.has(fact) }
  }
}

fn Document.asks_the_essentials(self) -> Bool {
  @always_asks(:legal_name)
    and (@only_if is not some(condition) or @always_asks(condition.fact))
    and @all_clauses()
      .all(clause => clause.only_if is not some(chooser) or @always_asks(chooser.fact))
}

// A proof can't read the texts, so the build works this out for it.
const asking_the_essentials = Document.all.filter(document => document.asks_the_essentials())

// For the claims of `sample.fill_empty` on which blanks it fills. Once the choices are made,
// filling the other blanks doesn't change what's asked.
pub proof fn choices_decide_questions(one: Answers, other: Answers) {
  require every condition: Condition { one.typed(condition.fact) == other.typed(condition.fact) }
  claim every fact: Fact { is_used(fact, one) == is_used(fact, other) }

  prove every condition: Condition { one.meets(condition) == other.meets(condition) }
  prove every document: Document { document.applies(one) == document.applies(other) }
  prove every document: Document { document.clauses(one) == document.clauses(other) }
}

// For the claim of `sample.fill_empty` that nothing is made up out of her sight, though it always
// starts with these three.
pub proof fn choices_are_asked(answers: Answers) {
  claim is_used(:role, answers) and is_used(:workplace, answers)
  claim is_used(:pay_method, answers)

  prove asked_by_offer.has(:role) and asked_by_offer.has(:workplace)
  prove asked_by_payroll.has(:pay_method)

  // Each has a blank in a document that always applies.
  asks_everyone(:offer, :workplace, answers)
  asks_everyone(:offer, :role, answers)
  asks_everyone(:payroll, :pay_method, answers)
}

// The build works these out for the proof above.
const asked_by_offer = Fact.all.filter(fact => Document.offer.always_asks(fact))
const asked_by_payroll = Fact.all.filter(fact => Document.payroll.always_asks(fact))

proof fn asks_everyone(document: Document, fact: Fact, answers: Answers) {
  require document.always_asks(fact) and document.applies(answers)
  claim is_used(fact, answers)

  prove document.clauses(answers).any(clause => clause.pieces.has(:blank(fact)))
  prove document.uses(fact, answers)
}

// `filling_in_settles` and `choices_are_asked` both rest on this.
fn Document.always_asks(self, fact: Fact) -> Bool {
  @all_clauses().any(clause => clause.only_if is none and clause.pieces.has(:blank(fact)))
}
