// The eight documents: which of them apply, and exactly what each one says.
import json { Json }
import ./answers { Answers, Condition }
import ./clauses { Clause, Piece, Section }
import ./company { Role, Workplace }
import ./facts { Fact }
import ./texts

part document_lemmas

pub table Document | title: Str                  | short_title: Str  | only_if: Condition? {
  offer            | "Offer Acceptance"          | "Offer"           | none
  emergency        | "Emergency Contact Form"    | "Emergency"       | none
  tax              | "Tax Withholding"           | "Tax"             | none
  payroll          | "Pay Authorization"         | "Pay"             | none
  secrets          | "Confidentiality Agreement" | "Confidentiality" | :sees_secrets
  safety           | "Roastery Safety Rules"     | "Safety"          | :works_on_site
  vehicle          | "Vehicle Use Agreement"     | "Vehicle"         | :drives
  remote           | "Remote Work Agreement"     | "Remote"          | :works_at_home
}

pub Document is Json

// The whole text of a document, which is what a signature is given for.
pub data Wording { title: Text, sections: List<Section> }
pub Wording is Json

fn Document.all_clauses(self) -> [Clause] {
  match self {
    :offer => texts.offer
    :emergency => texts.emergency
    :tax => texts.tax
    :payroll => texts.payroll
    :secrets => texts.secrets
    :safety => texts.safety
    :vehicle => texts.vehicle
    :remote => texts.remote
  }
}

// A document applies until an answer rules it out, so none is skipped by leaving a blank empty.
pub fn Document.applies(self, answers: Answers) -> Bool {
  // No answer can leave her with nothing to sign.
  claim if self is :offer | :emergency | :tax | :payroll { result }

  // Only these answers rule a document out.
  spec role = Role.from_name(answers.typed(:role))
  spec workplace = Workplace.from_name(answers.typed(:workplace))
  claim if self == :secrets { result == (role is not some(:packer | :driver | :support)) }
  claim if self == :safety { result == (workplace is not some(:office | :home)) }
  claim if self == :remote { result == (workplace is not some(:roastery | :office)) }
  claim if self == :vehicle {
    result == (role is not some(:packer | :roaster | :support | :developer))
  }

  condition = @only_if else return true
  answers.meets(condition) != false
}

// No other answer has a say in which documents apply.
pub proof fn role_and_workplace_decide(document: Document, one: Answers, other: Answers) {
  require one.typed(:role) == other.typed(:role)
  require one.typed(:workplace) == other.typed(:workplace)
  claim document.applies(one) == document.applies(other)
}

pub fn Document.clauses(self, answers: Answers) -> List<Clause> {
  // No clause is left out or moved, unless it has a condition that she doesn't meet.
  claim result == @all_clauses().filter(clause => match clause.only_if {
    some(condition) => answers.meets(condition) == true
    none => true
  })

  @all_clauses().filter(clause => clause.is_included(answers))
}

pub spec fn Wording.has_each_answer(self, document: Document, answers: Answers) -> Bool {
  opaque
  included = document.clauses(answers)
  @sections.size == included.size and every at in 0..included.size {
    every piece in included[at].pieces {
      if piece is :blank(fact) { @sections[at].body.contains(answers.reading(fact)) }
    }
  }
}

pub fn Document.wording(self, answers: Answers) -> Wording {
  // What she signs is the document's title and its clauses, in order, and nothing else.
  spec included = @clauses(answers)
  claim result.title == @title and result.sections.size == included.size
  claim every at in 0..included.size { result.sections[at].says(included[at], answers) }
  claim result.has_each_answer(self, answers)

  Wording { title: @title, sections: @clauses(answers).map(clause => clause.fill(answers)) }
}

fn Document.pieces(self, answers: Answers) -> List<Piece> {
  claim @is_filled_in(answers) == every piece in result { piece.is_filled_in(answers) }
  claim every fact: Fact {
    @uses(fact, answers) == any piece in result { piece.depends_on(fact) }
  }

  @clauses(answers).flat_map(clause => clause.pieces)
}

pub spec fn Document.has_blank_for(self, fact: Fact, answers: Answers) -> Bool {
  opaque
  any clause in @clauses(answers) { clause.pieces.has(:blank(fact)) }
}

// Returns the facts that the document has blanks for, in their order.
pub fn Document.blanks(self, answers: Answers) -> List<Fact> {
  claim every fact: Fact { result.has(fact) == @has_blank_for(fact, answers) }
  claim every fact in result { @uses(fact, answers) }

  @clauses(answers).flat_map(clause => clause.blanks())
}

// Returns the facts that it has no blank for, but works out a figure from.
pub fn Document.indirect_facts(self, answers: Answers) -> List<Fact> {
  (blanks, pieces) = (@blanks(answers), @pieces(answers))
  Fact.all.filter(fact => not blanks.has(fact) and pieces.any(piece => piece.depends_on(fact)))
}

// Whether the answer goes into the document's wording, as it's given or by way of a figure.
pub spec fn Document.uses(self, fact: Fact, answers: Answers) -> Bool {
  opaque
  any clause in @clauses(answers) {
    any piece in clause.pieces { piece.depends_on(fact) }
  }
}

// Returns all the facts that the document asks for.
pub fn Document.questions(self, answers: Answers) -> List<Fact> {
  claim every fact: Fact { result.has(fact) == @uses(fact, answers) }

  @blanks(answers) + @indirect_facts(answers)
}

// Whether no part of the wording is still to come, be it typed or worked out.
pub spec fn Document.is_filled_in(self, answers: Answers) -> Bool {
  every clause in @clauses(answers) {
    every piece in clause.pieces { piece.is_filled_in(answers) }
  }
}

// Whether it's settled who signs, whether the document applies, and which clauses it has.
pub spec fn Document.is_settled(self, answers: Answers) -> Bool {
  answers.has(:legal_name)
    and (if @only_if is some(condition) { answers.meets(condition) is not none })
    and every clause in @all_clauses() {
      if clause.only_if is some(chooser) { answers.meets(chooser) is not none }
    }
}

// Returns the facts that some part of the wording is still waiting for.
pub fn Document.gaps(self, answers: Answers) -> List<Fact> {
  claim result.is_empty() == @is_filled_in(answers)

  asked = @questions(answers)
  missing = @pieces(answers).filter_map(piece => piece.gap(answers))
  prove missing.is_empty() == every piece in @pieces(answers) { piece.is_filled_in(answers) }

  // Whatever is missing is asked for, so the filter can't lose it.
  prove every fact in missing { @pieces(answers).any(piece => piece.depends_on(fact)) }
  prove missing.is_empty() or asked.has(missing[0])
  asked.filter(fact => missing.has(fact))
}

pub fn Document.depends_on(self, fact: Fact) -> Bool {
  @all_clauses().any(clause => clause.depends_on(fact))
}

pub fn that_apply(answers: Answers) -> List<Document> {
  Document.all.filter(document => document.applies(answers))
}

// Returns every blank in this employee's pack, so a fact comes once for each blank that it has.
pub fn all_blanks(answers: Answers) -> List<Fact> {
  that_apply(answers).flat_map(document => document.blanks(answers))
}

pub spec fn is_used(fact: Fact, answers: Answers) -> Bool {
  opaque
  any document: Document { document.applies(answers) and document.uses(fact, answers) }
}

// Whether this employee's pack asks for the fact.
pub fn is_asked(fact: Fact, answers: Answers) -> Bool {
  claim result == is_used(fact, answers)

  Document.all.any(document => document.applies(answers) and document.questions(answers).has(fact))
}

// Returns the documents in this employee's pack that ask for the fact.
pub fn that_ask(fact: Fact, answers: Answers) -> List<Document> {
  that_apply(answers).filter(document => document.questions(answers).has(fact))
}
