// The one place where answers are kept. No document has a copy of its own.
import json { Json }
import ./company { PayMethod, Role, Workplace }
import ./facts { Fact }
import ./formats

pub const empty_blank = "________"

pub type Answers { entries: Map<Fact, Text> = Map() }
pub Answers is Json

pub fn Answers.new() -> Answers { Answers {} }

pub fn Answers.typed(self, fact: Fact) -> Text { @entries.get(fact) else "" }

// Anything may be typed, so that half an answer isn't lost. It only counts once it can be spelled.
pub fn Answers.set(edit self, fact: Fact, text: Str) {
  claim @typed(fact) == text
  claim @agrees_except(old self, fact)

  @entries[fact] = text
}

pub spec fn Answers.agrees_except(self, other: Answers, changed: Fact) -> Bool {
  every fact: Fact { fact == changed or @typed(fact) == other.typed(fact) }
}

pub fn Answers.has(self, fact: Fact) -> Bool { fact.spell(@typed(fact)) is not none }

// Whether there's nothing to see in what has been typed.
pub fn Answers.is_empty(self, fact: Fact) -> Bool { formats.tidied(@typed(fact)).is_empty() }

// Whether something has been typed that doesn't answer the question.
pub fn Answers.is_mistaken(self, fact: Fact) -> Bool { not @has(fact) and not @is_empty(fact) }

// Returns the words that stand for a fact in every document.
pub fn Answers.reading(self, fact: Fact) -> Text {
  claim if @has(fact) { fact.spell(@typed(fact)) == result }
  claim if not @has(fact) and not @is_mistaken(fact) { result == empty_blank }

  reading_of(fact, @typed(fact))
}

fn reading_of(fact: Fact, typed: Str) -> Text {
  if fact.spell(typed) is some(spelled) { return spelled }
  text = formats.tidied(typed)
  if text.is_empty() { empty_blank } else { text }
}

// What decides whether a document, or a clause of one, is meant for this employee.
pub table Condition  | fact: Fact {
  sees_secrets       | :role
  drives             | :role
  works_on_site      | :workplace
  works_at_home      | :workplace
  is_paid_by_deposit | :pay_method
  is_paid_by_check   | :pay_method
}

// Returns none until the fact that decides it has been answered.
pub fn Answers.meets(self, condition: Condition) -> Bool? {
  claim if @has(condition.fact) { result is not none }

  chosen = @typed(condition.fact)
  match condition {
    :sees_secrets => Role.from_name(chosen)?.sees_secrets
    :drives => Role.from_name(chosen)?.drives
    :works_on_site => Workplace.from_name(chosen)?.is_on_site
    :works_at_home => Workplace.from_name(chosen)?.is_at_home
    :is_paid_by_deposit => PayMethod.from_name(chosen).map(method => method == :deposit)
    :is_paid_by_check => PayMethod.from_name(chosen).map(method => method == :paper_check)
  }
}
