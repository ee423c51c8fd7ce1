// Answers that can be read, but look wrong. A doubt by itself never stops a signature, since the
// answer may be right, or another may be the wrong one.
import time { Date }
import ./answers { Answers }
import ./documents { Document }
import ./facts { Fact }
import ./figures { Figure }
import ./formats
import ./recipients { Recipient }

const youngest_age = 14

pub data Doubt { key fact: Fact, text: Text }

pub fn about(fact: Fact, answers: Answers) -> Text? {
  match fact {
    :start_date if answers.has(fact) => {
      if Figure.all.any(figure => figure.source == fact and not figure.is_known(answers)) {
        return "That's too far ahead to work out the dates that follow from it."
      }
    }
    :birth_date => {
      old_enough_on = try (try date_of(fact, answers)).plus_months(youngest_age * 12)
      start = try date_of(:start_date, answers)
      if start < old_enough_on { return "You'd be under {youngest_age} on your start date." }
    }
    :license_expiry => {
      (expiry, start) = (try date_of(fact, answers), try date_of(:start_date, answers))
      if expiry < start { return "Your license would expire before your start date." }
    }
    :contact_phone if answers.has(fact) and answers.reading(fact) == answers.reading(:phone) => {
      return "That's the same number as your own."
    }
    else => {}
  }

  none
}

fn date_of(fact: Fact, answers: Answers) -> Date? { formats.parse_date(answers.typed(fact)) }

pub fn in_document(document: Document, answers: Answers) -> List<Doubt> {
  among(document.questions(answers), answers)
}

// Returns the doubts of every document that applies, each once.
pub fn in_pack(answers: Answers) -> List<Doubt> {
  among(Fact.all, answers).filter(doubt => documents.is_asked(doubt.fact, answers))
}

// Returns the doubts of the recipient's documents, each once.
pub fn for_recipient(recipient: Recipient, answers: Answers) -> List<Doubt> {
  asked = recipient.documents(answers).flat_map(document => document.questions(answers))
  among(Fact.all.filter(fact => asked.has(fact)), answers)
}

fn among(asked: [Fact], answers: Answers) -> List<Doubt> {
  asked.filter_map(fact => about(fact, answers).map(text => Doubt { fact, text }))
}
