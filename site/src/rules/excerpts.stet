// The few words on each side of a blank, which show how another document uses an answer.
import ./answers { Answers }
import ./documents { Document }
import ./facts { Fact }

const words_each_side = 3

pub data Excerpt { before: Text, answer: Text, after: Text }

// Quotes the first blank or figure that comes from the fact, or returns none if there isn't one.
pub fn around(fact: Fact, document: Document, answers: Answers) -> Excerpt? {
  for clause in document.clauses(answers) {
    at = clause.pieces.find_where(piece => piece.depends_on(fact)) else continue
    readings = clause.punctuated(answers).map(piece => piece.reading(answers))
    return Excerpt {
      before: last_words(readings[..at].join("")),
      answer: readings[at],
      after: first_words(readings[at + 1..].join("")),
    }
  }

  none
}

// In both of these, the part that touches the blank is empty or punctuation, so it isn't counted.
fn last_words(text: Str) -> Text {
  parts = text.split(' ').list()
  extra = parts.size - words_each_side - 1
  if extra > 0 { "…{parts[extra..].join(" ")}" } else { text }
}

fn first_words(text: Str) -> Text {
  parts = text.split(' ').list()
  if parts.size <= words_each_side + 1 { return text }
  kept = parts[..words_each_side + 1].join(" ")
  if kept.ends_with(".") { kept } else { "{kept.strip_suffix(",") else kept[..]}…" }
}

expect around(:phone, :vehicle, Answers())
  == Excerpt { before: "…reach me at ", answer: "________", after: ", and I will…" }

expect around(:legal_name, :offer, Answers())?.before == "I, "
expect around(:manager, :offer, Answers())?.after == "."
expect around(:phone, :tax, Answers()) is none
