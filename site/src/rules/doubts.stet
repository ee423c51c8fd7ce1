// Answers that can be read, but look wrong beside another. A doubt never stops a signature, since
// either answer may be the wrong one, and both may be right.
import time { Date }
import ./answers { Answers }
import ./facts { Fact }
import ./formats

const youngest_age = 14

pub fn about(fact: Fact, answers: Answers) -> Text? {
  match fact {
    :birth_date => {
      old_enough_on = try (try date_of(fact, answers)).plus_months(youngest_age * 12)
      start = try date_of(:start_date, answers)
      if start < old_enough_on { return "You'd be under {youngest_age} on your start date." }
    }
    :license_expiry => {
      (expiry, start) = (try date_of(fact, answers), try date_of(:start_date, answers))
      if expiry < start { return "Your license would expire before your start date." }
    }
    :contact_phone if answers.has(fact) and answers.reading(fact) == answers.reading(:phone) => {
      return "That's the same number as your own."
    }
    else => {}
  }

  none
}

fn date_of(fact: Fact, answers: Answers) -> Date? { formats.parse_date(answers.typed(fact)) }
