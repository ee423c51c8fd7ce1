// A figure is worked out from a fact, so she is asked for that instead.
import time { Date }
import ./answers { Answers, empty_blank }
import ./company { Role }
import ./facts { Fact }
import ./formats { long_date, parse_date }

const days_until_review = 90

pub table Figure | source: Fact {
  pay            | :role
  review_date    | :start_date
  first_payday   | :start_date
}

// `typed` is the answer to the figure's source.
pub fn Figure.reading(self, typed: Str) -> Text { @work_out(typed) else empty_blank }

// An answer that can be read isn't always enough, since the calendar ends with the year 9999.
pub fn Figure.is_known(self, answers: Answers) -> Bool {
  claim result == (@reading(answers.typed(@source)) != empty_blank)

  @work_out(answers.typed(@source)) is not none
}

fn Figure.work_out(self, typed: Str) -> Text? {
  match self {
    :pay => (try Role.from_name(typed)).pay
    :review_date => long_date(try (try parse_date(typed)).plus_days(days_until_review))
    :first_payday => long_date(try first_payday(try parse_date(typed)))
  }
}

// The first half of a month is paid on the 20th, and the second half on the 5th of the next.
fn first_payday(start: Date) -> Date? {
  // She's never promised a payday before she starts, or on a day that the offer doesn't name.
  claim if result is some(payday) { start < payday and payday.day is 5 | 20 }

  if start.day <= 15 { start.with_day(20) } else { start.with_day(5).plus_months(1) }
}

expect Figure.pay.reading("roaster") == "$28.50 an hour"
expect Figure.review_date.reading("1/11/2027") == "April 11, 2027"
expect Figure.first_payday.reading("12/15/2027") == "December 20, 2027"
expect Figure.first_payday.reading("12/16/2027") == "January 5, 2028"
expect Figure.first_payday.reading(each("", "12/", "12/31/9999")) == "________"
