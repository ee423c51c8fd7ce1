import ./sample

// The sample starts on January 11, 2027.
fn is_doubted(fact: Fact, typed: Str) -> Bool {
  var answers = sample.all_answers()
  answers.set(fact, typed)
  about(fact, answers) is not none
}

expect is_doubted(:birth_date, "1/12/2013") and not is_doubted(:birth_date, "1/11/2013")
expect is_doubted(:birth_date, "3/14/2996")
expect is_doubted(:start_date, "10/3/9999") and not is_doubted(:start_date, "10/2/9999")
expect is_doubted(:license_expiry, "1/10/2027") and not is_doubted(:license_expiry, "1/11/2027")
expect is_doubted(:contact_phone, "5035550142") and not is_doubted(:contact_phone, "5035550143")
expect Fact.all.all(fact => about(fact, Answers()) is none)
