// A made-up employee, for trying the page without typing anything real.
import ./answers { Answers }
import ./facts { Fact }

pub table answer(fact: Fact) -> Str {
  :legal_name           => "Maya Okafor"
  :role                 => "account_manager"
  :workplace            => "hybrid"
  :start_date           => "January 11, 2027"
  :manager              => "Tomas Lindqvist"
  :address              => "418 Alder Street, Portland, OR 97214"
  :phone                => "(503) 555-0142"
  :email                => "maya@example.com"
  :birth_date           => "March 14, 1996"
  :tax_number           => "000-12-3456"
  :filing_status        => "single"
  :dependents           => "0"
  :extra_withholding    => "$25.00"
  :pay_method           => "deposit"
  :bank                 => "Cascade Credit Union"
  :account_type         => "checking"
  :routing_number       => "123456780"
  :account_number       => "00482913"
  :contact_name         => "Ada Okafor"
  :contact_relationship => "sister"
  :contact_phone        => "(971) 555-0177"
  :prior_work           => "none"
  :shoe_size            => "8.5"
  :license_number       => "A123456"
  :license_state        => "Oregon"
  :license_expiry       => "March 14, 2032"
  :workspace            => "spare room"
}

pub fn all_answers() -> Answers {
  var answers = Answers()
  for fact in Fact.all { answers.set(fact, answer(fact)) }

  answers
}
