// Everything that the pack asks. A fact belongs to no document, and any of them may use it.
import json { Json }
import ./company { PayMethod, Role, Workplace }
import ./formats

// `advice` is what to tell someone whose answer can't be read.
pub table Kind   | advice: Str {
  words          | "Answer this in words."
  code           | "Type it as it's printed."
  choice         | "Choose one from the list."
  date           | "Type the month, the day and a four-digit year, as in 3/14/2027."
  phone          | "Type ten digits that begin with 2 to 9, or + and a country code, with no 0 in parentheses."
  email          | "Type an address such as name@example.com."
  tax_number     | "Type all nine digits."
  routing_number | "Check the nine digits, since no bank has that number."
  account_number | "Type its 4 to 17 digits."
  count          | "Type a whole number from 0 to 99."
  money          | "Type dollars, with at most two digits after the point, as in 0, 12.50 or 1,500."
}

pub table Fact         | label: Str               | kind: Kind {
  legal_name           | "Legal name"             | :words
  role                 | "Role"                   | :choice
  workplace            | "Workplace"              | :choice
  start_date           | "Start date"             | :date
  manager              | "Manager"                | :words
  address              | "Home address"           | :words
  phone                | "Mobile phone"           | :phone
  email                | "Personal email"         | :email
  birth_date           | "Date of birth"          | :date
  tax_number           | "Social Security number" | :tax_number
  filing_status        | "Filing status"          | :choice
  dependents           | "Dependents"             | :count
  extra_withholding    | "Extra withholding"      | :money
  pay_method           | "Pay method"             | :choice
  bank                 | "Bank"                   | :words
  account_type         | "Account type"           | :choice
  routing_number       | "Routing number"         | :routing_number
  account_number       | "Account number"         | :account_number
  contact_name         | "Emergency contact"      | :words
  contact_relationship | "Relationship"           | :words
  contact_phone        | "Contact's phone"        | :phone
  prior_work           | "Earlier work"           | :words
  shoe_size            | "Shoe size"              | :code
  license_number       | "License number"         | :code
  license_state        | "License state"          | :words
  license_expiry       | "License expiry"         | :date
  workspace            | "Home workspace"         | :words
}

pub Fact is Json

pub table hint(fact: Fact) -> Str {
  :legal_name           => "As it appears on your ID. You'll sign with this name."
  :role                 => "It sets your pay, and helps decide which documents apply."
  :workplace            => "It helps decide which documents apply."
  :start_date           => "Your first day, with the month first, as in 1/11/2027."
  :manager              => "The name of the person you report to."
  :address              => "Street, city, state and ZIP code."
  :phone                => "Ten digits, or + and a country code."
  :email                => "One that you'll keep if you change jobs."
  :birth_date           => "With the month first, as in 3/14/1996."
  :tax_number           => "Nine digits. To try the page, make them up."
  :filing_status        => "The one that you expect to use on your tax return."
  :dependents           => "How many people you support, or 0."
  :extra_withholding    => "An amount in dollars. Most people put 0."
  :pay_method           => "A deposit needs your bank details. A check is mailed home."
  :bank                 => "The name of your bank or credit union."
  :account_type         => "The kind of account that your pay goes into."
  :routing_number       => "Nine digits from a check. To try the page, use 123456780."
  :account_number       => "It follows the routing number on a check."
  :contact_name         => "The name of the person to call if something happens."
  :contact_relationship => "Who they are to you, such as sister, partner or friend."
  :contact_phone        => "A number that they answer during the day."
  :prior_work           => "Anything you made before this job and want to keep, or “none”."
  :shoe_size            => "For your safety shoes, as in 8.5 or 11 wide."
  :license_number       => "As it's printed on your driver's license."
  :license_state        => "The state that issued your license."
  :license_expiry       => "With the month first, as in 3/14/2032."
  :workspace            => "Where you'll sit, such as spare room or kitchen table."
}

// A choice is saved by its `name`, and the documents say its `phrase`.
pub data Choice { key name: Text, phrase: Text }

pub fn Fact.choices(self) -> List<Choice> {
  match self {
    :role => Role.all.map(role => choice(role.name, role.title))
    :workplace => Workplace.all.map(place => choice(place.name, place.phrase))
    :pay_method => PayMethod.all.map(method => choice(method.name, method.phrase))
    :account_type => [choice("checking", "checking"), choice("savings", "savings")]
    :filing_status => [
      choice("single", "single"),
      choice("joint", "married, filing jointly"),
      choice("separate", "married, filing separately"),
      choice("head", "head of household"),
    ]
    else => []
  }
}

fn choice(name: Str, phrase: Str) -> Choice { Choice { name, phrase } }

// Returns how the documents spell what was typed, or none if that doesn't answer the question.
pub fn Fact.spell(self, typed: Str) -> Text? {
  match @kind {
    :words => formats.words(typed)
    :code => formats.code(typed)
    :choice => @choices().first_where(offered => offered.name == typed)?.phrase
    :date => formats.date(typed)
    :phone => formats.phone(typed)
    :email => formats.email_address(typed)
    :tax_number => formats.social_security_number(typed)
    :routing_number => formats.routing_number(typed)
    :account_number => formats.account_number(typed)
    :count => formats.count(typed)
    :money => formats.money(typed)
  }
}
