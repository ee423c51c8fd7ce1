// People's browsers hold signatures for this wording. If a test here fails, the change would
// withdraw them, so only change what it expects if everyone really should sign again.
import json
import ./documents { Document }
import ./facts { Fact }
import ./figures { Figure }
import ./finished { finish }
import ./pack { Pack }

// All eight documents, as the page saved them, with answers that are typed in many different ways.
pub const saved_pack: Str = embed "golden/saved_pack.json"

test "each document still reads as it did when a saved pack was signed" {
  pack = json.decode<Pack>(saved_pack)
  document = each(Document.all)
  expect pack.signatures.get(document)?.wording == document.wording(pack.answers)
}

expect finish(json.decode<Pack>(saved_pack))?.bundle.copies.size == 8

test "the one clause that the saved pack lacks is unchanged too" {
  var pack = json.decode<Pack>(saved_pack)
  pack.answer(:pay_method, "paper_check")
  sections = Document.payroll.wording(pack.answers).sections
  expect sections.map(section => section.heading)
    == ["Method", "Mailing", "First payday", "Changes"]
  expect sections[1].body == "Mail each check to me at 9 Elm St, Salem, OR 97301."

  all_clauses = offer + emergency + tax + payroll + secrets + safety + vehicle + remote
  expect all_clauses.filter(found => found.only_if is not none).map(found => found.heading)
    == ["Account", "Mailing"]
}

fn offered(fact: Fact) -> List<Text> {
  fact.choices().map(choice => "{choice.name}: {choice.phrase}")
}

// A choice is saved as text, so the check on saved types wouldn't notice that one was renamed.
test "each choice keeps the name that it's saved by, and the phrase that's signed" {
  expect offered(:role) == [
    "packer: Packing Associate",
    "roaster: Coffee Roaster",
    "driver: Delivery Driver",
    "support: Customer Care Specialist",
    "developer: Web Developer",
    "account_manager: Wholesale Account Manager",
  ]
  expect offered(:workplace) == [
    "roastery: at the roastery",
    "office: at the downtown office",
    "home: from home",
    "hybrid: at the roastery and from home",
  ]
  expect offered(:filing_status) == [
    "single: single",
    "joint: married, filing jointly",
    "separate: married, filing separately",
    "head: head of household",
  ]
  expect offered(:pay_method) == ["deposit: direct deposit", "paper_check: paper check"]
  expect offered(:account_type) == ["checking: checking", "savings: savings"]
}

test "each role keeps its pay" {
  expect Figure.pay.reading("packer") == "$22.00 an hour"
  expect Figure.pay.reading("roaster") == "$28.50 an hour"
  expect Figure.pay.reading("driver") == "$25.00 an hour"
  expect Figure.pay.reading("support") == "$24.00 an hour"
  expect Figure.pay.reading("developer") == "$98,000 a year"
  expect Figure.pay.reading("account_manager") == "$76,000 a year"
}
