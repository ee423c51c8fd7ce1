import ./finished
import ./sample

pub fn filled_pack() -> Pack { Pack { answers: sample.all_answers() } }

pub fn sign_as(edit pack: Pack, document: Document, name: Str) {
  wording = document.wording(pack.answers)
  pack.sign(document, Signature { name, signed_at: Moment.epoch(), wording })
}

// Signs, with her legal name, each document that the finished pack is waiting for.
pub fn sign_outstanding(edit pack: Pack) {
  for document in finished.outstanding(pack) {
    sign_as(edit pack, document, pack.answers.typed(:legal_name))
  }
}

pub fn signed_pack() -> Pack { sample.signed(Moment.epoch()) }

fn withdrawn_by(fact: Fact, text: Str) -> List<Document> {
  var pack = signed_pack()
  pack.answer(fact, text)
  Document.all.filter(document => pack.status(document) == :withdrawn)
}

test "a correction withdraws only the signatures whose wording it changes" {
  expect withdrawn_by(:address, "9 Elm Street") == [:offer, :emergency, :tax, :remote]
  expect withdrawn_by(:contact_phone, "9715550178") == [:emergency, :safety]
  expect withdrawn_by(:shoe_size, "") == [:safety]
  expect withdrawn_by(:legal_name, "Maya okafor") == Document.all
}

test "a new start date spares the pay authorization unless it moves the first payday" {
  expect withdrawn_by(:start_date, "1/15/2027") == [:offer, :secrets, :remote]
  expect withdrawn_by(:start_date, "1/16/2027") == [:offer, :payroll, :secrets, :remote]
}

test "another way of typing the same answer withdraws nothing" {
  expect withdrawn_by(:phone, "503.555.0142") == []
  expect withdrawn_by(:legal_name, " Maya  Okafor ") == []
}

test "a signature stands again when its wording comes back, unless it has been replaced" {
  var pack = signed_pack()
  pack.answer(:contact_name, "Obi Okafor")
  sign_as(edit pack, :safety, "Maya Okafor")
  pack.answer(:contact_name, "Ada Okafor")
  expect pack.status(:emergency) == :signed and pack.status(:safety) == :withdrawn
}

test "only the legal name signs, however it's spaced or capitalized" {
  var pack = filled_pack()
  pack.answer(:legal_name, "Zoë O'Neil")
  expect sign_as(edit pack, :tax, each("", "Zoë", "Zoe O'Neil")) fails Refusal.wrong_name
  sign_as(edit pack, :tax, " zoe\u{308}  o’neil")
  expect pack.status(:tax) == :signed and pack.status(:offer) == :ready
  expect sign_as(edit pack, :tax, "Zoë O'Neil") fails Refusal.already_signed
}

test "once her name is corrected, only the new one signs" {
  var pack = signed_pack()
  pack.answer(:legal_name, "Maya Okafor Smith")
  expect sign_as(edit pack, :tax, "Maya Okafor") fails Refusal.wrong_name
  expect sign_as(edit pack, :tax, "Maya Okafor Smith") succeeds
}

test "a document can't be signed with a gap, or if it isn't needed" {
  var pack = filled_pack()
  pack.answer(:tax_number, each("", "123"))
  expect pack.status(:tax) == :unfinished
  expect sign_as(edit pack, :tax, "Maya Okafor") fails Refusal.has_gaps
  pack.answer(:role, "packer")
  expect sign_as(edit pack, :vehicle, "Maya Okafor") fails Refusal.not_needed
}

// The last two are dates that can be read, but whose review or payday is past the calendar's end.
const poor_answers: List<Text> = ["", "--", "2/30/2027", "12/1/9999", "12/31/9999"]

// This goes by the finished text alone, and knows nothing of blanks, figures or conditions.
fn expect_to_sign_only_whole_wording(take pack: Pack) {
  for document in Document.all {
    _ = sign_as(edit pack, document, pack.answers.typed(:legal_name)) catch _ {}
  }

  for fact in Fact.all {
    if not pack.answers.has(fact) { pack.answer(fact, sample.answer(fact)) }
  }

  for document, signature in pack.signatures {
    expect not signature.wording.sections.any(section => section.body.contains("___"))
    expect pack.is_signed(document)
  }
}

test "nothing is signed with an empty line, or withdrawn by giving a missing answer" {
  var pack = filled_pack()
  pack.answer(each(Fact.all), each(poor_answers))
  expect_to_sign_only_whole_wording(pack)
}

test "nor when several answers are missing" (changes: List<(Fact, u8)>) {
  var pack = filled_pack()
  for (fact, pick) in changes {
    pack.answer(fact, poor_answers[Int(pick) % poor_answers.size])
  }

  expect_to_sign_only_whole_wording(pack)
}

test "an answer is listed as used by just the documents whose signatures it can withdraw" {
  fact = each(Fact.all)
  expect documents.that_ask(fact, sample.all_answers()) == withdrawn_by(fact, "")
}

test "wording that changed after it was read can't be signed" {
  var pack = filled_pack()
  wording = Document.tax.wording(pack.answers)
  pack.answer(:dependents, "3")
  late = Signature { name: "Maya Okafor", signed_at: Moment.epoch(), wording }
  expect pack.sign(:tax, late) fails Refusal.reworded
}

test "a signature given for an earlier edition of a text doesn't stand" {
  earlier = json.encode(signed_pack()).replace("a hot roaster", "a hot Roaster")
  pack = json.decode<Pack>(earlier)
  expect Document.all.filter(document => not pack.is_signed(document)) == [:safety]
}

test "a saved signature over an empty payday stands until the payday is filled in" {
  var pack = json.decode<Pack>(json.encode(signed_pack()).replace("January 20, 2027", "________"))
  pack.answer(:start_date, "")
  expect pack.status(:payroll) == :signed
  pack.answer(:start_date, "1/11/2027")
  expect pack.status(:payroll) == :withdrawn
}

test "a saved signature over a doubled full stop is asked for again, and no other is" {
  // It signed "Lindqvist Jr.." in the offer, and had the name in mid-sentence elsewhere.
  pack = json.decode<Pack>(json.encode(signed_pack()).replace("Lindqvist", "Lindqvist Jr."))
  expect Document.all.filter(document => not pack.is_signed(document)) == [:offer]
}

test "a saved signature over a number that's now refused only stands if she typed it just so" {
  (typed, status) = each(("0412 345 678", Status.withdrawn), ("(041) 234-5678", Status.signed))
  saved = json.encode(signed_pack()).replace("(503) 555-0142", "(041) 234-5678")
  var pack = json.decode<Pack>(saved)
  pack.answer(:phone, typed)
  expect pack.status(:emergency) == status
}

test "so one over 100 dependents stands, though the answer is refused" {
  (typed, status) = each(("100", Status.signed), ("0100", Status.withdrawn))
  var pack = json.decode<Pack>(json.encode(signed_pack()).replace("claim is 0.", "claim is 100."))
  pack.answer(:dependents, typed)
  expect pack.status(:tax) == status and pack.answers.is_mistaken(:dependents)
}

expect json.try_decode<Pack>(json.encode(signed_pack())) == signed_pack()
