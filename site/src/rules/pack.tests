import unicode
import ./answers { invisible_characters }
import ./finished
import ./sample

pub fn filled_pack() -> Pack { Pack { answers: sample.all_answers() } }

pub fn sign_as(edit pack: Pack, document: Document, name: Str) {
  wording = document.wording(pack.answers)
  pack.sign(document, Signature { name, signed_at: Moment.epoch(), wording })
}

// Signs, with her legal name, each document that the finished pack is waiting for.
pub fn sign_outstanding(edit pack: Pack) {
  for document in finished.outstanding(pack) {
    sign_as(edit pack, document, pack.answers.typed(:legal_name))
  }
}

pub fn signed_pack() -> Pack { sample.signed(Moment.epoch()) }

fn withdrawn_by(fact: Fact, text: Str) -> List<Document> {
  var pack = signed_pack()
  pack.answer(fact, text)
  Document.all.filter(document => pack.status(document) == :withdrawn)
}

test "a correction withdraws only the signatures whose wording it changes" {
  expect withdrawn_by(:address, "9 Elm Street") == [:offer, :emergency, :tax, :remote]
  expect withdrawn_by(:contact_phone, "9715550178") == [:emergency, :safety]
  expect withdrawn_by(:shoe_size, "") == [:safety]
  expect withdrawn_by(:legal_name, "Maya okafor") == Document.all
}

test "a new start date spares the pay authorization unless it moves the first payday" {
  expect withdrawn_by(:start_date, "1/15/2027") == [:offer, :secrets, :remote]
  expect withdrawn_by(:start_date, "1/16/2027") == [:offer, :payroll, :secrets, :remote]
}

test "another way of typing the same answer withdraws nothing" {
  expect withdrawn_by(:phone, "503.555.0142") == []
  expect withdrawn_by(:legal_name, " Maya  Okafor ") == []
}

test "a signature stands again when its wording comes back, unless it has been replaced" {
  var pack = signed_pack()
  pack.answer(:contact_name, "Obi Okafor")
  sign_as(edit pack, :safety, "Maya Okafor")
  pack.answer(:contact_name, "Ada Okafor")
  expect pack.status(:emergency) == :signed and pack.status(:safety) == :withdrawn
}

test "only the legal name signs, however it's spaced or capitalized" {
  var pack = filled_pack()
  pack.answer(:legal_name, "Zoë O'Neil")
  expect sign_as(edit pack, :tax, each("", "Zoë", "Zoe O'Neil")) fails Refusal.wrong_name
  sign_as(edit pack, :tax, " zoe\u{308}  o’neil")
  expect pack.status(:tax) == :signed and pack.status(:offer) == :ready
  expect sign_as(edit pack, :tax, "Zoë O'Neil") fails Refusal.already_signed
}

test "an apostrophe at the start of a word signs, though smart punctuation curls it the other way" {
  var pack = filled_pack()
  pack.answer(:legal_name, "Jo van 't Hof")
  expect sign_as(edit pack, :tax, "Jo van ‘t Hof") succeeds
}

test "any kind of apostrophe stands for any other, but can't be left out" {
  kinds: List<Text> = ["'", "\u{2018}", "\u{2019}", "\u{2bb}", "\u{2bc}"]
  var pack = filled_pack()
  pack.answer(:legal_name, "Ka{each(kinds)}iulani Li")
  expect pack.is_legal_name("Ka{each(kinds)}iulani Li") and not pack.is_legal_name("Kaiulani Li")
}

test "her own name signs in Turkish capitals, and with another keyboard's apostrophe or hyphen" {
  (legal_name, typed) = each(
    ("IŞIK YILMAZ", "Işık Yılmaz"),
    ("Ayşe Yıldız", "AYŞE YILDIZ"),
    ("İpek Kaya", "ipek kaya"),
    ("Sean O'Brien", "Sean O´Brien"),
    ("Sean O'Brien", "Sean O＇Brien"),
    ("Mary\u{2011}Jane Li", "Mary-Jane Li"),
    ("Anna Weiß", "ANNA WEISS"),
  )
  var pack = filled_pack()
  pack.answer(:legal_name, legal_name)
  sign_as(edit pack, :offer, typed)

  // Each name is kept as she typed it.
  signature = pack.signatures.get(:offer) else panic("it's signed")
  expect signature.name == typed and signature.wording.sections[0].body.contains(legal_name)
}

test "it doesn't sign without its accents, its apostrophe or its hyphen" {
  (legal_name, typed) = each(
    ("IŞIK YILMAZ", "Isik Yilmaz"),
    ("José Li", "Jose Li"),
    ("Sean O'Brien", "Sean OBrien"),
    ("Mary-Jane Li", "Mary Jane Li"),
  )
  var pack = filled_pack()
  pack.answer(:legal_name, legal_name)
  expect sign_as(edit pack, :offer, typed) fails Refusal.wrong_name
}

// Within a name, each of these stands for the others in its group.
const stand_ins: List<Text> = ["iıIİ", "'‘’ʻʼ´`＇", "-\u{2010}\u{2011}\u{2013}"]

test "of all characters, just those in its group stand for an i, an apostrophe or a hyphen" {
  group = each(stand_ins)
  var pack = Pack()
  pack.answer(:legal_name, "Al{group[..1]}na")
  for code in 0..0x10000 {
    c = Char.of(code) else continue
    expect pack.is_legal_name("Al{c}na") == group.contains(unicode.nfc("{c}"))
  }

  for one in group.chars {
    pack.answer(:legal_name, "Al{one}na")
    for other in group.chars { expect pack.is_legal_name(unicode.nfd("Al{other}na")) }
  }
}

test "any letter signs for its capital, and no accent but the dot of an i can be left off" {
  var pack = Pack()
  for code in 0..0x2000 {
    letter = Char.of(code) else continue
    if not unicode.is_lower(letter) { continue }
    pack.answer(:legal_name, "Al{letter}")
    expect pack.is_legal_name(unicode.upper("Al{letter}"))
  }

  pack.answer(:legal_name, "Iża")
  expect not pack.is_legal_name("Iza")
  for letter in "aiıIİ".chars {
    for accent in "\u{300}\u{301}\u{302}\u{308}\u{328}".chars {
      pack.answer(:legal_name, "Al{letter}{accent}")
      expect not pack.is_legal_name("Al{letter}")
      expect pack.is_legal_name(unicode.nfc("Ali{accent}")) == (letter != 'a')
    }
  }
}

test "a name with a word added, dropped, moved or joined is someone else's" {
  var pack = filled_pack()
  name = each(
    "Maya Okafor Smith",
    "Dr Maya Okafor",
    "Maya A Okafor",
    "Maya Okafor Maya Okafor",
    "Okafor",
    "M Okafor",
    "Okafor Maya",
    "MayaOkafor",
    "Maya-Okafor",
    "Ma ya Okafor",
    "Ada Okafor",
  )
  expect sign_as(edit pack, :tax, name) fails Refusal.wrong_name
}

test "so is a name with any one character added, dropped or changed" {
  pack = filled_pack()
  name = "Maya Okafor"
  expect pack.is_legal_name(name)
  for at in 0..=name.size {
    for stray in ["x", "é", "1", ".", "'"] {
      expect not pack.is_legal_name("{name[..at]}{stray}{name[at..]}")
    }
  }

  for at in 0..name.size {
    for stray in ["", "x", "á"] {
      expect not pack.is_legal_name("{name[..at]}{stray}{name[at + 1..]}")
    }
  }
}

test "she can sign with her name just as the documents give it" (typed: Text) {
  var pack = filled_pack()
  pack.answer(:legal_name, "{typed}a {typed}")
  expect sign_as(edit pack, :tax, pack.answers.reading(:legal_name)) succeeds
}

test "she never has to type a character that she can't see in order to sign" {
  var pack = filled_pack()
  for c in invisible_characters() {
    pack.answer(:legal_name, "{c}Zoë{c} L{c}i 葛{c}城")
    expect pack.is_legal_name("Zoë Li 葛城") and not pack.is_legal_name("Zoë{c}Li 葛城")
  }
}

test "once her name is corrected, only the new one signs" {
  var pack = signed_pack()
  pack.answer(:legal_name, "Maya Okafor Smith")
  expect sign_as(edit pack, :tax, "Maya Okafor") fails Refusal.wrong_name
  expect sign_as(edit pack, :tax, "Maya Okafor Smith") succeeds
}

test "a document can't be signed with a gap, or if it isn't needed" {
  var pack = filled_pack()
  pack.answer(:tax_number, each("", "123"))
  expect pack.status(:tax) == :unfinished
  expect sign_as(edit pack, :tax, "Maya Okafor") fails Refusal.has_gaps
  pack.answer(:role, "packer")
  expect sign_as(edit pack, :vehicle, "Maya Okafor") fails Refusal.not_needed
}

// The last two are dates that can be read, but whose review or payday is past the calendar's end.
const poor_answers: List<Text> = ["", "--", "2/30/2027", "12/1/9999", "12/31/9999"]

// This goes by the finished text alone, and knows nothing of blanks, figures or conditions.
fn expect_to_sign_only_whole_wording(take pack: Pack) {
  for document in Document.all {
    _ = sign_as(edit pack, document, pack.answers.typed(:legal_name)) catch _ {}
  }

  for fact in Fact.all {
    if not pack.answers.has(fact) { pack.answer(fact, sample.answer(fact)) }
  }

  for document, signature in pack.signatures {
    expect not signature.wording.sections.any(section => section.body.contains("___"))
    expect pack.is_signed(document)
  }
}

test "nothing is signed with an empty line, or withdrawn by giving a missing answer" {
  var pack = filled_pack()
  pack.answer(each(Fact.all), each(poor_answers))
  expect_to_sign_only_whole_wording(pack)
}

test "nor when several answers are missing" (changes: List<(Fact, u8)>) {
  var pack = filled_pack()
  for (fact, pick) in changes {
    pack.answer(fact, poor_answers[Int(pick) % poor_answers.size])
  }

  expect_to_sign_only_whole_wording(pack)
}

test "an answer is listed as used by just the documents whose signatures it can withdraw" {
  fact = each(Fact.all)
  expect documents.that_ask(fact, sample.all_answers()) == withdrawn_by(fact, "")
}

test "wording that changed after it was read can't be signed" {
  var pack = filled_pack()
  wording = Document.tax.wording(pack.answers)
  pack.answer(:dependents, "3")
  late = Signature { name: "Maya Okafor", signed_at: Moment.epoch(), wording }
  expect pack.sign(:tax, late) fails Refusal.reworded
}

test "a signature given for an earlier edition of a text doesn't stand" {
  earlier = json.encode(signed_pack()).replace("a hot roaster", "a hot Roaster")
  pack = json.decode<Pack>(earlier)
  expect Document.all.filter(document => not pack.is_signed(document)) == [:safety]
}

test "a saved signature over an empty payday stands until the payday is filled in" {
  var pack = json.decode<Pack>(json.encode(signed_pack()).replace("January 20, 2027", "________"))
  pack.answer(:start_date, "")
  expect pack.status(:payroll) == :signed
  pack.answer(:start_date, "1/11/2027")
  expect pack.status(:payroll) == :withdrawn
}

test "a saved signature over a doubled full stop is asked for again, and no other is" {
  // It signed "Lindqvist Jr.." in the offer, and had the name in mid-sentence elsewhere.
  pack = json.decode<Pack>(json.encode(signed_pack()).replace("Lindqvist", "Lindqvist Jr."))
  expect Document.all.filter(document => not pack.is_signed(document)) == [:offer]
}

test "a saved signature over a number that's now refused only stands if she typed it just so" {
  (typed, status) = each(("0412 345 678", Status.withdrawn), ("(041) 234-5678", Status.signed))
  saved = json.encode(signed_pack()).replace("(503) 555-0142", "(041) 234-5678")
  var pack = json.decode<Pack>(saved)
  pack.answer(:phone, typed)
  expect pack.status(:emergency) == status
}

test "so one over 100 dependents stands, though the answer is refused" {
  (typed, status) = each(("100", Status.signed), ("0100", Status.withdrawn))
  var pack = json.decode<Pack>(json.encode(signed_pack()).replace("claim is 0.", "claim is 100."))
  pack.answer(:dependents, typed)
  expect pack.status(:tax) == status and pack.answers.is_mistaken(:dependents)
}

expect json.try_decode<Pack>(json.encode(signed_pack())) == signed_pack()
