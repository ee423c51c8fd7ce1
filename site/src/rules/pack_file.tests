import html
import json
import ./facts { Fact }
import ./finished { finish }
import ./pack { Pack, filled_pack, sign_as, sign_outstanding, signed_pack }
import ./packet { all_handed_in, ready_packet }
import ./recipients { Recipient }
import ./sample
import ./texts { saved_pack }

// Reads a file as a browser would, and returns the lines of text on each of its sheets.
pub fn read_sheets(file: Str) -> List<List<Text>> {
  var sheets = List<List<Text>>(), lines = List<Text>(), line = ""
  for token in html.tokens(file) {
    match token {
      :start(tag) if tag.name == "body" => lines.clear()
      :text(text) => line.add(text)
      :end(tag) => {
        if not line.is_blank() { lines.push(line.trim()) }
        line.clear()
        if tag == "article" { sheets.push(replace(edit lines, [])) }
      }
      else => {}
    }
  }

  expect lines.is_empty()
  sheets
}

fn finished_from(pack: Pack) -> FinishedPack { finish(pack) else panic("everything is signed") }

// The saved pack has 2/16/2027, and two spaces in its address.
const saved_details: List<Text> = [
  "Start date: February 16, 2027",
  "Workplace: at the roastery and from home",
  "Manager: Priya Raman",
  "Home address: 9 Elm St, Salem, OR 97301",
]

test "the file has a cover, and then each signed copy word for word, and nothing else" {
  done = finished_from(json.decode<Pack>(saved_pack))
  sheets = read_sheets(contents(done).text())
  expect sheets.size == 9
  expect sheets[0][..2] == ["Larkspur Coffee Roasters", "New hire paperwork for Zoë O'Neil"]
  expect sheets[0][2..]
    == saved_details + done.bundle.copies.map(signed => signed.signature.wording.title)

  // She signed one each minute.
  for minute, signed in done.bundle.copies {
    var lines: List<Text> = ["Larkspur Coffee Roasters", signed.document.title]
    for section in signed.signature.wording.sections { lines += [section.heading, section.body] }

    lines += ["Zoë O'Neil", "Signed January 8, 2027, at 09:0{minute} UTC"]
    expect sheets[minute + 1] == lines
  }
}

test "whatever she types reads back from the file as she signed it" (typed: Text) {
  var pack = signed_pack()
  pack.answer(:prior_work, "{typed} </p><!-- &amp; \"a\" {typed}")
  sign_as(edit pack, :secrets, "Maya Okafor")
  lines = read_sheets(contents(finished_from(pack)).text())[5]
  reading = pack.answers.reading(:prior_work)
  expect lines[7].ends_with("is excluded: {reading.strip_suffix(".") else reading[..]}.")
}

test "so does whatever she types for a detail" (typed: Text) {
  var pack = signed_pack()
  pack.answer(:manager, "{typed} </p><!-- &amp; \"a\" {typed}")
  sign_outstanding(edit pack)
  cover = read_sheets(contents(finished_from(pack)).text())[0]
  expect cover[5] == "Manager: {pack.answers.reading(:manager)}"
}

// A packer in the office who is paid by check has no use for these.
const set_aside: List<Fact> = [
  :bank, :account_type, :routing_number, :account_number, :prior_work, :shoe_size,
  :license_number, :license_state, :license_expiry, :workspace,
]

test "any one made-up answer makes the file a sample, unless she edits it or has no use for it" {
  fact = each(Fact.all)
  var pack = filled_pack()
  pack.answer(fact, "")
  expect sample.fill_empty(edit pack) == [fact]

  var is_sample = true
  if each(false, true) {
    pack.answer(:role, "packer")
    pack.answer(:workplace, "office")
    pack.answer(:pay_method, "paper_check")
    is_sample = not set_aside.has(fact) and fact is not :role | :workplace | :pay_method
  }

  sign_outstanding(edit pack)
  cover = read_sheets(contents(finished_from(pack)).text())[0]
  expect cover.has("Sample: contains made-up answers") == is_sample
}

fn packet_sheets(pack: Pack, recipient: Recipient) -> List<List<Text>> {
  read_sheets(packet_contents(ready_packet(pack, recipient)).text())
}

test "a packet's file has its own cover, and then its sheets of the whole pack, and nothing else" {
  pack = json.decode<Pack>(saved_pack)
  whole = read_sheets(contents(finished_from(pack)).text())
  (recipient, title, sheet_numbers): (Recipient, Str, List<Int>) =
    each((:payroll, "Payroll", [1, 3, 4]), (:hr, "HR", [1, 2, 5, 7]), (:manager, "Manager", [6, 8]))

  sheets = packet_sheets(pack, recipient)
  expect sheets[1..] == sheet_numbers.map(number => whole[number])
  expect sheets[0][..3]
    == ["Larkspur Coffee Roasters", "New hire paperwork for Zoë O'Neil", "To: {title}"]
  expect sheets[0][3..] == saved_details + sheet_numbers.map(number => "{whole[number][1]}: New")
  expect packet_name(ready_packet(pack, recipient)) == "New hire pack - Zoë O'Neil - {title}.html"
}

test "its cover says what becomes of each copy that's held" {
  var pack = all_handed_in()
  pack.answer(:role, "roaster")
  sign_outstanding(edit pack)
  expect packet_sheets(pack, :hr)[0][2..] == [
    "Sample: contains made-up answers",
    "To: HR",
    "Start date: January 11, 2027",
    "Workplace: at the roastery and from home",
    "Manager: Tomas Lindqvist",
    "Home address: 418 Alder Street, Portland, OR 97214",
    "Offer Acceptance: Replaces the copy signed January 1, 1970, at 00:00 UTC",
    "Emergency Contact Form: Unchanged",
    "Confidentiality Agreement: Replaces the copy signed January 1, 1970, at 00:00 UTC",
    "Vehicle Use Agreement: No longer applies",
  ]
}

test "changing an answer changes the files of just the recipients whose documents ask for it" {
  (fact, recipient) = (each(Fact.all), each(Recipient.all))
  var before = signed_pack()
  other = json.decode<Pack>(saved_pack)

  // At the roastery, none of the manager's documents has her start date or address.
  before.make_up(:workplace, each("hybrid", "roastery"))
  sign_outstanding(edit before)

  var after = copy before
  after.make_up(fact, other.answers.typed(fact))
  sign_outstanding(edit after)

  is_asked =
    recipient.documents(after.answers).any(document => document.questions(after.answers).has(fact))
  is_changed = before.answers.reading(fact) != after.answers.reading(fact)
  expect (packet_sheets(before, recipient) != packet_sheets(after, recipient))
    == (is_asked and is_changed)
}
