import html
import json
import ./documents
import ./facts { Fact }
import ./finished { finish }
import ./pack { Pack, filled_pack, sign_as, signed_pack }
import ./sample
import ./texts { saved_pack }

// Reads a file as a browser would, and returns the lines of text on each of its sheets.
pub fn read_sheets(file: Str) -> List<List<Text>> {
  var sheets = List<List<Text>>(), lines = List<Text>(), line = ""
  for token in html.tokens(file) {
    match token {
      :start(tag) if tag.name == "body" => lines.clear()
      :text(text) => line.add(text)
      :end(tag) => {
        if not line.is_blank() { lines.push(line.trim()) }
        line.clear()
        if tag == "article" { sheets.push(replace(edit lines, [])) }
      }
      else => {}
    }
  }

  expect lines.is_empty()
  sheets
}

fn finished_from(pack: Pack) -> FinishedPack { finish(pack) else panic("everything is signed") }

test "the file has a cover, and then each signed copy word for word, and nothing else" {
  done = finished_from(json.decode<Pack>(saved_pack))
  sheets = read_sheets(contents(done).text())
  expect sheets.size == 9
  expect sheets[0][..2] == ["Larkspur Coffee Roasters", "New hire paperwork for Zoë O'Neil"]
  expect sheets[0][2..] == done.copies.map(signed => signed.signature.wording.title)

  // She signed one each minute.
  for minute, signed in done.copies {
    var lines: List<Text> = ["Larkspur Coffee Roasters", signed.document.title]
    for section in signed.signature.wording.sections { lines += [section.heading, section.body] }

    lines += ["Zoë O'Neil", "Signed January 8, 2027, at 09:0{minute} UTC"]
    expect sheets[minute + 1] == lines
  }
}

test "whatever she types reads back from the file as she signed it" (typed: Text) {
  var pack = signed_pack()
  pack.answer(:prior_work, "{typed} </p><!-- &amp; \"a\" {typed}")
  sign_as(edit pack, :secrets, "Maya Okafor")
  lines = read_sheets(contents(finished_from(pack)).text())[5]
  expect lines[7].ends_with("is excluded: {pack.answers.reading(:prior_work)}.")
}

// A packer in the office who is paid by check has no use for these.
const set_aside: List<Fact> = [
  :bank, :account_type, :routing_number, :account_number, :prior_work, :shoe_size,
  :license_number, :license_state, :license_expiry, :workspace,
]

test "any one made-up answer makes the file a sample, unless she edits it or has no use for it" {
  fact = each(Fact.all)
  var pack = filled_pack()
  pack.answer(fact, "")
  expect sample.fill_empty(edit pack) == [fact]

  var is_sample = true
  if each(false, true) {
    pack.answer(:role, "packer")
    pack.answer(:workplace, "office")
    pack.answer(:pay_method, "paper_check")
    is_sample = not set_aside.has(fact) and fact is not :role | :workplace | :pay_method
  }

  for document in documents.that_apply(pack.answers) { sign_as(edit pack, document, "Maya Okafor") }

  cover = read_sheets(contents(finished_from(pack)).text())[0]
  expect cover.has("Sample: contains made-up answers") == is_sample
}
