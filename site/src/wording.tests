// A document is drawn in several places, each by its own code. They all have to say the same.
import json
import test_tabs { BrowserTab, css }
import ./rules/documents { Document, Wording }
import ./rules/facts { Fact }
import ./rules/pack { Pack, signed_pack }
import ./rules/pack_file { read_sheets }
import ./rules/texts { saved_pack }
import ./steps { open_with, shown_in_blank, sign_open_document, sign_open_review, turn_to }
import ./stored { stored_pack }

with test_tabs

type Filling = whole | paid_by_check | with_full_stops | mistaken | empty

// Unlike the sample's, these answers aren't typed the way that the documents spell them.
fn unsigned_pack(filling: Filling) -> Pack {
  saved = json.try_decode<Pack>(saved_pack) else panic("the saved pack can be read")
  var pack = Pack()
  if filling == :empty { return pack }
  for fact in Fact.all {
    pack.answer(fact, saved.answers.typed(fact))
    if filling == :mistaken and fact.kind != :choice { pack.answer(fact, " ?  ! ") }
    if filling == :with_full_stops and fact.kind is :words | :code {
      pack.answer(fact, "{saved.answers.typed(fact)}. ")
    }
  }

  if filling == :paid_by_check { pack.answer(:pay_method, "paper_check") }
  pack
}

fn lines_of(wording: Wording) -> List<Text> {
  var lines: List<Text> = [wording.title]
  for section in wording.sections { lines += [section.heading, section.body] }

  lines
}

fn copy_lines(tab: BrowserTab, inside: Str) -> List<Text> {
  tab.texts(css("{inside} h2, {inside} .clause > *"))
}

// Returns an unsigned open document from its title to its foot, with each field's text in place.
fn open_text(tab: BrowserTab) -> Text {
  sheets = tab.screen()
    .lines()
    .filter(line => line.starts_with("Larkspur Coffee Roasters "))
    .map(line => "{line["Larkspur Coffee Roasters ".size..]}")
  var text: Text = sheets[0].cut_text(" [Review and sign]").0.cut_text(" Before you sign").0
  for advice in tab.texts(css(".advice")) { text = text.replace(" {advice}", "") }

  for fact in Fact.all {
    if not text.contains("<{fact.label}: ") { continue }
    field = "<{fact.label}: \"{tab.value(css("#blank-{fact.name}"))}\">"
    text = text.replace("First payday follows from your start date: {field}", "")

    // `screen` puts a space after every field, even before punctuation.
    for stop in [",", "."] { text = text.replace("{field} {stop}", "{field}{stop}") }

    text = text.replace(field, shown_in_blank(tab, fact))
  }

  text
}

test "an open document says just what its wording does, however far she has got" {
  set_time_limit(120s)
  pack = unsigned_pack(each(Filling.all))
  tab = open_with(pack, "offer")
  for document in Document.all {
    turn_to(tab, document)
    expect open_text(tab) == lines_of(document.wording(pack.answers)).join(" ")
  }
}

test "so does its miniature, and the table of answers has the same readings" {
  pack = unsigned_pack(each(Filling.all))
  tab = open_with(pack, "desk")
  for document in Document.all {
    expect tab.texts(css("[data-document={document.name}] h2")) == [document.title]
    expect tab.texts(css("[data-document={document.name}] p"))
      == document.wording(pack.answers).sections.map(section => section.body)
  }

  tab.click("Answers")
  for fact in documents.all_blanks(pack.answers) {
    expect shown_in_blank(tab, fact) == pack.answers.reading(fact)
  }
}

test "the words that she fills in are those that she reviews, signs, sees finished and downloads" {
  set_time_limit(120s)
  pack = unsigned_pack(each(Filling.whole, :paid_by_check, :with_full_stops))
  tab = open_with(pack, "offer")
  var reviewed = List<Text>()
  for document in Document.all {
    turn_to(tab, document)
    filled_in = open_text(tab)
    tab.click("Review and sign")
    expect copy_lines(tab, "dialog").join(" ") == filled_in
    reviewed += copy_lines(tab, "dialog")
    sign_open_review(tab, name: pack.answers.reading(:legal_name))
  }

  stored = stored_pack(tab)
  expect stored.signatures.values().flat_map(signature => lines_of(signature.wording)) == reviewed

  tab.click("See the finished pack")
  expect copy_lines(tab, ".signed-copy") == reviewed

  // After the cover, each sheet has a letterhead above its wording, and a name and a time below.
  tab.click("Download")
  sheets = read_sheets(tab.downloads()[0].text())[1..]
  expect sheets.flat_map(lines => lines[1..lines.size - 2].list()) == reviewed
}

test "the printed pack has every word that she signed, and none of the page's controls" {
  set_time_limit(120s)
  pack = json.decode<Pack>(saved_pack)
  tab = open_with(pack, "finished")
  expect tab.is_visible("Download") and tab.is_visible("Answers")
  tab.set_printing(true)
  expect not tab.is_visible("Download") and not tab.is_visible("Answers")
  expect copy_lines(tab, ".signed-copy")
    == pack.signatures.values().flat_map(signature => lines_of(signature.wording))
  expect tab.texts(css(".signature .handwriting")) == List.filled(8, "Zoë O'Neil")
}

test "the line that asks for the start date isn't printed" {
  set_time_limit(120s)
  tab = open_with(unsigned_pack(:whole), "payroll")
  expect tab.is_visible(css("#blank-start_date"))
  tab.set_printing(true)
  expect tab.is_visible(css("#blank-email")) and not tab.is_visible(css(".source"))
}

test "an answer's full stop also ends its sentence, and stays in the middle of one" {
  set_time_limit(120s)
  tab = open_with(signed_pack(), "offer")
  tab.type("Manager", "Tom Lind Jr.")
  tab.type("Home address", "9 Elm St.")
  turn_to(tab, :payroll)
  tab.type("Pay method", "paper check")
  for document in Document.all {
    turn_to(tab, document)
    if not tab.is_visible("Review and sign") { continue }
    expect not open_text(tab).contains("..")
    sign_open_document(tab)
  }

  tab.click("Finished pack")
  tab.click("Download")
  for text in [tab.screen(), tab.downloads()[0].text()] {
    expect not text.contains("..")
    for words in [
      "of 9 Elm St., accept",
      "report to Tom Lind Jr.",
      "Mail each check to me at 9 Elm St.",
      "Tom Lind Jr. will show me",
      "Manager: Tom Lind Jr.",
    ] {
      expect text.contains(words)
    }
  }
}

test "nor does the page double one in its own sentences, or in the margin's quotes" {
  tab = open_with(unsigned_pack(:with_full_stops), "desk")
  expect tab.texts(css(".introduction"))[0].starts_with("My name is I'm the new")
  tab.type("Legal name", "Al Li")
  expect tab.texts(css(".introduction"))[0].starts_with("My name is . I'm the new")
  tab.type("Legal name", "Al Li Jr.")

  turn_to(tab, :remote)
  tab.focus("Manager")
  expect tab.has_text(css(".margin"), "report to") and not tab.has_text(css(".margin"), "..")
  sign_open_document(tab, name: "Al Li")
  expect tab.texts(css(".refusal")) == ["Type your whole legal name, Al Li Jr."]
}
