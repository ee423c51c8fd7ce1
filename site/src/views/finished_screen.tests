import test_tabs { BrowserTab, css, open_tab, wait }
import ../printer { FakePrinter }
import ../rules/facts { Fact }
import ../rules/pack { Pack, filled_pack, sign_as, sign_outstanding, signed_pack }
import ../rules/pack_file { read_sheets }
import ../steps {
  flagged, keep, open_sample, open_with, progress, sample_line, sign_from_list, sign_open_document,
  sign_what_is_left, verdicts,
}
import ../stored { is_saved_as, save_unnoticed }

with test_tabs

test "with nothing filled in, it leads back to the documents" {
  tab = open_tab("/?open=finished")
  expect tab.texts(css("h1")) == ["8 signatures to go"] and not tab.is_visible("Print")
  tab.click("Fill in Tax Withholding")
  expect tab.texts(css("h1")) == ["Tax Withholding"]
}

test "the last signature produces a pack of just the documents that apply" {
  tab = open_with(filled_pack(), "offer")
  tab.type("Role", "Packing Associate")
  tab.type("Workplace", "at the downtown office")
  titles: List<Text> = [
    "Offer Acceptance",
    "Emergency Contact Form",
    "Tax Withholding",
    "Pay Authorization",
  ]
  for title in titles[1..] {
    sign_open_document(tab)
    wait(1m)
    tab.click("Next: {title}")
  }

  expect not tab.is_visible("See the finished pack")
  sign_open_document(tab)
  tab.click("See the finished pack")
  expect tab.is_visible("Print") and tab.texts(css(".cover h2")) == ["Maya Okafor"]
  expect tab.texts(css(".cover li span")) == titles and tab.texts(css(".signed-copy h2")) == titles
  times = [0, 1, 2, 3].map(minute => "Mar 1, 2027, 9:0{minute} AM")
  expect tab.texts(css(".cover li small")) == times
  expect tab.texts(css(".signature small")) == times.map(time => "Signed {time}")
}

test "a correction in another tab takes the pack away until she has signed again" {
  tab = open_with(signed_pack(), "finished")
  open_tab("/?open=safety").type("Emergency contact", "Obi Okafor")
  expect tab.texts(css("h1")) == ["2 signatures to go"] and not tab.is_visible("Print")
  expect tab.texts(css("h2")) == ["Emergency Contact Form", "Roastery Safety Rules"]
  expect tab.texts(css("del")) == ["Ada", "Ada"] and tab.texts(css("ins")) == ["Obi", "Obi"]

  sign_from_list(tab, "Emergency Contact Form")
  expect tab.texts(css("h1")) == ["1 signature to go"]
  expect tab.is_focused("Review and sign Roastery Safety Rules")
  sign_from_list(tab, "Roastery Safety Rules")
  expect tab.texts(css(".clause p")).count(text => text.contains("Obi Okafor")) == 2
  expect not tab.has_text(css("main"), "Ada")
}

test "the download has the same words as the screen, and no markup from an answer" {
  tab = open_with(signed_pack(), "secrets")
  tab.type("Earlier work", "<script>beans & co")
  sign_open_document(tab, name: "MAYA OKAFOR")
  tab.click("See the finished pack")
  tab.click("Download")
  [file] = tab.downloads() else panic("there should be one download")
  expect file.name == "New hire pack - Maya Okafor.html" and not file.text().contains("<script")

  text = file.text()
    .replace("&lt;", "<")
    .replace("&gt;", ">")
    .replace("&#39;", "'")
    .replace("&amp;", "&")
  expect tab.count(css(".clause p")) == 30 and text.split_text("<p>").list().size == 31
  for body in tab.texts(css(".clause p")) { expect text.contains("<p>{body}</p>") }
  for title in tab.texts(css(".signed-copy h2")) {
    expect text.contains("<li>{title}</li>") and text.contains("<h2>{title}</h2>")
  }

  expect text.contains("MAYA OKAFOR</p>\n<small>Signed March 1, 2027, at 09:00 UTC")
}

test "the signed sample's cover says that it's one, on screen, in the download and in print" {
  set_time_limit(120s)
  tab = open_sample("Finished pack")
  expect progress(tab) == "8 of 8 signed" and tab.has_text(css(".cover"), sample_line)
  tab.click("Download")
  expect read_sheets(tab.downloads()[0].text())[0].has(sample_line)
  tab.set_printing(true)
  expect tab.is_visible(sample_line)
}

test "it says so for as long as a document that applies asks for a made-up answer" {
  set_time_limit(120s)
  license: List<Fact> = [:license_number, :license_state, :license_expiry]
  tab = open_with(signed_pack(), "answers")
  for fact in Fact.all {
    if not license.has(fact) { keep(tab, fact) }
  }

  tab.click("Finished pack")
  expect progress(tab) == "8 of 8 signed" and tab.is_visible(sample_line)

  tab.click("Documents")
  tab.type("Role", "Coffee Roaster")
  tab.click("Finished pack")
  expect sign_what_is_left(tab) == ["Offer Acceptance", "Confidentiality Agreement"]
  tab.click("Download")
  expect not tab.is_visible(sample_line) and not tab.downloads()[0].text().contains(sample_line)

  tab.click("Answers")
  tab.type(css("#blank-role"), "Delivery Driver")
  expect flagged(tab) == license
}

test "Print only prints, and Download only downloads" with Printer = FakePrinter {} {
  tab = open_with(signed_pack(), "finished")
  tab.click("Print")
  expect Printer.print.calls.size == 1 and tab.downloads().is_empty()
  expect tab.count(css(".signed-copy")) == 8
  tab.click("Download")
  expect Printer.print.calls.size == 1 and tab.downloads().size == 1
}

test "it's her own copy, which records nothing and leads to Hand in" with Printer = FakePrinter {} {
  tab = open_with(signed_pack(), "finished")
  expect tab.has_text(css("hgroup"), "your own copy") and not tab.has_text(css("hgroup"), "manager")
  tab.click(each("Download", "Print"))
  expect is_saved_as(tab, signed_pack())
  tab.click("go to Hand in")
  expect verdicts(tab) == List.filled(3, "Not handed in") and tab.count(css(".offer")) == 0
}

test "an unfinished pack leads to Hand in too" {
  tab = open_tab("/?open=finished")
  tab.click("go to Hand in")
  expect tab.title() == "Hand in"
}

test "a tab that missed a correction gives nothing out" with Printer = FakePrinter {} {
  var pack = signed_pack()
  tab = open_with(pack, "finished")
  pack.answer(:account_number, "99887766")
  save_unnoticed(tab, pack)
  tab.click(each("Download", "Print"))
  expect tab.downloads().is_empty() and Printer.print.calls.is_empty()
  expect tab.texts(css("h1")) == ["1 signature to go"]
}

test "if the correction was signed too, the file has it" {
  var pack = signed_pack()
  tab = open_with(pack, "finished")
  pack.answer(:account_number, "99887766")
  sign_as(edit pack, :payroll, "Maya Okafor")
  save_unnoticed(tab, pack)
  tab.click("Download")
  text = tab.downloads()[0].text()
  expect text.contains("99887766") and not text.contains("00482913")
}

type Missed = nothing | correction | signed_correction | fewer_documents | kept_answers | erasure

fn sample_after(missed: Missed) -> Pack {
  var pack = signed_pack()
  match missed {
    :nothing => {}
    :correction | :signed_correction => pack.answer(:address, "9 Elm St")
    :fewer_documents => pack.answer(:role, "packer")
    :kept_answers => for fact in Fact.all { pack.keep(fact) }
    :erasure => return Pack()
  }

  if missed != :correction { sign_outstanding(edit pack) }
  pack
}

test "whatever a tab has missed, it gives out just the saved pack" with Printer = FakePrinter {} {
  set_time_limit(120s)
  (newest, button) = (sample_after(each(Missed.all)), each("Download", "Print"))
  tab = open_with(signed_pack(), "finished")
  save_unnoticed(tab, newest)

  // Reading needs no room, so this mustn't raise a warning.
  tab.set_storage_full(true)
  tab.click(button)

  expected = finish(newest).map(done => "{pack_file.contents(done).text()}")
  expect tab.downloads().first()?.text() == if button == "Download" { expected } else { none }
  expect Printer.print.calls.size == Int(button == "Print" and expected is not none)
  expect tab.screen() == open_tab("/?open=finished").screen()
}

test "a tab whose own changes can't be saved gives what it shows" with Printer = FakePrinter {} {
  tab = open_with(signed_pack(), "payroll")
  tab.set_storage_full(true)
  tab.type("Account number", "99887766")
  sign_open_document(tab)
  tab.click("Finished pack")
  if each(false, true) { save_unnoticed(tab, Pack()) }
  tab.click("Download")
  tab.click("Print")
  expect tab.downloads()[0].text().contains("99887766") and Printer.print.calls.size == 1
  expect progress(tab) == "8 of 8 signed" and tab.has_text(css(".signed-copy"), "99887766")
  expect tab.has_text(css(".warning"), "Your latest changes aren't saved")
}
