import test_tabs { BrowserTab, css, open_tab }
import ../printer { FakePrinter }
import ../rules/facts { Fact }
import ../rules/pack { sign_as, signed_pack }
import ../rules/pack_file { read_sheets }
import ../rules/packet { all_handed_in }
import ../rules/recipients { Recipient }
import ../steps {
  download_packet, has_packet, in_card, marks, offers_hand_in, open_sample, open_with,
  press_handed_in, sample_line, sign_open_document, sign_what_is_left, turn_to, verdicts,
  waiting_for,
}
import ../stored { save_in_another_tab, save_unnoticed }

with test_tabs

test "with nothing filled in, each recipient leads to its documents" {
  tab = open_tab("/")
  tab.click("Hand in")
  expect verdicts(tab) == List.filled(3, "Not handed in")
  expect not Recipient.all.any(recipient => has_packet(tab, recipient))
  expect tab.texts(in_card(:hr, ".left")) == ["The packet is waiting for 4 signatures."]
  tab.click("Fill in Tax Withholding")
  expect tab.texts(css("h1")) == ["Tax Withholding"]
}

test "each of the signed sample's packets has its own documents, and no one else's answers" {
  tab = open_sample("Hand in")
  [payroll, hr, manager] =
    Recipient.all.map(recipient => download_packet(tab, recipient)) else panic("there are three")
  expect tab.downloads().map(file => file.name) == [
    "New hire pack - Maya Okafor - Payroll.html",
    "New hire pack - Maya Okafor - HR.html",
    "New hire pack - Maya Okafor - Manager.html",
  ]
  expect read_sheets(payroll)[0][1..] == [
    "New hire paperwork for Maya Okafor",
    sample_line,
    "To: Payroll",
    "Start date: January 11, 2027",
    "Workplace: at the roastery and from home",
    "Manager: Tomas Lindqvist",
    "Home address: 418 Alder Street, Portland, OR 97214",
    "Offer Acceptance: New",
    "Tax Withholding: New",
    "Pay Authorization: New",
  ]
  expect [payroll, hr, manager].map(file => read_sheets(file).size - 1) == [3, 4, 2]
  for number in ["000-12-3456", "00482913"] {
    expect payroll.contains(number) and not hr.contains(number) and not manager.contains(number)
  }

  for text in ["March 14, 1996", "$76,000"] {
    expect hr.contains(text) and not manager.contains(text)
  }

  expect verdicts(tab) == List.filled(3, "Not handed in")
}

test "Payroll's packet goes out before the pack is complete, and has no Sample line of HR's" {
  set_time_limit(120s)
  tab = open_tab("/")
  tab.type("Legal name", "Ana Li")
  tab.type("Role", "Delivery Driver")
  tab.type("Workplace", "at the downtown office")
  turn_to(tab, :payroll)
  tab.type("Pay method", "paper check")
  tab.click("Answers")
  hers: List<(Fact, Text)> = [
    (:address, "9 Elm St"),
    (:start_date, "2/1/2027"),
    (:manager, "Priya Raman"),
    (:birth_date, "7/4/1990"),
    (:tax_number, "000987654"),
    (:filing_status, "single"),
    (:dependents, "1"),
    (:extra_withholding, "0"),
    (:email, "ana@example.com"),
  ]
  for (fact, text) in hers { tab.type(css("#blank-{fact.name}"), text) }

  tab.click("Hand in")
  _ = sign_what_is_left(tab, recipient: :payroll, name: "Ana Li")
  expect read_sheets(download_packet(tab, :payroll)).size == 4
  expect waiting_for(tab, :hr) == ["Emergency Contact Form", "Vehicle Use Agreement"]
  expect verdicts(tab) == ["Not handed in", "Not handed in", "Nothing to hand in"]
  expect not has_packet(tab, :hr) and not has_packet(tab, :manager)
  tab.click("Finished pack")
  expect tab.texts(css("h1")) == ["2 signatures to go"]

  tab.click("Documents")
  tab.click("Make up the rest")
  tab.click("Hand in")
  _ = sign_what_is_left(tab, recipient: :hr, name: "Ana Li")
  expect download_packet(tab, :hr).contains(sample_line)
  expect has_packet(tab, :payroll) and not download_packet(tab, :payroll).contains(sample_line)
}

test "a packet that's only a cover leads to her name, if that's missing" {
  var pack = all_handed_in()
  pack.answer(:workplace, "office")
  pack.answer(:legal_name, "")
  tab = open_with(pack, "hand_in")
  expect marks(tab, :manager) == List.filled(2, "No longer applies")
  expect not has_packet(tab, :manager)
  tab.click("your legal name")
  expect tab.is_focused(css("#blank-legal_name"))
  tab.type("Legal name", "Jo Reyes")
  tab.click("Hand in")
  expect not download_packet(tab, :manager).contains(sample_line) and tab.downloads().size == 1
}

test "a doubt shows with just the recipients whose documents ask for it, and never goes out" {
  doubt = "Your license would expire before your start date."
  tab = open_with(signed_pack(), "vehicle")
  tab.type("License expiry", "1/1/2027")
  sign_open_document(tab)
  tab.click("Hand in")
  expect tab.texts(css(".doubts span")) == [doubt] and tab.has_text(css("#to-hr"), doubt)
  file = download_packet(tab, :hr)
  expect file.contains("January 1, 2027") and not file.contains("would expire")

  open_tab("/?open=tax").type("Date of birth", "1/1/2020")
  expect Recipient.all.map(recipient => tab.count(in_card(recipient, ".doubts li"))) == [1, 2, 0]
}

test "a tab that missed a correction gives no packet that it affects, and gives the others" {
  var pack = signed_pack()
  tab = open_with(pack, "hand_in")
  pack.answer(:account_number, "99887766")
  save_unnoticed(tab, pack)
  expect download_packet(tab, :payroll) == ""
  expect waiting_for(tab, :payroll) == ["Pay Authorization"] and not has_packet(tab, :payroll)
  expect tab.is_visible("Review and sign Pay Authorization")
  tab.set_storage_full(each(false, true))
  expect read_sheets(download_packet(tab, :hr)).size == 5
}

test "if the correction was signed too, the packet has it" {
  var pack = signed_pack()
  tab = open_with(pack, "hand_in")
  pack.answer(:account_number, "99887766")
  sign_as(edit pack, :payroll, "Maya Okafor")
  save_unnoticed(tab, pack)
  file = download_packet(tab, :payroll)
  expect file.contains("99887766") and not file.contains("00482913")
}

// Returns all that would be printed. If that has a sheet, it has nothing but sheets.
fn on_paper(tab: BrowserTab) -> Text {
  tab.set_printing(true)
  (text, sheets) = (tab.texts(css("body")).join(" "), tab.texts(css(".paper")).join(" "))
  tab.set_printing(false)
  expect sheets.is_empty() or text == sheets
  text
}

test "a printed packet has its cover and copies, and nothing else" with Printer = FakePrinter {} {
  set_time_limit(120s)
  var pack = all_handed_in()
  pack.answer(:license_expiry, "1/1/2027")
  sign_as(edit pack, :vehicle, "Maya Okafor")
  tab = open_with(pack, "hand_in")

  // So there's a doubt, a toast, a warning and an earlier packet to leave out.
  tab.click("Print the packet for Payroll")
  press_handed_in(tab, :payroll)
  tab.set_storage_full(true)
  tab.click("Print the packet for HR")
  expect Printer.print.calls.size == 2 and tab.downloads().is_empty()
  expect offers_hand_in(tab, :hr) and verdicts(tab)[1] == "Out of date"
  expect not tab.is_visible(css(".paper"))

  text = on_paper(tab)
  for left_out in ["Complete", "000-12-3456", "00482913", "would expire"] {
    expect not text.contains(left_out)
  }

  tab.set_printing(true)
  expect tab.texts(css(".cover :is(h2, strong, .sample)")) == ["Maya Okafor", "To: HR", sample_line]
  expect tab.texts(css(".cover small"))
    == ["Unchanged", "Unchanged", "Unchanged", "Replaces the copy signed Jan 1, 1970, 12:00 AM"]
  wordings = Recipient.hr.documents(pack.answers).map(document => document.wording(pack.answers))
  for titles in [".cover li span", ".signed-copy h2"] {
    expect tab.texts(css(titles)) == wordings.map(wording => wording.title)
  }

  expect tab.texts(css(".clause p"))
    == wordings.flat_map(wording => wording.sections.map(section => section.body))
  expect tab.texts(css(".handwriting")) == List.filled(4, "Maya Okafor")
}

test "it leaves the paper once she's back, or it's corrected" with Printer = FakePrinter {} {
  set_time_limit(120s)
  var pack = signed_pack()
  tab = open_with(pack, "hand_in")
  tab.click("Print the packet for Payroll")
  expect on_paper(tab).contains("00482913")
  if each(false, true) {
    tab.click(css("h1"))
  } else {
    pack.answer(:dependents, "2")
    save_in_another_tab(tab, pack)
  }

  expect on_paper(tab).starts_with("Hand in") and not on_paper(tab).contains("00482913")
}

test "a tab that missed a correction doesn't print the packet" with Printer = FakePrinter {} {
  var pack = signed_pack()
  tab = open_with(pack, "hand_in")
  pack.answer(:account_number, "99887766")
  save_unnoticed(tab, pack)
  tab.click("Print the packet for Payroll")
  expect Printer.print.calls.is_empty() and not offers_hand_in(tab, :payroll)
  expect waiting_for(tab, :payroll) == ["Pay Authorization"]
}
