// The page's main jobs, each from the signed sample to its end. README.md shows the first.
import test_tabs { css, wait }
import ./printer { FakePrinter, Printer }
import ./rules/documents { Document }
import ./rules/pack_file { read_sheets }
import ./rules/recipients { Recipient }
import ./steps {
  correct, differing, download_and_hand_in, download_packet, downloaded_cover, flagged, in_card,
  keep, marks, offers_hand_in, open_sample, out_of_date, press_handed_in, progress, sample_line,
  sign_open_document, sign_what_is_left, turn_to, verdicts,
}

with test_tabs

test "a new workplace asks for two signatures again, and leaves the manager one document" {
  tab = open_sample("Documents")
  expect progress(tab) == "8 of 8 signed"
  tab.type("Workplace", "from home")
  expect progress(tab) == "5 of 7 signed, 2 to sign again"
  tab.click("See what changed")
  expect sign_what_is_left(tab) == ["Offer Acceptance", "Remote Work Agreement"]
  expect progress(tab) == "7 of 7 signed"

  tab.click("Hand in")
  [_, signed] = read_sheets(download_packet(tab, :manager)) else panic("it's a cover and a copy")
  expect signed[1] == "Remote Work Agreement"
  expect downloaded_cover(tab) == [
    sample_line,
    "To: Manager",
    "Start date: January 11, 2027",
    "Workplace: from home",
    "Manager: Tomas Lindqvist",
    "Home address: 418 Alder Street, Portland, OR 97214",
    "Remote Work Agreement: New",
  ]
}

test "a full stop after the manager changes Payroll's cover, but none of its documents" {
  tab = open_sample("Hand in")
  for recipient in Recipient.all { download_and_hand_in(tab, recipient) }

  correct(tab, :offer, :manager, "Tomas Lindqvist.")
  expect progress(tab) == "5 of 8 signed, 3 to sign again"
  expect out_of_date(tab) == "2 recipients out of date"
  tab.click("Hand in")
  expect verdicts(tab) == ["Up to date", "Out of date", "Out of date"]
  expect differing(tab) == [
    "Differs from what you handed in: Vehicle Use Agreement.",
    "Differs from what you handed in: Roastery Safety Rules, Remote Work Agreement.",
  ]
  _ = download_packet(tab, :payroll)
  expect downloaded_cover(tab)[4..] == [
    "Manager: Tomas Lindqvist.",
    "Home address: 418 Alder Street, Portland, OR 97214",
    "Offer Acceptance: Unchanged",
    "Tax Withholding: Unchanged",
    "Pay Authorization: Unchanged",
  ]
}

test "a legal name's full stop has to be signed, and stays in the names of files" {
  tab = open_sample("Documents")
  tab.type("Legal name", "Al Li Jr.")
  turn_to(tab, :offer)
  sign_open_document(tab, name: "Al Li Jr")
  expect tab.texts(css(".refusal")) == ["Type your whole legal name, Al Li Jr."]
  tab.click("Cancel")

  tab.click("Finished pack")
  expect sign_what_is_left(tab, name: "AL LI JR.").size == 8
  tab.click("Download")
  tab.click("Hand in")
  _ = download_packet(tab, :hr)
  expect tab.downloads().map(file => file.name)
    == ["New hire pack - Al Li Jr..html", "New hire pack - Al Li Jr. - HR.html"]
}

test "Undo is for the latest handing in alone, and lasts ten seconds" {
  tab = open_sample("Hand in")
  download_and_hand_in(tab, :payroll)
  download_and_hand_in(tab, :hr)
  expect tab.count(css("button", text: "Undo")) == 1
  tab.click("Undo")
  expect verdicts(tab)[..2] == ["Up to date", "Not handed in"]
  expect offers_hand_in(tab, :hr) and not tab.is_visible("Undo")

  press_handed_in(tab, :hr)
  wait(9s)
  expect tab.is_visible("Undo")
  wait(2s)
  expect not tab.is_visible("Undo") and verdicts(tab)[1] == "Up to date"
}

test "a packet that's printed after a download is the one that's handed in"
    with Printer = FakePrinter {} {
  tab = open_sample("Hand in")
  _ = download_packet(tab, :payroll)
  correct(tab, :payroll, :account_number, "99887766")
  sign_open_document(tab)
  tab.click("Hand in")
  tab.click("Print the packet for Payroll")
  press_handed_in(tab, :payroll)
  expect verdicts(tab)[0] == "Up to date" and marks(tab, :payroll) == List.filled(3, "Unchanged")
}

test "keeping the manager's answers takes the Sample line off that cover, and changes no copy" {
  tab = open_sample("Hand in")
  download_and_hand_in(tab, :manager)
  expect downloaded_cover(tab).has(sample_line)
  tab.click("Documents")
  for document in [Document.safety, :remote] {
    turn_to(tab, document)
    for fact in flagged(tab) { keep(tab, fact) }
  }

  tab.click("Hand in")
  expect verdicts(tab)[2] == "Up to date"
  expect not download_packet(tab, :manager).contains(sample_line)
  expect downloaded_cover(tab)[5..]
    == ["Roastery Safety Rules: Unchanged", "Remote Work Agreement: Unchanged"]
  expect download_packet(tab, :hr).contains(sample_line)
}

test "an address puts the focus in the blank that it names, if the document has that one" {
  (named, focused) = each(("dependents", "#blank-dependents"), ("bank", "h1"), ("nothing", "h1"))
  tab = open_sample("Documents")
  tab.visit("/?open=tax&blank={named}")
  expect tab.texts(css("h1")) == ["Tax Withholding"] and tab.is_focused(css(focused))
}

test "two doubts are asked about together, by just the review and recipients that have them" {
  tab = open_sample("Documents")
  turn_to(tab, :vehicle)
  tab.type("License expiry", "1/1/2027")
  tab.type("Date of birth", "1/1/2020")
  tab.click("Review and sign")
  expect tab.texts(css("dialog .doubts strong")) == ["Are these right?"]
  expect tab.texts(css("dialog .doubts li")) == [
    "Date of birth: You'd be under 14 on your start date.",
    "License expiry: Your license would expire before your start date.",
  ]
  tab.click("Cancel")

  tab.click("Hand in")
  expect tab.texts(in_card(:payroll, ".doubts strong")) == ["Is this right?"]
  expect tab.texts(in_card(:hr, ".doubts strong")) == ["Are these right?"]
  expect tab.count(in_card(:manager, ".doubts")) == 0
}
