// The details on a cover, wherever that's drawn: on screen, in a download and in print.
import test_tabs { BrowserTab, css, open_tab }
import ./printer { FakePrinter, Printer }
import ./rules/documents { Document }
import ./rules/facts { Fact }
import ./rules/pack { signed_pack }
import ./rules/pack_file { read_sheets }
import ./rules/recipients { Recipient }
import ./steps {
  download_packet, downloaded_cover, marks, open_sample, open_with, out_of_date, press_handed_in,
  progress, sample_line, sign_open_document, sign_what_is_left, verdicts,
}
import ./stored { store_text }

with test_tabs

const sample_details: List<Text> = [
  "Start date: January 11, 2027",
  "Workplace: at the roastery and from home",
  "Manager: Tomas Lindqvist",
  "Home address: 418 Alder Street, Portland, OR 97214",
]

// Every line of the cover that's showing, from under her name down, apart from the list's notes.
fn drawn_cover(tab: BrowserTab) -> List<Text> {
  tab.texts(css(".cover > :not(.letterhead, .title, ol), .cover li span"))
}

// Signs from Finished pack, and expects that nothing else asked to be signed.
fn sign_again(tab: BrowserTab, withdrawn: [Document]) {
  tab.click("Finished pack")
  expect sign_what_is_left(tab) == withdrawn.map(document => "{document.title}")
}

test "the finished pack has the four details just above its list" with Printer = FakePrinter {} {
  set_time_limit(120s)
  tab = open_sample("Finished pack")
  expected = ["{sample_line}"] + sample_details + Document.all.map(document => "{document.title}")
  expect drawn_cover(tab) == expected
  tab.click("Download")
  expect downloaded_cover(tab) == expected
  tab.click("Print")
  tab.set_printing(true)
  expect Printer.print.calls.size == 1 and drawn_cover(tab) == expected
}

test "so does each of the signed sample's packets" with Printer = FakePrinter {} {
  set_time_limit(120s)
  (tab, recipient) = (open_sample("Hand in"), each(Recipient.all))
  titles = recipient.documents(signed_pack().answers).map(document => "{document.title}")
  _ = download_packet(tab, recipient)
  expect downloaded_cover(tab)
    == ["{sample_line}", "To: {recipient.title}"]
      + sample_details
      + titles.map(title => "{title}: New")
  tab.click("Print the packet for {recipient.title}")
  tab.set_printing(true)
  expect drawn_cover(tab) == ["{sample_line}"] + sample_details + titles
  expect tab.texts(css(".cover small")) == List.filled(titles.size, "New")
}

// Starts at Finished pack, and downloads that and then each packet.
fn expect_on_all_covers(tab: BrowserTab, details: [Text]) {
  expect tab.texts(css(".detail")) == details
  tab.click("Download")
  expect downloaded_cover(tab)[1..5] == details
  tab.click("Hand in")
  for recipient in Recipient.all {
    expect download_packet(tab, recipient) != "" and downloaded_cover(tab)[2..6] == details
  }
}

test "a new address is on every cover, and leaves a document without it unchanged" {
  tab = open_sample("Hand in")
  for recipient in Recipient.all {
    expect download_packet(tab, recipient).contains("418 Alder Street")
    press_handed_in(tab, recipient)
  }

  tab.click("Answers")
  tab.type(css("#blank-address"), "9 Elm St, Salem, OR 97301")
  sign_again(tab, [:offer, :emergency, :tax, :remote])
  expect_on_all_covers(
    tab,
    sample_details[..3].list() + ["Home address: 9 Elm St, Salem, OR 97301"],
  )
  [_, _, _, whole, payroll, hr, manager] = tab.downloads() else panic("there are four new files")
  for file in [whole, payroll, hr, manager] { expect not file.text().contains("418 Alder Street") }

  expect read_sheets(payroll.text())[0].last() == "Pay Authorization: Unchanged"
}

test "a new start date is on every cover, spelled as the documents spell it" {
  tab = open_sample("Answers")
  tab.type(css("#blank-start_date"), "2/1/2027")
  sign_again(tab, [:offer, :payroll, :secrets, :remote])
  expect_on_all_covers(tab, ["Start date: February 1, 2027"] + sample_details[1..].list())
}

// What she has done about the start date and address, which Roastery Safety Rules doesn't ask for.
type Elsewhere = nothing | typed | made_up

test "Roastery Safety Rules alone gives just the two details that it has"
    with Printer = FakePrinter {} {
  set_time_limit(120s)
  tab = open_tab("/?open=safety")
  hers: List<(Fact, Text)> = [
    (:legal_name, "Ana Li"),
    (:workplace, "at the roastery"),
    (:manager, "Priya Raman"),
    (:shoe_size, "7"),
    (:contact_name, "Bo Li"),
    (:contact_phone, "5035550111"),
  ]
  for (fact, text) in hers { tab.type(css("#blank-{fact.name}"), text) }

  sign_open_document(tab, name: "Ana Li")
  match each(Elsewhere.all) {
    :nothing => {}
    :typed => {
      tab.click("Answers")
      tab.type(css("#blank-start_date"), "2/1/2027")
      tab.type(css("#blank-address"), "9 Elm St")
    }
    :made_up => {
      tab.click("Documents")
      tab.click("Make up the rest")
    }
  }

  tab.click("Hand in")
  details: List<Text> = ["Workplace: at the roastery", "Manager: Priya Raman"]
  _ = download_packet(tab, :manager)
  expect downloaded_cover(tab) == ["To: Manager"] + details + ["Roastery Safety Rules: New"]
  tab.click("Print the packet for Manager")
  tab.set_printing(true)
  expect drawn_cover(tab) == details + ["Roastery Safety Rules"]
}

test "a detail is plain text, and a long one wraps on a phone" {
  set_time_limit(120s)
  address = "w".repeat(200)
  tab = open_with(signed_pack(), "offer")
  tab.resize(360, 740)
  tab.type("Manager", "Bo <b>& Co")
  tab.type("Home address", address)
  sign_again(tab, [:offer, :emergency, :tax, :safety, :vehicle, :remote])
  tab.click("Download")
  for cover in [drawn_cover(tab), downloaded_cover(tab)] {
    expect cover[3..5] == ["Manager: Bo <b>& Co", "Home address: {address}"]
  }

  expect not tab.downloads()[0].text().contains("<b>")
  for part in ["html", ".cover", ".detail:last-of-type"] {
    expect not tab.overflows_horizontally(css(part))
  }

  // No line of a phone holds 40 of these letters.
  one_line = tab.bounding_box(css(".detail", text: "Manager: Bo <b>& Co")).height
  expect tab.bounding_box(css(".detail:last-of-type")).height > 5.0 * one_line
}

// The signed sample with every packet handed in, as the page saved it before covers had details.
const handed_in_pack: Str = embed "rules/golden/handed_in_pack.json"

test "a pack that was handed in before there were details is still complete and up to date" {
  tab = open_tab("/")
  store_text(tab, handed_in_pack)
  tab.visit("/?open=hand_in")
  expect progress(tab) == "8 of 8 signed" and out_of_date(tab) == ""
  expect verdicts(tab) == List.filled(3, "Up to date")
  expect marks(tab, :payroll) == List.filled(3, "Unchanged")
  _ = download_packet(tab, :payroll)
  expect downloaded_cover(tab)[2..]
    == sample_details + [
      "Offer Acceptance: Unchanged",
      "Tax Withholding: Unchanged",
      "Pay Authorization: Unchanged",
    ]
}
