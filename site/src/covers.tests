// The details on a cover, wherever that's drawn: on screen, in a download and in print.
import test_tabs { BrowserTab, css, open_tab }
import ./printer { FakePrinter, Printer }
import ./rules/documents { Document }
import ./rules/pack { signed_pack }
import ./rules/pack_file { read_sheets }
import ./steps { marks, open_with, out_of_date, progress, sign_from_list, standings }

with test_tabs

const sample_line = "Sample: contains made-up answers"

const sample_details: List<Text> = [
  "Start date: January 11, 2027",
  "Workplace: at the roastery and from home",
  "Manager: Tomas Lindqvist",
  "Home address: 418 Alder Street, Portland, OR 97214",
]

// Every line of the cover that's showing, from under her name down, apart from the list's notes.
fn drawn_cover(tab: BrowserTab) -> List<Text> {
  tab.texts(css(".cover > :not(.letterhead, .title, ol), .cover li span"))
}

// Likewise, for the latest download.
fn downloaded_cover(tab: BrowserTab) -> List<Text> {
  file = tab.downloads().last() else panic("something was downloaded")
  read_sheets(file.text())[0][2..].list()
}

// Signs from Finished pack, once it's clear that nothing else asks to be signed.
fn sign_again(tab: BrowserTab, withdrawn: [Document]) {
  tab.click("Finished pack")
  expect tab.texts(css(".outstanding h2")) == withdrawn.map(document => "{document.title}")
  for document in withdrawn { sign_from_list(tab, document.title) }
}

test "the finished pack has the four details just above its list" with Printer = FakePrinter {} {
  set_time_limit(120s)
  tab = open_tab("/")
  tab.click("Try a signed sample")
  tab.click("Finished pack")
  expected = ["{sample_line}"] + sample_details + Document.all.map(document => "{document.title}")
  expect drawn_cover(tab) == expected
  tab.click("Download")
  expect downloaded_cover(tab) == expected
  tab.click("Print")
  tab.set_printing(true)
  expect Printer.print.calls.size == 1 and drawn_cover(tab) == expected
}

test "a detail is plain text, and a long one wraps on a phone" {
  set_time_limit(120s)
  address = "w".repeat(200)
  tab = open_with(signed_pack(), "offer")
  tab.resize(360, 740)
  tab.type("Manager", "Bo <b>& Co")
  tab.type("Home address", address)
  sign_again(tab, [:offer, :emergency, :tax, :safety, :vehicle, :remote])
  tab.click("Download")
  for cover in [drawn_cover(tab), downloaded_cover(tab)] {
    expect cover[3..5] == ["Manager: Bo <b>& Co", "Home address: {address}"]
  }

  expect not tab.downloads()[0].text().contains("<b>")
  for part in ["html", ".cover", ".detail:last-of-type"] {
    expect not tab.overflows_horizontally(css(part))
  }

  // No line of a phone holds 40 of these letters.
  one_line = tab.bounding_box(css(".detail", text: "Manager: Bo <b>& Co")).height
  expect tab.bounding_box(css(".detail:last-of-type")).height > 5.0 * one_line
}

// The signed sample with every packet handed in, as the page saved it before covers had details.
const handed_in_pack: Str = embed "rules/golden/handed_in_pack.json"

test "a pack that was handed in before there were details is still complete and up to date" {
  tab = open_tab("/")
  tab.store(:unsent, "pack", handed_in_pack)
  tab.visit("/?open=hand_in")
  expect progress(tab) == "8 of 8 signed" and out_of_date(tab) == ""
  expect standings(tab) == List.filled(3, "Up to date")
  expect marks(tab, :payroll) == List.filled(3, "Unchanged")
}
