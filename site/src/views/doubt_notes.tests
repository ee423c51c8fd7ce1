import test_tabs { BrowserTab, css }
import ../rules/documents { Document }
import ../rules/facts { Fact }
import ../rules/pack { filled_pack, signed_pack }
import ../steps {
  open_with, sign_from_list, sign_open_document, sign_open_review, sign_what_is_left, turn_to,
}

with test_tabs

const about_license = "Your license would expire before your start date."

test "a doubt from a new start date follows her to the finished pack, but not into the file" {
  set_time_limit(120s)
  tab = open_with(signed_pack(), "vehicle")
  tab.type("License expiry", "2/1/2027")
  sign_open_document(tab)
  turn_to(tab, :offer)
  tab.type("Start date", "3/1/2027")
  tab.click("Finished pack")
  expect tab.texts(css("h1")) == ["4 signatures to go"]
  expect tab.texts(css(".doubts li")) == ["License expiry: {about_license}"]

  sign_from_list(tab, "Offer Acceptance")
  expect tab.is_focused("Review and sign Pay Authorization")
  _ = sign_what_is_left(tab)
  expect tab.texts(css("h1")) == ["All signed. Welcome aboard!"]
  expect tab.texts(css(".doubts li")) == ["License expiry: {about_license}"]
  tab.click("Download")
  expect not tab.downloads()[0].text().contains("would expire")

  tab.click(css(".doubts a"))
  expect tab.is_focused(css("#blank-license_expiry"))
  tab.type("Role", "Coffee Roaster")
  tab.click("Finished pack")
  expect tab.count(css(".doubts")) == 0
}

test "a doubt is in the review of just the documents that ask for its answer, and listed once" {
  tab = open_with(signed_pack(), "emergency")
  tab.type("Contact's phone", "503-555-0142")
  tab.type("Home address", "9 Elm St")
  tab.click("Finished pack")
  expected: List<Text> = ["Contact's phone: That's the same number as your own."]
  expect tab.texts(css(".doubts li")) == expected
  for title in ["Emergency Contact Form", "Roastery Safety Rules"] {
    tab.click("Review and sign {title}")
    expect tab.texts(css("dialog .doubts li")) == expected
    tab.click("Cancel")
  }

  tab.click("Review and sign Offer Acceptance")
  expect tab.count(css("dialog .doubts")) == 0
}

// There's one for each kind of doubt. The last leaves the offer unfinished, and outlasts the
// license.
const doubtful_answers: List<(Fact, Text)> = [
  (:birth_date, "1/1/2020"),
  (:contact_phone, "5035550142"),
  (:license_expiry, "1/1/2027"),
  (:start_date, "12/1/9999"),
]

test "whatever is questioned at a blank is also in its review and with the pack, signed or not" {
  set_time_limit(120s)
  (fact, typed) = each(doubtful_answers)
  var pack = filled_pack(), questioned = Set<Text>()
  pack.answer(fact, typed)
  tab = open_with(pack, "finished")
  listed = tab.texts(css(".doubts span"))
  tab.click(css(".doubts a", text: fact.label))
  expect tab.is_focused(css("#blank-{fact.name}"))

  for document in Document.all {
    turn_to(tab, document)
    at_blanks = tab.texts(css(".advice")).map(text => text.replace(" Is that right?", ""))
    questioned.extend(at_blanks)
    if not tab.is_visible("Review and sign") { continue }
    tab.click("Review and sign")
    expect tab.texts(css("dialog .doubts span")) == at_blanks
    sign_open_review(tab)
  }

  tab.click("Finished pack")
  expect tab.is_visible("Download") == (fact != :start_date)
  expect listed == questioned.keys() and tab.texts(css(".doubts span")) == listed
}

test "no doubt is printed, from any screen or from a review" {
  set_time_limit(120s)
  var pack = signed_pack()
  pack.answer(:license_expiry, "1/1/2027")
  tab = open_with(pack, "vehicle")
  expect_only_on_screen(tab, "main")
  for link in ["Answers", "Finished pack"] {
    tab.click(link)
    expect_only_on_screen(tab, "main")
  }

  tab.click("Review and sign Vehicle Use Agreement")
  expect_only_on_screen(tab, "dialog")
  sign_open_review(tab)
  expect_only_on_screen(tab, "main.finished")
}

fn expect_only_on_screen(tab: BrowserTab, inside: Str) {
  expect tab.has_text(css(inside), about_license)
  tab.set_printing(true)
  expect not tab.has_text(css(inside), about_license)
  tab.set_printing(false)
}
