import test_tabs { css }
import ../rules/pack { signed_pack }
import ../steps { open_with, progress }

with test_tabs

test "an answer is corrected in the table, which marks the documents to sign again" {
  tab = open_with(signed_pack(), "answers")
  expect tab.is_visible("These 27 answers fill all 53 blanks in your documents.")
  expect tab.count(css(".blank")) == 27
  expect tab.texts(css("[data-fact=email] a")) == ["Emergency", "Pay"]

  tab.type(css("#blank-email"), "maya@example.org")
  expect progress(tab) == "6 of 8 signed, 2 to sign again"
  expect tab.count(css("[data-fact=legal_name] [aria-label='Sign again']")) == 2
  tab.click(css("[data-fact=email] a", text: "Pay"))
  expect tab.value("Personal email") == "maya@example.org"
}

test "it only asks what her documents need" {
  tab = open_with(signed_pack(), "answers")
  tab.type(css("#blank-role"), "Packing Associate")
  tab.type(css("#blank-pay_method"), "paper check")
  expect tab.is_visible("These 19 answers fill all 38 blanks in your documents.")
  expect tab.count(css(".blank")) == 19 and tab.count(css("#blank-license_number")) == 0
}

test "a search finds a question" {
  tab = open_with(signed_pack(), "answers")
  tab.type(css("input[type=search]"), "phone")
  expect test_tabs.becomes_true(1s, () => tab.count(css(".blank")) == 2)
  expect tab.value(css("#blank-contact_phone")) == "(971) 555-0177"
}

test "a row lists a document once, whether it has a blank for the fact, a figure from it or both" {
  tab = open_with(signed_pack(), "answers")
  expect tab.texts(css("[data-fact=start_date] a")) == ["Offer", "Pay", "Confidentiality", "Remote"]
  expect tab.texts(css("[data-fact=role] a")) == ["Offer", "Confidentiality", "Vehicle"]
}
