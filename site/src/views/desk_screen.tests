import test_tabs { css, open_tab }
import ../rules/pack { signed_pack }
import ../steps { open_with, statuses }

with test_tabs

test "her name reaches all eight documents, and the counts follow the ones that apply" {
  tab = open_tab("/")
  expect tab.texts(css(".counts dd")) == ["0 of 23", "0 of 49"]
  tab.type("Legal name", "Jo Reyes")
  expect tab.texts(css("mark.answered")) == List.filled(8, "Jo Reyes")
  expect tab.texts(css(".signer")) == List.filled(8, "Jo Reyes")
  expect tab.texts(css(".counts dd")) == ["1 of 23", "8 of 49"]

  tab.type("Role", "Packing Associate")
  tab.type("Workplace", "at the downtown office")
  expect tab.texts(css(".counts dd")) == ["3 of 17", "6 of 24"]
  expect statuses(tab)[4..] == List.filled(4, "Not needed")
  tab.click("Open Offer Acceptance")
  expect tab.value("Legal name") == "Jo Reyes"
}

test "a new workplace sets one document aside and withdraws two signatures" {
  tab = open_with(signed_pack(), "desk")
  expect tab.is_visible("See the finished pack")
  tab.type("Workplace", "from home")
  expect statuses(tab)
    == ["Sign again", "Signed", "Signed", "Signed", "Signed", "Not needed", "Signed", "Sign again"]
  expect tab.texts(css(".miniature .handwriting")) == List.filled(7, "Maya Okafor")
  expect tab.count(css(".miniature.is-withdrawn .handwriting")) == 2
  expect tab.count(css(".bars .is-signed")) == 5 and tab.count(css(".bars .is-withdrawn")) == 2
  tab.click("See what changed")
  expect tab.texts(css("h2")) == ["Offer Acceptance", "Remote Work Agreement"]
}

test "an address that names no screen opens the desk" {
  expect open_tab("/?open=nothing").is_visible("Open Offer Acceptance")
}
