import test_tabs { css, open_tab }
import ../rules/pack { filled_pack }
import ../rules/sample
import ../steps { open_with, progress, statuses, turn_to }

with test_tabs

test "an answer typed into any document appears in the others" {
  tab = open_tab("/?open=vehicle")
  tab.type("Mobile phone", "5035550142")
  turn_to(tab, :emergency)
  expect tab.title() == "Emergency Contact Form" and tab.is_focused(css("h1"))
  expect tab.value("Mobile phone") == "(503) 555-0142"
  tab.type("Mobile phone", "206.555.0100")
  tab.back()
  expect tab.texts(css("h1")) == ["Vehicle Use Agreement"]
  expect tab.value("Mobile phone") == "(206) 555-0100"
  expect tab.count(css(".ticks .answered")) == 3
}

test "every blank in every document shows its own fact" {
  tab = open_with(filled_pack(), "offer")
  for document in Document.all {
    turn_to(tab, document)
    for fact in document.questions(sample.all_answers()) {
      expect tab.value(fact.label) == sample.answer(fact)
    }
  }
}

test "the role and the workplace set documents aside" {
  tab = open_tab("/?open=offer")
  expect progress(tab) == "0 of 8 signed"
  tab.type("Role", "Delivery Driver")
  tab.type("Workplace", "at the roastery")
  expect progress(tab) == "0 of 6 signed"
  expect statuses(tab) == [
    "4 to fill in", "8 to fill in", "7 to fill in", "4 to fill in",
    "Not needed", "5 to fill in", "7 to fill in", "Not needed",
  ]
}
