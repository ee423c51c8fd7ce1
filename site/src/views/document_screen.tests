import test_tabs { css }
import ../rules/pack { filled_pack }
import ../steps { open_with, statuses }

with test_tabs

test "the words round the blanks keep their punctuation" {
  tab = open_with(filled_pack(), "offer")
  expect tab.texts(css(".clause p"))[2]
    == "I will be paid $76,000 a year, before tax, on the 5th and the 20th of each month."
  tab.click("Next: Emergency Contact Form")
  expect tab.texts(css(".clause p"))[0] == "I am , born on . I live at , and can be reached at or ."
}

test "a click isn't lost when leaving a blank moves the button" {
  tab = open_with(filled_pack(), "emergency")
  tab.type("Contact's phone", "5035550142")
  tab.point_at("Review and sign", 10.0, 4.0)
  tab.pointer_down()
  tab.pointer_up()
  expect tab.is_visible("Type your name to sign")
  expect tab.count(css(".advice")) == 1
}

test "in a short window, the last document's link isn't hidden under the note" {
  set_time_limit(120s)
  tab = open_with(filled_pack(), "offer")
  tab.resize(1000, 600)
  link = css("a[data-document=remote]")
  tab.press("shift+tab")
  expect tab.is_focused(link)
  expect not tab.bounding_box(link).overlaps(tab.bounding_box(css(".note")))
}

test "nothing that she tabs to in a document is under the note" {
  set_time_limit(120s)
  tab = open_with(filled_pack(), "emergency")
  (width, height) = each((1100, 520), (850, 420), (640, 400), (360, 640))
  tab.resize(width, height)
  tab.focus("Hand in")

  // Eight blanks and two buttons follow the list, which a narrow window leaves out.
  for _ in 0..statuses(tab).size + 10 {
    tab.press("tab")
    expect not tab.bounding_box(css(":focus")).overlaps(tab.bounding_box(css(".note")))
  }

  expect tab.is_focused("Next: Tax Withholding")
}
