import test_tabs { css, open_blank_tab }
import ./rules/pack { signed_pack }
import ./steps { open_with }

with test_tabs

test "every screen fits a phone, even with a long answer" {
  set_time_limit(120s)
  tab = open_with(signed_pack(), "desk")
  tab.resize(360, 740)
  tab.type("Legal name", "Wolfeschlegelsteinhausen".repeat(4))
  for link in ["Documents", css("a[data-document=offer]"), "Answers", "Finished pack"] {
    tab.click(link)
    expect not tab.overflows_horizontally(css("html"))
  }

  tab.click("Review and sign Offer Acceptance")
  expect not tab.overflows_horizontally(css("dialog"))
}

test "on a touch screen, a review starts at the wording and not in the field" {
  tab = open_blank_tab()
  tab.add_touch_screen()
  tab.visit("/")
  tab.click("Make up the rest")
  tab.click("Open Offer Acceptance")
  tab.click("Review and sign")
  expect tab.is_focused(css("dialog .paper"))
}

test "random use doesn't break the page" {
  set_time_limit(120s)
  open_with(signed_pack(), each("desk", "payroll", "answers")).run_random_steps(60)
}
