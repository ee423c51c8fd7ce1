import test_tabs { css, open_blank_tab, open_tab }
import ./rules/pack { signed_pack }
import ./rules/texts { saved_pack }
import ./steps { open_with, progress }

with test_tabs

test "a pack that an earlier version saved opens with its signatures standing" {
  tab = open_tab("/")
  tab.store(:unsent, "pack", saved_pack)
  tab.visit("/?open=finished")
  expect progress(tab) == "8 of 8 signed" and tab.texts(css(".cover h2")) == ["Zoë O'Neil"]
  expect tab.texts(css(".signature small")).last() == "Signed Jan 8, 2027, 9:07 AM"
}

test "every screen fits a phone, even with a long answer" {
  set_time_limit(120s)
  tab = open_with(signed_pack(), "desk")
  tab.resize(360, 740)
  tab.type("Legal name", "Wolfeschlegelsteinhausen".repeat(4))
  for link in ["Documents", css("a[data-document=offer]"), "Answers", "Finished pack"] {
    tab.click(link)
    expect not tab.overflows_horizontally(css("html"))
  }

  tab.click("Review and sign Offer Acceptance")
  expect not tab.overflows_horizontally(css("dialog"))
}

test "on a touch screen, a review starts at the wording and not in the field" {
  tab = open_blank_tab()
  tab.add_touch_screen()
  tab.visit("/")
  tab.click("Make up the rest")
  tab.click("Open Offer Acceptance")
  tab.click("Review and sign")
  expect tab.is_focused(css("dialog .paper"))
}

test "random use doesn't break the page" {
  set_time_limit(120s)
  open_with(signed_pack(), each("desk", "payroll", "answers")).run_random_steps(60)
}
