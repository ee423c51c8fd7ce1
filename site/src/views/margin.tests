import test_tabs { css, open_tab }
import ../rules/pack { signed_pack }
import ../steps { open_with, turn_to }

with test_tabs

test "the margin quotes an answer from the other documents as she types it" {
  tab = open_with(signed_pack(), "emergency")
  tab.focus("Mobile phone")
  expect tab.texts(css("aside a")) == ["Vehicle Use Agreement", "Remote Work Agreement"]
  expect tab.texts(css("aside .document-status")) == ["Signed", "Signed"]
  expect tab.is_visible("Also fills 2 other documents") and tab.count(css(".ticks .lit")) == 3

  tab.type("Mobile phone", "2065550100")
  expect tab.texts(css("aside mark")) == ["(206) 555-0100", "(206) 555-0100"]
  expect tab.texts(css("aside li p"))
    == ["…reach me at (206) 555-0100, and I will…", "…reach me at (206) 555-0100 from 10 a.m."]
  expect tab.texts(css("aside .document-status")) == ["Sign again", "Sign again"]
}

test "it leaves out documents that aren't needed, and facts that the open one doesn't ask" {
  tab = open_tab("/?open=offer")
  tab.type("Role", "Delivery Driver")
  expect tab.texts(css("aside a")) == ["Vehicle Use Agreement"]
  tab.type("Role", "Packing Associate")
  expect tab.is_visible("Only asked here")
  turn_to(tab, :tax)
  expect tab.texts(css("aside h2")) == ["Legal name"]
}

test "it quotes what another document works out from the answer" {
  tab = open_with(signed_pack(), "offer")
  tab.focus("Start date")
  expect tab.texts(css("aside a"))
    == ["Pay Authorization", "Confidentiality Agreement", "Remote Work Agreement"]
  expect tab.texts(css("aside mark"))
    == ["January 20, 2027", "January 11, 2027", "January 11, 2027"]
  expect tab.is_visible("Also fills 3 other documents") and tab.count(css(".ticks .lit")) == 4

  turn_to(tab, :payroll)
  tab.focus("Start date")
  expect tab.texts(css("aside h2")) == ["Start date"]
  expect tab.texts(css("aside mark")) == List.filled(3, "January 11, 2027")
}
