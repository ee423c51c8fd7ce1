import test_tabs { BrowserTab, css, open_tab }
import ../rules/pack { signed_pack }
import ../steps { open_with, statuses, turn_to }

with test_tabs

fn pay_status(tab: BrowserTab) -> Text { statuses(tab)[Int(Document.payroll)] }

fn open_pay_without_start_date() -> BrowserTab {
  tab = open_tab("/?open=payroll")
  tab.type("Legal name", "Ana Li")
  tab.type("Pay method", "paper check")
  tab.type("Home address", "9 Elm St, Salem, OR 97301")
  tab.type("Personal email", "ana@example.com")
  tab
}

test "a fact that a figure is worked out from counts once among what's left to fill in" {
  tab = open_tab("/?open=payroll")
  expect pay_status(tab) == "4 to fill in" and statuses(tab)[0] == "6 to fill in"
}

test "no screen offers to sign the pay authorization without a start date" {
  tab = open_pay_without_start_date()
  expect not tab.is_visible("Review and sign")
  expect pay_status(tab) == "1 to fill in" and tab.texts(css(".gaps button")) == ["Start date"]

  tab.click("Finished pack")
  expect not tab.is_visible("Review and sign Pay Authorization")
  tab.click("Fill in Pay Authorization")
  tab.click("Fill in Start date")
  expect tab.is_focused(css("#blank-start_date"))
  expect tab.is_visible("First payday follows from your start date:")
}

test "the pay authorization can be signed first, and stays signed as she fills in the offer" {
  tab = open_pay_without_start_date()
  tab.click("Fill in Start date")
  tab.type("Start date", "2/30/2027")
  expect pay_status(tab) == "1 to fill in"
  tab.type("Start date", "1/11/2027")
  expect pay_status(tab) == "Ready to sign" and tab.is_focused(css("#blank-start_date"))

  tab.click("Review and sign")
  expect tab.has_text(css("dialog"), "My first payday is January 20, 2027.")
  tab.type("Type your name to sign", "Ana Li")
  tab.click("Sign")

  turn_to(tab, :offer)
  tab.type("Role", "Coffee Roaster")
  tab.type("Workplace", "at the roastery")
  tab.type("Manager", "Tomas")
  expect statuses(tab)[0] == "Ready to sign" and pay_status(tab) == "Signed"
}

test "with the start date cleared, the pay authorization waits for it to be signed again" {
  tab = open_with(signed_pack(), "offer")
  tab.type("Start date", "")
  turn_to(tab, :payroll)
  expect pay_status(tab) == "Sign again" and not tab.is_visible("Review and sign")
  expect tab.texts(css(".gaps button")) == ["Start date"]

  tab.type("Start date", "1/15/2027")
  expect pay_status(tab) == "Signed"
  tab.type("Start date", "1/16/2027")
  expect pay_status(tab) == "Sign again"

  tab.click("Review and sign")
  expect tab.texts(css("dialog .clause p"))[2].starts_with("My first payday is February 5, 2027.")
  tab.type("Type your name to sign", "Maya Okafor")
  tab.click("Sign")
  expect pay_status(tab) == "Signed"
}

test "a start date that gives no payday is still to fill in, and says why" {
  tab = open_pay_without_start_date()
  tab.press("enter")
  expect tab.is_focused(css("#blank-start_date"))
  tab.type("Start date", "12/31/9999")
  tab.focus("Legal name")
  expect pay_status(tab) == "1 to fill in" and tab.texts(css(".gaps button")) == ["Start date"]
  expect tab.texts(css(".advice"))
    == ["That's too far ahead to work out the dates that follow from it. Is that right?"]
}
