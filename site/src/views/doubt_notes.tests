import test_tabs { css }
import ../rules/pack { signed_pack }
import ../steps { open_with, sign_from_list, sign_open_document, turn_to }

with test_tabs

const about_license = "Your license would expire before your start date."

test "a doubt that a new start date raises follows her to the finished pack, but not into the file" {
  set_time_limit(120s)
  tab = open_with(signed_pack(), "vehicle")
  tab.type("License expiry", "2/1/2027")
  sign_open_document(tab)
  turn_to(tab, :offer)
  tab.type("Start date", "3/1/2027")
  tab.click("Finished pack")
  expect tab.texts(css("h1")) == ["4 signatures to go"]
  expect tab.texts(css(".doubts li")) == ["License expiry: {about_license}"]

  for title in tab.texts(css(".outstanding h2")) { sign_from_list(tab, title) }

  expect tab.texts(css("h1")) == ["All signed. Welcome aboard!"]
  expect tab.texts(css(".doubts li")) == ["License expiry: {about_license}"]
  tab.click("Download")
  expect not tab.downloads()[0].text().contains("would expire")

  tab.click(css(".doubts a"))
  expect tab.is_focused(css("#blank-license_expiry"))
  tab.type("Role", "Coffee Roaster")
  tab.click("Finished pack")
  expect tab.count(css(".doubts")) == 0
}
