// However small the page is, she can see what she's filling in, and read all that she signs.
import test_tabs { BrowserTab, css }
import ./rules/pack { signed_pack }
import ./steps { open_with, progress }

with test_tabs

// No line of a wording is taller than this.
const line_height = 32.0

fn bottom_of(tab: BrowserTab, selector: Str) -> F64 {
  box = tab.bounding_box(css(selector))
  box.y + box.height
}

// Scrolls an open review from its top to its end, and expects each line to show whole on the way.
fn expect_to_read_it_all(tab: BrowserTab, page_height: Int) {
  dialog = tab.bounding_box(css("dialog"))
  expect dialog.y >= 0.0 and dialog.y + dialog.height <= F64(page_height)
  expect not tab.overflows_horizontally(css("dialog"))

  var read_to = 0.0
  loop {
    paper = tab.bounding_box(css("dialog .paper"))
    clear_to = min(dialog.y + dialog.height, tab.bounding_box(css("dialog form")).y)
    expect dialog.y - paper.y <= max(read_to - line_height, 0.0)
    expect clear_to - paper.y > read_to
    read_to = clear_to - paper.y
    if read_to >= paper.height - 1.0 { return }
    expect clear_to - dialog.y >= 4.0 * line_height
    tab.scroll_by(css("dialog"), 0.0, clear_to - dialog.y - line_height - 2.0)
  }
}

fn expect_to_see_in_review(tab: BrowserTab, selector: Str) {
  expect tab.bounding_box(css(selector)).y >= tab.bounding_box(css("dialog")).y
  expect bottom_of(tab, selector) <= bottom_of(tab, "dialog")
}

test "zoomed in, a review opens at its top, and she can read it all and sign" {
  set_time_limit(120s)
  (width, height) = each((455, 227), (320, 200))
  tab = open_with(signed_pack(), "offer")
  tab.resize(width, height)
  tab.type("Home address", "9 Elm St")
  tab.press_in("Review and sign", "enter")
  expect tab.count(css("dialog .withdrawal")) == 1 and tab.count(css("dialog .clause")) == 5
  expect_to_read_it_all(tab, height)

  tab.type("Type your name to sign", "Maya Okafor")
  expect_to_see_in_review(tab, "#signed-name")
  for button in ["Cancel", "Sign"] {
    tab.press("tab")
    expect tab.is_focused(button)
    expect_to_see_in_review(tab, ":focus")
  }

  tab.click("Sign")
  expect progress(tab) == "5 of 8 signed, 3 to sign again"
}

fn expect_focus_below_top_bar(tab: BrowserTab) {
  expect tab.bounding_box(css(":focus")).y >= max(bottom_of(tab, ".top-bar"), 0.0)
}

test "zoomed in, no blank that she tabs to is under the top bar" {
  set_time_limit(120s)
  (width, height) = each((455, 227), (320, 200))
  tab = open_with(signed_pack(), "offer")
  tab.resize(width, height)

  // Each of the six blanks is followed by its Keep.
  for _ in 0..11 {
    tab.press("tab")
    expect_focus_below_top_bar(tab)
  }

  expect tab.is_focused(css("#blank-manager"))
}
