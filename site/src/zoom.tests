// However small the page is, she can see what she's filling in, and read all that she signs.
import test_tabs { BrowserTab, css }
import ./rules/pack { filled_pack, signed_pack }
import ./rules/packet { all_handed_in }
import ./steps { open_with, progress, sign_open_review }

with test_tabs

// No line of a wording is taller than this.
const line_height = 32.0

fn bottom_of(tab: BrowserTab, selector: Str) -> F64 {
  box = tab.bounding_box(css(selector))
  box.y + box.height
}

// Scrolls an open review from its top to its end, and expects each line to show whole on the way.
fn expect_to_read_it_all(tab: BrowserTab, page_height: Int) {
  dialog = tab.bounding_box(css("dialog"))
  expect dialog.y >= 0.0 and dialog.y + dialog.height <= F64(page_height)
  expect not tab.overflows_horizontally(css("dialog"))

  var read_to = 0.0
  loop {
    paper = tab.bounding_box(css("dialog .paper"))
    clear_to = min(dialog.y + dialog.height, tab.bounding_box(css("dialog form")).y)
    expect dialog.y - paper.y <= max(read_to - line_height, 0.0)
    expect clear_to - paper.y > read_to
    read_to = clear_to - paper.y
    if read_to >= paper.height - 1.0 { return }
    expect clear_to - dialog.y >= 4.0 * line_height
    tab.scroll_by(css("dialog"), 0.0, clear_to - dialog.y - line_height - 2.0)
  }
}

fn expect_to_see_in_review(tab: BrowserTab, selector: Str) {
  expect tab.bounding_box(css(selector)).y >= tab.bounding_box(css("dialog")).y
  expect bottom_of(tab, selector) <= bottom_of(tab, "dialog")
}

test "zoomed in, a review opens at its top, and she can read it all and sign" {
  set_time_limit(120s)
  (width, height) = each((455, 227), (320, 200))
  tab = open_with(signed_pack(), "offer")
  tab.resize(width, height)
  tab.type("Home address", "9 Elm St")
  tab.press_in("Review and sign", "enter")
  expect tab.count(css("dialog .withdrawal")) == 1 and tab.count(css("dialog .clause")) == 5
  expect_to_read_it_all(tab, height)

  tab.type("Type your name to sign", "Maya Okafor")
  expect_to_see_in_review(tab, "#signed-name")
  for button in ["Cancel", "Sign"] {
    tab.press("tab")
    expect tab.is_focused(button)
    expect_to_see_in_review(tab, ":focus")
  }

  tab.click("Sign")
  expect progress(tab) == "5 of 8 signed, 3 to sign again"
}

// The note under the name field repeats her name, so a long one makes the form taller.
test "on a page of any size, and whatever her name, she can read all of a review" {
  set_time_limit(120s)
  var pack = filled_pack()
  pack.answer(:legal_name, "Maya{" Okafor".repeat(each(1, 60))}")
  tab = open_with(pack, "offer")
  for width in each([320], [600, 1280]) {
    for height in [200, 300, 416, 417, 568, 800] {
      tab.resize(width, height)
      tab.press_in("Review and sign", "enter")
      expect_to_read_it_all(tab, height)
      tab.press("escape")
    }
  }
}

test "she can still read it all if she zooms in once the review is open" {
  set_time_limit(120s)
  tab = open_with(filled_pack(), "offer")
  tab.click("Review and sign")
  tab.resize(455, 227)
  tab.scroll_by(css("dialog"), 0.0, -5000.0)
  expect_to_read_it_all(tab, 227)
}

test "zoomed in, she sees why a name was refused" {
  set_time_limit(120s)
  tab = open_with(filled_pack(), "offer")
  tab.resize(320, 200)
  tab.press_in("Review and sign", "enter")
  sign_open_review(tab, name: "Maya")
  expect_to_see_in_review(tab, ".refusal")
}

test "on a desktop or an upright phone, the name field is in view and has the focus at once" {
  set_time_limit(120s)
  tab = open_with(filled_pack(), "offer")
  for (width, height) in [(1366, 580), (390, 660), (320, 450)] {
    tab.resize(width, height)
    tab.press_in("Review and sign", "enter")
    expect tab.is_focused(css("#signed-name"))
    expect_to_see_in_review(tab, "dialog form")
    tab.press("escape")
  }
}

// The height is written in style.css and in review.stet.
test "the top bar, the form and the focus all take a page for short at the same height" {
  set_time_limit(120s)
  (height, is_short) = each((416, true), (417, false))
  tab = open_with(filled_pack(), "offer")
  tab.resize(600, height)
  tab.focus("Review and sign")
  expect (bottom_of(tab, ".top-bar") < 0.0) == is_short
  tab.press("enter")
  expect tab.is_focused(css("dialog .paper")) == is_short
  expect (tab.bounding_box(css("dialog form")).y > bottom_of(tab, "dialog")) == is_short
}

fn expect_focus_below_top_bar(tab: BrowserTab) {
  expect tab.bounding_box(css(":focus")).y >= max(bottom_of(tab, ".top-bar"), 0.0)
}

test "zoomed in, no blank that she tabs to is under the top bar" {
  set_time_limit(120s)
  (width, height) = each((455, 227), (320, 200))
  tab = open_with(signed_pack(), "offer")
  tab.resize(width, height)

  // Each of the six blanks is followed by its Keep.
  for _ in 0..11 {
    tab.press("tab")
    expect_focus_below_top_bar(tab)
  }

  expect tab.is_focused(css("#blank-manager"))
}

// A correction puts every recipient out of date, and the top bar is then at its tallest.
test "nor on any page, going either way, in a document or under Answers" {
  set_time_limit(120s)
  var pack = all_handed_in()
  pack.answer(:legal_name, "Ana Li")
  tab = open_with(pack, each("emergency", "answers"))
  (width, height) = each((320, 200), (320, 417), (700, 420), (390, 800))
  tab.resize(width, height)
  tab.focus(css("#blank-legal_name"))
  for key in ["tab", "shift+tab"] {
    for _ in 0..14 {
      tab.press(key)
      expect_focus_below_top_bar(tab)
    }
  }

  expect tab.is_focused(css("#blank-legal_name"))
}
