// Steps and questions that the page tests share.
import test_tabs { BrowserTab, css, open_tab }
import ./rules/documents { Document }
import ./rules/facts { Fact }
import ./rules/pack { Pack }
import ./rules/pack_file { read_sheets }
import ./rules/recipients { Recipient }
import ./stored { save_in_another_tab, stored_pack }

// This is written out, and not taken from the program, so that a slip there fails a test.
pub const sample_line = "Sample: contains made-up answers"

// Opens a screen in a browser that has this pack saved.
pub fn open_with(saved: Pack, screen: Str) -> BrowserTab {
  tab = open_tab("/?open={screen}")
  save_in_another_tab(tab, saved)
  tab.reload()
  tab
}

// Presses "Try a signed sample" in a new browser, and follows a link of the top bar.
pub fn open_sample(link: Str) -> BrowserTab {
  tab = open_tab("/")
  tab.click("Try a signed sample")
  tab.click(link)
  tab
}

pub fn turn_to(tab: BrowserTab, document: Document) {
  tab.click(css("a[data-document={document.name}]"))
}

pub fn correct(tab: BrowserTab, document: Document, fact: Fact, text: Str) {
  tab.click("Documents")
  turn_to(tab, document)
  tab.type(css("#blank-{fact.name}"), text)
}

pub fn statuses(tab: BrowserTab) -> List<Text> {
  tab.texts(css("a[data-document] .document-status"))
}

pub fn progress(tab: BrowserTab) -> Text { tab.texts(css("#progress")).join("") }

pub fn sign_open_review(tab: BrowserTab, name: Str = "Maya Okafor") {
  tab.type("Type your name to sign", name)
  tab.press("enter")
}

pub fn sign_open_document(tab: BrowserTab, name: Str = "Maya Okafor") {
  tab.click("Review and sign")
  sign_open_review(tab, name: name)
}

pub fn sign_from_list(tab: BrowserTab, title: Str) {
  tab.click("Review and sign {title}")
  sign_open_review(tab)
}

// Signs all that Finished pack lists, or that Hand in lists for a recipient. Returns their titles.
pub fn sign_what_is_left(
  tab: BrowserTab,
  recipient: Recipient? = none,
  name: Str = "Maya Okafor",
) -> List<Text> {
  (list, titles): (Text, List<Text>) = match recipient {
    some(waiting) => ("#to-{waiting.name}", waiting_for(tab, waiting))
    none => (".outstanding", tab.texts(css(".outstanding h2")))
  }

  for title in titles {
    tab.click(css("{list} [aria-label='Review and sign {title}']"))
    sign_open_review(tab, name: name)

    // On Hand in, each signature brings her back to that recipient.
    expect recipient is none or tab.is_focused(css(list))
  }

  titles
}

// What she sees in a fact's field, where an empty one stands for the wording's empty line.
pub fn shown_in_blank(tab: BrowserTab, fact: Fact) -> Text {
  value = tab.value(css("#blank-{fact.name}"))
  if value.is_blank() { return "________" }
  if fact.kind == :choice { tab.texts(css("#blank-{fact.name} option:checked"))[0] } else { value }
}

pub fn saved_answer(tab: BrowserTab, fact: Fact) -> Text { stored_pack(tab).answers.typed(fact) }

// Types at the cursor, where `type` would replace all that's in the field.
pub fn press_keys(tab: BrowserTab, text: Str) {
  for c in text.chars {
    tab.press(if c == ' ' { "space" } else { "{c}" })
  }
}

pub fn keep(tab: BrowserTab, fact: Fact) { tab.click("Keep made-up {fact.label} as my own") }

// The facts whose blanks on this screen are flagged as made up.
pub fn flagged(tab: BrowserTab) -> List<Fact> {
  Fact.all.filter(fact => tab.texts(css("#blank-{fact.name} + .flag")) == ["Made up · Keep"])
}

// Every line of the latest download's cover, from under her name down.
pub fn downloaded_cover(tab: BrowserTab) -> List<Text> {
  file = tab.downloads().last() else panic("something was downloaded")
  read_sheets(file.text())[0][2..].list()
}

// The rest are for the Hand in screen.
pub fn in_card(recipient: Recipient, selector: Str) -> Text {
  css("#to-{recipient.name} {selector}")
}

pub fn verdicts(tab: BrowserTab) -> List<Text> { tab.texts(css(".verdict")) }

pub fn differing(tab: BrowserTab) -> List<Text> { tab.texts(css(".differing")) }

pub fn marks(tab: BrowserTab, recipient: Recipient) -> List<Text> {
  tab.texts(in_card(recipient, ".contents small"))
}

pub fn waiting_for(tab: BrowserTab, recipient: Recipient) -> List<Text> {
  tab.texts(in_card(recipient, ".waiting .document"))
}

pub fn has_packet(tab: BrowserTab, recipient: Recipient) -> Bool {
  tab.is_visible("Download the packet for {recipient.title}")
}

// Returns the file's text, or "" if none was given.
pub fn download_packet(tab: BrowserTab, recipient: Recipient) -> Text {
  earlier = tab.downloads().size
  tab.click("Download the packet for {recipient.title}")
  tab.downloads().get(earlier)?.text() else ""
}

pub fn offers_hand_in(tab: BrowserTab, recipient: Recipient) -> Bool {
  tab.is_visible("I've handed this in to {recipient.title}")
}

pub fn press_handed_in(tab: BrowserTab, recipient: Recipient) {
  tab.click("I've handed this in to {recipient.title}")
}

pub fn download_and_hand_in(tab: BrowserTab, recipient: Recipient) {
  _ = download_packet(tab, recipient)
  press_handed_in(tab, recipient)
}

pub fn out_of_date(tab: BrowserTab) -> Text { tab.texts(css("#out-of-date")).join("") }
