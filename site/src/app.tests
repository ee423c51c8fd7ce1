import test_tabs { BrowserTab, css, open_blank_tab, open_tab }
import ./rules/documents { Document }
import ./rules/facts { Fact }
import ./rules/pack { Pack, filled_pack, signed_pack }
import ./rules/packet { all_handed_in }
import ./rules/texts { saved_pack }
import ./steps {
  flagged, keep, open_with, out_of_date, progress, shown_in_blank, sign_open_document, statuses,
  verdicts,
}
import ./stored { store_text, stored_pack, stored_text }

with test_tabs

test "a pack that an earlier version saved opens with its signatures standing" {
  tab = open_tab("/")
  store_text(tab, saved_pack)
  tab.visit("/?open=finished")
  expect progress(tab) == "8 of 8 signed" and tab.texts(css(".cover h2")) == ["Zoë O'Neil"]
  expect tab.texts(css(".signature small")).last() == "Signed Jan 8, 2027, 9:07 AM"
  expect not tab.has_text(css(".cover"), "Sample")
  tab.click("Answers")
  expect tab.count(css(".blank")) == 27 and flagged(tab) == []
  tab.click("Hand in")
  expect verdicts(tab) == List.filled(3, "Not handed in") and tab.count(css(".offer")) == 0
}

test "every screen fits a phone, even with a long answer" {
  set_time_limit(120s)
  is_handed_in = each(false, true)
  tab = open_with(if is_handed_in { all_handed_in() } else { signed_pack() }, "desk")
  tab.resize(360, 740)
  tab.type("Legal name", "Wolfeschlegelsteinhausen".repeat(4))
  for link in ["Documents", css("a[data-document=offer]"), "Answers", "Hand in", "Finished pack"] {
    tab.click(link)
    expect out_of_date(tab) == if is_handed_in { "3 recipients out of date" } else { "" }
    expect not tab.overflows_horizontally(css("html"))
  }

  tab.click("Review and sign Offer Acceptance")
  expect not tab.overflows_horizontally(css("dialog"))
}

test "on a touch screen, a review starts at the wording and not in the field" {
  tab = open_blank_tab()
  tab.add_touch_screen()
  tab.visit("/")
  tab.click("Make up the rest")
  tab.click("Open Offer Acceptance")
  tab.click("Review and sign")
  expect tab.is_focused(css("dialog .paper"))
}

// Each field shows the saved answer's reading, unless she's still typing in it.
fn facts_read_the_same(tab: BrowserTab, pack: Pack) -> Bool {
  screen = tab.screen()
  Fact.all
    .filter(fact => screen.contains("<{fact.label}: "))
    .all(
      fact => shown_in_blank(tab, fact) == pack.answers.reading(fact)
        or tab.is_focused(css("#blank-{fact.name}"))
    )
}

fn keeps_the_rules(tab: BrowserTab) -> Bool {
  pack = if stored_text(tab) is none { Pack() } else { stored_pack(tab) }
  needed = documents.that_apply(pack.answers)
  standing = needed.filter(
    document => pack.signatures.get(document)?.wording == document.wording(pack.answers)
  )
  for at, status in statuses(tab) {
    if (status == "Signed") != standing.has(Document.all[at]) { return false }
  }

  facts_read_the_same(tab, pack)
    and progress(tab).starts_with("{standing.size} of {needed.size} signed")
    and tab.is_visible(css(".cover")) == (tab.title() == "Finished pack" and standing == needed)
}

test "random use doesn't break the page, or any of the brief's three rules" {
  set_time_limit(120s)
  tab = open_with(signed_pack(), each("desk", "payroll", "answers", "finished", "hand_in"))
  always(() => keeps_the_rules(tab), () => tab.run_random_steps(60))
}

test "the browser asks before a reload loses answers that couldn't be saved" {
  tab = open_tab("/")
  tab.set_storage_full(true)
  tab.type("Legal name", "Jo Reyes")
  tab.reload()
  expect tab.browser_messages() == ["Leave site?"]
}

type Work = answer | kept_answer | signature | made_up_answers | signed_sample

test "she's warned, on the page and as she leaves, for just as long as any work is unsaved" {
  warning = "Your latest changes aren't saved, and will be lost if you close or reload this page."
  work = each(Work.all)
  tab = match work {
    :signature => open_with(filled_pack(), "tax")
    :kept_answer => open_with(signed_pack(), "desk")
    else => open_tab("/")
  }

  expect not tab.is_visible(warning)
  tab.set_storage_full(true)
  match work {
    :answer => tab.type("Legal name", "Jo")
    :kept_answer => keep(tab, :role)
    :signature => sign_open_document(tab)
    :made_up_answers => tab.click("Make up the rest")
    :signed_sample => tab.click("Try a signed sample")
  }

  tab.click("Answers")
  expect tab.is_visible(warning) and tab.browser_messages() == []

  is_saved_later = each(false, true)
  tab.set_storage_full(not is_saved_later)
  tab.type(css("#blank-manager"), "Al")
  expect tab.is_visible(warning) == not is_saved_later
  tab.reload()
  expect tab.browser_messages().is_empty() == is_saved_later
}
