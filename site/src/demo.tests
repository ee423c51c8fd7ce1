import test_tabs { BrowserTab, css, open_tab }
import ./rules/facts { Fact, Kind }
import ./rules/pack { signed_pack }
import ./rules/texts { saved_pack }
import ./steps { flagged, keep, open_with, progress, statuses, turn_to }
import ./stored {
  all_stored, copies_of, save_unnoticed, store_text, store_text_unnoticed, stored_pack,
}

with test_tabs

test "made-up answers only go in empty blanks, and Undo keeps what she typed" {
  tab = open_tab("/")
  tab.type("Legal name", "Jo Reyes")
  tab.click("Make up the rest")
  expect tab.is_visible("Made up 26 answers.") and tab.is_disabled("Make up the rest")
  expect tab.value("Legal name") == "Jo Reyes" and statuses(tab) == List.filled(8, "Ready to sign")

  tab.click("Open Offer Acceptance")
  tab.type("Manager", "Priya")
  tab.click("Undo")
  expect tab.value("Legal name") == "Jo Reyes" and tab.value("Manager") == "Priya"
  expect tab.value("Home address") == "" and tab.value("Role") == ""
}

test "the signed sample opens at once in an empty pack" {
  tab = open_tab("/")
  tab.click("Try a signed sample")
  expect progress(tab) == "8 of 8 signed"
}

test "the signed sample asks before it replaces her work" {
  tab = open_tab("/")
  tab.type("Legal name", "Jo Reyes")
  tab.click("Try a signed sample")
  tab.click("Cancel")
  expect tab.value("Legal name") == "Jo Reyes"
  tab.click("Try a signed sample")
  tab.click("Replace")
  expect tab.value("Legal name") == "Maya Okafor"
}

test "Undo goes once the pack is replaced, so it can't empty the new one" {
  tab = open_tab("/")
  tab.click("Make up the rest")
  expect tab.is_visible("Undo")
  tab.click("Try a signed sample")
  tab.click("Replace")
  expect not tab.is_visible("Undo") and progress(tab) == "8 of 8 signed"
}

test "it also goes if another tab replaces the pack" {
  (tab, other) = (open_tab("/"), open_tab("/"))
  tab.click("Make up the rest")
  other.reload()
  expect tab.is_visible("Undo")
  other.click("Try a signed sample")
  other.click("Replace")
  expect not tab.is_visible("Undo") and progress(tab) == "8 of 8 signed"
}

test "Undo keeps her own answer, even if it's the one that was made up" {
  tab = open_tab("/")
  tab.click("Make up the rest")
  turn_to(tab, :tax)
  tab.type("Dependents", "")
  tab.type("Dependents", "0")
  tab.click("Undo")
  expect tab.value("Dependents") == "0" and tab.value("Legal name") == ""
}

test "whatever she answers after making up the rest, in either tab, outlasts Undo" {
  set_time_limit(120s)
  tab = open_tab("/")
  tab.click("Make up the rest")
  typist = if each(false, true) { open_tab("/") } else { tab }
  typist.click("Answers")

  // One fact stands for each kind of field.
  kind = each(Kind.all)
  fact = Fact.all.first_where(asked => asked.kind == kind) else panic("every kind is asked")
  field = css("#blank-{fact.name}")
  typist.type(field, fact.choices().first()?.phrase else "")
  typist.type(field, sample.all_answers().reading(fact))

  expect typist != tab or tab.is_visible("Undo")
  if tab.is_visible("Undo") { tab.click("Undo") }
  expect stored_pack(tab).answers.typed(fact) == sample.answer(fact)
}

test "erasing asks first, and is kept after a reload" {
  tab = open_with(signed_pack(), "desk")
  tab.click("erase everything")
  tab.press("escape")
  expect progress(tab) == "8 of 8 signed"
  tab.click("erase everything")
  tab.click("Erase")
  tab.reload()
  expect progress(tab) == "0 of 8 signed" and tab.count(css("mark.answered")) == 0
}

test "a damaged pack is reported, and erasing leaves no copy of it" {
  tab = open_tab("/")
  store_text(tab, `{"answers": 000-12-3456`)
  tab.reload()
  expect tab.is_visible("The pack that was saved here couldn't be read, so this is a new one.")
  tab.click("erase everything")
  tab.click("Erase")
  expect copies_of(tab, "3456") == 0
}

test "nor does it leave a copy of a pack that a later version saved" {
  tab = open_tab("/")
  store_text(tab, saved_pack.replace(`"answers":`, `"added_later": 1, "answers":`))
  tab.type("Legal name", "Jo")
  expect copies_of(tab, "000987654") == 2
  tab.click("erase everything")
  tab.click("Erase")
  expect copies_of(tab, "000987654") == 0
}

test "the signed sample asks before it replaces a pack that couldn't be read" {
  tab = open_tab("/")
  store_text(tab, saved_pack.replace(`"shoe_size"`, `"fact_added_later"`))
  tab.reload()
  tab.click("Try a signed sample")
  expect copies_of(tab, "000987654") == 1 and tab.is_visible("Replace your pack with the sample?")
}

// The ways in which a browser can have her work.
type Held = saved | unsaved | unnoticed | damaged | set_aside(key: Text)

test "however her work is held, she's asked before it goes, and a no leaves all of it" {
  tab = open_tab("/")
  held = each(
    Held.saved,
    :unsaved,
    :unnoticed,
    :damaged,
    :set_aside("pack.unread"),
    :set_aside("pack.replaced"),
  )
  match held {
    :saved => tab.type("Legal name", "Jo")
    :unsaved => {
      tab.set_storage_full(true)
      tab.type("Legal name", "Jo")
    }
    :unnoticed => store_text_unnoticed(tab, saved_pack)
    :damaged => store_text(tab, saved_pack.first_bytes(900))
    :set_aside(key) => store_text(tab, saved_pack, key: key)
  }

  (stored, name) = (all_stored(tab), tab.value("Legal name"))
  tab.click(each("Try a signed sample", "erase everything"))
  expect tab.is_visible("Every answer and signature in this browser will be lost.")
  tab.click("Cancel")
  expect all_stored(tab) == stored and tab.value("Legal name") == name
}

test "once she has erased everything, the sample has nothing to ask about" {
  tab = open_with(signed_pack(), "desk")
  tab.click("erase everything")
  tab.click("Erase")
  tab.click("Try a signed sample")
  expect progress(tab) == "8 of 8 signed"
}

test "nor has it if an earlier version did the erasing" {
  tab = open_tab("/")
  erased = each(
    `{"answers":{"entries":[]},"signatures":[]}`,
    `{"answers":{"entries":[]},"signatures":[],"made_up":[]}`,
  )
  store_text(tab, erased)
  tab.click("Try a signed sample")
  expect progress(tab) == "8 of 8 signed"
}

fn open_as_ana() -> BrowserTab {
  tab = open_tab("/?open=payroll")
  tab.type("Pay method", "paper check")
  tab.click("Documents")
  tab.type("Legal name", "Ana Li")
  tab.type("Role", "Packing Associate")
  tab.type("Workplace", "at the roastery")
  tab
}

test "no bank account or license is made up for someone who isn't asked for one" {
  tab = open_as_ana()
  tab.click("Make up the rest")
  expect tab.is_visible("Made up 14 answers.")
  tab.click("Answers")
  made_up = flagged(tab)
  expect made_up.size == 14 and tab.count(css(".blank")) == 18
  expect not made_up.any(fact => fact is :legal_name | :role | :workplace | :pay_method)

  tab.click("Documents")
  tab.type("Role", "Delivery Driver")
  turn_to(tab, :payroll)
  tab.type("Pay method", "direct deposit")
  expect tab.texts(css("[data-document=payroll] .document-status")) == ["4 to fill in"]
  expect tab.texts(css("[data-document=vehicle] .document-status")) == ["3 to fill in"]
}

test "Undo empties all the made-up answers but those that she has edited or kept" {
  tab = open_tab("/")
  tab.click("Make up the rest")
  expect tab.is_visible("Made up 27 answers.")
  tab.type("Legal name", "Jo")
  keep(tab, :role)
  tab.click("Undo")
  stored = stored_pack(tab)
  expect Fact.all.filter(fact => not stored.answers.is_empty(fact)) == [:legal_name, :role]
  expect stored.made_up.is_empty()
}

test "it also leaves one that she kept in another tab, which this one didn't hear of" {
  tab = open_tab("/")
  tab.click("Make up the rest")
  var pack = stored_pack(tab)
  pack.keep(:legal_name)
  save_unnoticed(tab, pack)
  tab.click("Undo")
  expect tab.value("Legal name") == "Maya Okafor" and tab.value("Role") == ""
}
