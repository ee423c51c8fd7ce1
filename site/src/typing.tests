// The page never saves a mix of what she typed and an earlier text, unless she made that edit.
import random
import test_tabs { BrowserTab, css }
import ./rules/facts { Fact, Kind }
import ./rules/pack { signed_pack }
import ./steps { open_with, press_keys, progress, saved_answer }
import ./stored { save_in_another_tab, stored_pack }

with test_tabs

test "undo and redo don't join a respelled answer to the one before it" {
  set_time_limit(120s)
  (screen, fact, typed, spelled) = each(
    ("payroll", Fact.account_number, "9988 7766", "99887766"),
    ("offer", Fact.address, "9 Elm St ", "9 Elm St"),
    ("offer", Fact.start_date, "2/1/2027", "February 1, 2027"),
  )
  tab = open_with(signed_pack(), screen)
  field = css("#blank-{fact.name}")
  earlier = tab.value(field)
  tab.press_in(field, "ctrl+a")
  tab.press("backspace")
  press_keys(tab, typed)
  tab.press("tab")
  for key in ["ctrl+z", "ctrl+shift+z"] {
    for _ in 0..6 {
      tab.press(key)
      for text in [tab.value(field), saved_answer(tab, fact)] {
        expect text == earlier or text == spelled or typed.starts_with(text)
      }
    }
  }
}

test "undo takes back a slip, and redo makes it again" {
  set_time_limit(120s)
  tab = open_with(signed_pack(), "payroll")
  tab.press_in(css("#blank-account_number"), "end")
  tab.press("5")
  expect progress(tab) == "7 of 8 signed, 1 to sign again"
  tab.press("ctrl+z")
  expect tab.value("Account number") == "00482913" and progress(tab) == "8 of 8 signed"
  tab.press("ctrl+shift+z")
  expect saved_answer(tab, :account_number) == "004829135"
}

// Every text that has stood in some blanks, or been saved for them, as seen from outside the page.
data Witness { tab: BrowserTab, facts: List<Fact>, seen: Set<(Fact, Text)> = Set() }

fn Witness.texts(self) -> List<(Fact, Text)> {
  @facts.flat_map(fact => [
    (fact, @tab.value(css("#blank-{fact.name}"))),
    (fact, saved_answer(@tab, fact)),
  ])
}

fn Witness.look(edit self) {
  for text in @texts() { @seen.add(text) }
}

fn Witness.press(edit self, key: Str) {
  @tab.press(key)
  @look()
}

fn answer_in_another_tab(tab: BrowserTab, fact: Fact, text: Str) {
  var pack = stored_pack(tab)
  pack.answer(fact, text)
  save_in_another_tab(tab, pack)
}

test "whatever wrote in a blank, undo and redo only bring back a text that it has held" {
  set_time_limit(120s)
  seed = each(0..4)
  tab = open_with(signed_pack(), if seed % 2 == 0 { "payroll" } else { "answers" })
  var rng = random.new(u64(seed)), witness = Witness { tab, facts: [:bank, :account_number] }
  witness.look()
  for _ in 0..6 {
    fact = witness.facts[rng.below(2)]
    tab.press_in(css("#blank-{fact.name}"), ["ctrl+a", "home", "end"][rng.below(3)])
    witness.look()
    for _ in 0..3 {
      witness.press(["backspace", "delete", "space", "7"][rng.below(4)])
    }

    // In each of these the page may write over what she typed.
    match rng.below(3) {
      0 => witness.press("tab")
      1 => answer_in_another_tab(tab, fact, "55{rng.below(100)} 01")
      else => tab.paste(css("#blank-{fact.name}"), "12\n34")
    }

    witness.look()
    for key in ["ctrl+z", "ctrl+shift+z"] {
      for _ in 0..rng.below(6) {
        tab.press(key)
        expect witness.texts().filter(text => not witness.seen.has(text)) == []
      }
    }
  }
}

type Rewriting = respelling | another_tab | line_break | refused_undo

test "undo still works as she types, after the page has written in the blank" {
  set_time_limit(120s)
  tab = open_with(signed_pack(), "offer")
  field = css("#blank-address")
  tab.type(field, "9  Elm St")
  match each(Rewriting.all) {
    :respelling => tab.press("tab")
    :another_tab => answer_in_another_tab(tab, :address, "9 Elm St")
    :line_break => {
      tab.press("ctrl+a")
      tab.paste(field, "9 Elm\nSt")
    }
    :refused_undo => for key in ["tab", "ctrl+z", "ctrl+z"] { tab.press(key) }
  }

  tab.press_in(field, "ctrl+end")
  expect tab.value(field) == "9 Elm St"
  press_keys(tab, "reet")
  tab.press("ctrl+z")
  expect tab.value(field) == "9 Elm St" and saved_answer(tab, :address) == "9 Elm St"
  tab.press("ctrl+shift+z")
  expect tab.value(field) == "9 Elm Street"
}

test "undo takes back an address that was pasted on several lines" {
  set_time_limit(120s)
  tab = open_with(signed_pack(), "offer")
  tab.press_in(css("#blank-address"), "ctrl+a")
  tab.paste(css("#blank-address"), "9 Elm St\nSalem")
  expect saved_answer(tab, :address) == "9 Elm St Salem"
  tab.press("ctrl+z")
  expect tab.value("Home address") == "418 Alder Street, Portland, OR 97214"
  expect progress(tab) == "8 of 8 signed"
}

// A browser that goes to another tab or window sends the field a blur, but leaves it the page's
// focused element. `hide` alone sends none.
fn look_away(tab: BrowserTab, fact: Fact) {
  tab.fire_event(css("#blank-{fact.name}"), "blur")
  tab.hide()
}

fn look_back(tab: BrowserTab, fact: Fact) {
  tab.show()
  tab.fire_event(css("#blank-{fact.name}"), "focus")
}

test "a look at another tab doesn't change a half-typed answer" {
  set_time_limit(120s)
  (fact, start, rest, spelled) = each(
    (Fact.address, "418 Alder ", "Street", "418 Alder Street"),
    (Fact.extra_withholding, "12.", "50", "$12.50"),
  )
  tab = open_with(signed_pack(), "tax")
  field = css("#blank-{fact.name}")
  always(
    () => tab.count(css(".advice")) == 0,
    () => {
      tab.type(field, start)
      look_away(tab, fact)
      look_back(tab, fact)
      press_keys(tab, rest)
      tab.press("tab")
    },
  )

  expect tab.value(field) == spelled and saved_answer(tab, fact) == "{start}{rest}"
}

// Each is typed in a way that the documents would spell differently.
table loosely_typed(kind: Kind) -> Str {
  :words or :code or :choice => " 9  W "
  :date                      => "2/1/2027"
  :phone                     => "503.555.0199"
  :email                     => "Al@Example.com"
  :tax_number                => "000 12 3457"
  :routing_number            => "0210 0002 1"
  :account_number            => "9988 7766"
  :count                     => "03"
  :money                     => "1250.5"
}

test "wherever she looks away, a blank keeps just what she typed until she moves on" {
  set_time_limit(120s)
  kind = each(Kind.all.filter(kind => kind != :choice))
  fact = Fact.all.first_where(fact => fact.kind == kind) else panic("each kind is asked for")
  tab = open_with(signed_pack(), "answers")
  (field, typed) = (css("#blank-{fact.name}"), loosely_typed(kind))
  tab.type(field, "")
  for at in 0..typed.size {
    press_keys(tab, typed[at..at + 1])
    look_away(tab, fact)
    expect tab.value(field) == typed[..at + 1] and tab.count(css(".advice")) == 0
    look_back(tab, fact)
  }

  tab.press("tab")
  expect saved_answer(tab, fact) == typed and tab.value(field) == fact.spell(typed)
}

test "it also keeps her place, and what she can undo" {
  set_time_limit(120s)
  tab = open_with(signed_pack(), "offer")
  tab.type("Start date", "2/1/2027")
  for key in ["home", "right", "right", "right"] { tab.press(key) }

  look_away(tab, :start_date)
  look_back(tab, :start_date)
  tab.press("5")
  expect tab.value("Start date") == "2/15/2027"
  look_away(tab, :start_date)
  look_back(tab, :start_date)
  tab.press("ctrl+z")
  expect tab.value("Start date") == "2/1/2027"
}
