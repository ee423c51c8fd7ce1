// The page never saves a mix of what she typed and an earlier text, unless she made that edit.
import test_tabs { css }
import ./rules/facts { Fact }
import ./rules/pack { signed_pack }
import ./steps { open_with, press_keys, progress, saved_answer }

with test_tabs

test "undo and redo don't join a respelled answer to the one before it" {
  set_time_limit(120s)
  (screen, fact, typed, spelled) = each(
    ("payroll", Fact.account_number, "9988 7766", "99887766"),
    ("offer", Fact.address, "9 Elm St ", "9 Elm St"),
    ("offer", Fact.start_date, "2/1/2027", "February 1, 2027"),
  )
  tab = open_with(signed_pack(), screen)
  field = css("#blank-{fact.name}")
  earlier = tab.value(field)
  tab.press_in(field, "ctrl+a")
  tab.press("backspace")
  press_keys(tab, typed)
  tab.press("tab")
  for key in ["ctrl+z", "ctrl+shift+z"] {
    for _ in 0..6 {
      tab.press(key)
      for text in [tab.value(field), saved_answer(tab, fact)] {
        expect text == earlier or text == spelled or typed.starts_with(text)
      }
    }
  }
}

test "undo takes back a slip, and redo makes it again" {
  set_time_limit(120s)
  tab = open_with(signed_pack(), "payroll")
  tab.press_in(css("#blank-account_number"), "end")
  tab.press("5")
  expect progress(tab) == "7 of 8 signed, 1 to sign again"
  tab.press("ctrl+z")
  expect tab.value("Account number") == "00482913" and progress(tab) == "8 of 8 signed"
  tab.press("ctrl+shift+z")
  expect saved_answer(tab, :account_number) == "004829135"
}
