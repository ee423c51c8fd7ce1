// The details on a cover, wherever that's drawn: on screen, in a download and in print.
import test_tabs { open_tab }
import ./steps { marks, out_of_date, progress, standings }

with test_tabs

// The signed sample with every packet handed in, as the page saved it before covers had details.
const handed_in_pack: Str = embed "rules/golden/handed_in_pack.json"

test "a pack that was handed in before there were details is still complete and up to date" {
  tab = open_tab("/")
  tab.store(:unsent, "pack", handed_in_pack)
  tab.visit("/?open=hand_in")
  expect progress(tab) == "8 of 8 signed" and out_of_date(tab) == ""
  expect standings(tab) == List.filled(3, "Up to date")
  expect marks(tab, :payroll) == List.filled(3, "Unchanged")
}
