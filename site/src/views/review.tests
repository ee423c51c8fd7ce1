import test_tabs { css, open_tab }
import ../rules/pack { filled_pack, signed_pack }
import ../rules/sample
import ../steps { keep, open_with, progress, sign_open_document, statuses }
import ../stored { save_unnoticed, stored_pack }

with test_tabs

test "she reads the exact wording, signs it and is led to the next document" {
  tab = open_with(filled_pack(), "tax")
  tab.type("Extra withholding", "40")
  tab.click("Review and sign")
  expect tab.texts(css("dialog .clause p"))[1..3] == [
    "My filing status is single. The number of dependents that I claim is 0.",
    "Beyond what the law requires, withhold $40.00 from each paycheck.",
  ]
  expect tab.is_disabled("Sign")
  tab.type("Type your name to sign", "maya  okafor")
  tab.click("Sign")
  expect tab.is_focused("Next: Pay Authorization")

  tab.reload()
  expect tab.texts(css(".signature .handwriting")) == ["maya okafor"]
  expect statuses(tab)[1..4] == ["Ready to sign", "Signed", "Ready to sign"]
  expect progress(tab) == "1 of 8 signed" and not tab.is_visible("Review and sign")
}

test "another name is refused, and a canceled review leaves nothing behind" {
  tab = open_with(filled_pack(), "remote")
  sign_open_document(tab, name: "Maya")
  expect tab.is_visible("Type your whole legal name, Maya Okafor.")
  tab.type("Type your name to sign", "Maya Okafor")
  tab.press("escape")
  expect progress(tab) == "0 of 8 signed" and tab.is_visible("Next: Offer Acceptance")
  tab.click("Review and sign")
  expect tab.value("Type your name to sign") == ""
}

test "a document with gaps points to them in place of a signature" {
  tab = open_with(filled_pack(), "payroll")
  tab.type("Bank", "")
  tab.type("Routing number", "123456789")
  expect tab.texts(css(".gaps button")) == ["Bank", "Routing number"]
  expect not tab.is_visible("Review and sign")
  tab.click("Fill in Bank")
  expect tab.is_focused(css("#blank-bank"))
  tab.type("Pay method", "paper check")
  expect tab.is_visible("Review and sign")
}

test "a document that isn't needed says why" {
  tab = open_with(filled_pack(), "vehicle")
  tab.type("Role", "Web Developer")
  expect tab.is_visible("Your role doesn't call for this document, so there's nothing to sign.")
  expect not tab.is_visible("Review and sign")
}

test "wording that another tab changes during a review has to be read again" {
  tab = open_with(filled_pack(), "tax")
  tab.click("Review and sign")
  tab.type("Type your name to sign", "Maya Okafor")
  open_tab("/?open=offer").type("Home address", "9 Elm Street")
  tab.click("Sign")
  expect tab.is_visible("Another tab changed this wording. Please read it again before you sign.")
  expect tab.has_text(css("dialog"), "9 Elm Street") and progress(tab) == "0 of 8 signed"
  expect tab.is_disabled("Sign")
  tab.type("Type your name to sign", "Maya Okafor")
  tab.click("Sign")
  expect progress(tab) == "1 of 8 signed"
}

test "when two tabs sign one document, the first signature is kept" {
  tab = open_with(filled_pack(), "tax")
  tab.click("Review and sign")
  tab.type("Type your name to sign", "MAYA OKAFOR")
  sign_open_document(open_tab("/?open=tax"))
  tab.click("Sign")
  expect tab.is_visible("You've already signed this in another tab.")
  tab.click("Cancel")
  expect tab.texts(css(".signature .handwriting")) == ["Maya Okafor"]
}

test "a tab that missed a correction can't sign the old wording, or undo that correction" {
  var pack = filled_pack()
  tab = open_with(pack, "tax")
  pack.answer(:dependents, "3")
  save_unnoticed(tab, pack)
  expect tab.value("Dependents") == "0"
  sign_open_document(tab)
  expect tab.is_visible("Another tab changed this wording. Please read it again before you sign.")
  expect tab.has_text(css("dialog"), "dependents that I claim is 3.")
  expect stored_pack(tab) == pack
}

test "a review says so if another tab empties a blank, or sets the document aside" {
  (field, answer, reason) = each(
    ("Manager", "", "Another tab left a blank in this document. Cancel, and fill it in first."),
    ("Role", "Web Developer", "After a change in another tab, you don't need to sign this."),
  )
  tab = open_with(filled_pack(), "vehicle")
  tab.click("Review and sign")
  tab.type("Type your name to sign", "Maya Okafor")
  open_tab("/?open=offer").type(field, answer)
  tab.click("Sign")
  expect tab.is_visible(reason) and progress(tab).starts_with("0 of")
}

test "she's told if a signature can't be saved, and it's saved with her next change" {
  tab = open_with(filled_pack(), "tax")
  tab.set_storage_full(true)
  sign_open_document(tab)
  expect tab.is_visible("Your changes couldn't be saved on this device.")
  tab.set_storage_full(false)
  tab.click("Next: Pay Authorization")
  sign_open_document(tab)
  tab.reload()
  expect progress(tab) == "2 of 8 signed"
}

test "a name that was pasted with an invisible character is signed by typing what she sees" {
  tab = open_with(filled_pack(), "tax")
  tab.type("Legal name", "Jo Li\u{200b}")
  sign_open_document(tab, name: "Jo Li")
  expect progress(tab) == "1 of 8 signed"
}

test "a name that can't be seen is still to fill in" {
  tab = open_with(filled_pack(), "tax")

  // Unicode counts this filler as a letter.
  tab.type("Legal name", "\u{3164}")
  expect tab.texts(css(".gaps button")) == ["Legal name"]
}

test "a mark that turns text backward gets into neither the wording nor the signature" {
  tab = open_with(filled_pack(), "tax")
  tab.type("Home address", "9 Elm St\u{202e}")
  sign_open_document(tab, name: "Maya \u{202e}Okafor")
  signature = stored_pack(tab).signatures.get(:tax)
  expect signature?.name == "Maya Okafor"
  expect signature?.wording.sections[0].body.contains("of 9 Elm St. I was born") == true
}

test "a review names the made-up answers in its document, and she can still sign" {
  tab = open_with(signed_pack(), "tax")
  tab.type("Legal name", "Ana Li")
  tab.click("Review and sign")
  personal = "Home address, Date of birth, Social Security number"
  expect tab.texts(css("dialog .made-up"))
    == ["6 made-up answers: {personal}, Filing status, Dependents, Extra withholding."]

  tab.click("Cancel")
  tab.type("Dependents", "0")
  keep(tab, :filing_status)
  expected: List<Text> = ["4 made-up answers: {personal}, Extra withholding."]
  for reader in [tab, open_tab("/?open=tax")] {
    reader.click("Review and sign")
    expect reader.texts(css("dialog .made-up")) == expected
  }

  tab.reload()
  tab.click("Review and sign")
  expect tab.texts(css("dialog .made-up")) == expected
  tab.type("Type your name to sign", "Ana Li")
  tab.click("Sign")
  expect progress(tab) == "1 of 8 signed, 7 to sign again"
}

test "it names one that a figure is worked out from, and says nothing if there are none" {
  var pack = filled_pack()
  pack.answer(:start_date, "")
  _ = sample.fill_empty(edit pack)
  tab = open_with(pack, "finished")
  tab.click("Review and sign Pay Authorization")
  expect tab.texts(css("dialog .made-up")) == ["1 made-up answer: Start date."]
  tab.click("Cancel")
  tab.click("Review and sign Tax Withholding")
  expect tab.count(css("dialog .made-up")) == 0
}
