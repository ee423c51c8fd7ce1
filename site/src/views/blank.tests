import test_tabs { css, open_tab, role }
import ../rules/documents { Document }
import ../rules/pack { Pack, filled_pack, signed_pack }
import ../steps { flagged, keep, open_with, progress, saved_answer, sign_open_document }
import ../stored { save_in_another_tab, save_unnoticed }

with test_tabs

test "an answer stays as it's typed, and is spelled out once she moves on" {
  tab = open_tab("/?open=offer")
  tab.type("Start date", "1/11/2027")
  expect tab.value("Start date") == "1/11/2027"
  tab.type("Role", "Delivery Driver")
  expect tab.value("Start date") == "January 11, 2027"
  expect tab.texts(css(".figure")) == ["$25.00 an hour", "April 11, 2027"]
}

test "advice waits until she leaves a mistake, and goes when she mends it" {
  tab = open_tab("/?open=offer")
  tab.type("Start date", "2/30/2027")
  expect tab.count(css(".advice")) == 0
  tab.focus("Manager")
  expect tab.texts(css(".advice"))
    == ["Start date: Type the month, the day and a four-digit year, as in 3/14/2027."]
  tab.type("Start date", "2/3/2027")
  tab.focus("Manager")
  expect tab.count(css(".advice")) == 0
}

test "answers outlast a reload, even half typed" {
  tab = open_tab("/?open=offer")
  tab.type("Workplace", "from home")
  tab.type("Start date", "1/1")
  tab.reload()
  expect tab.value("Workplace") == "home" and tab.value("Start date") == "1/1"
}

test "two tabs add to the same answers" {
  (one, other) = (open_tab("/?open=offer"), open_tab("/?open=offer"))
  one.type("Legal name", "Maya Okafor")
  other.type("Manager", "Tomas")
  expect one.value("Manager") == "Tomas" and other.value("Legal name") == "Maya Okafor"
}

test "typing in a tab that missed some signatures doesn't lose them" {
  tab = open_with(filled_pack(), "tax")
  save_unnoticed(tab, signed_pack())
  expect progress(tab) == "0 of 8 signed"
  tab.type("Dependents", "3")
  tab.reload()
  expect progress(tab) == "7 of 8 signed, 1 to sign again"
}

test "an answer that looks wrong beside another is questioned, but still counts" {
  tab = open_tab("/?open=emergency")
  tab.type("Contact's phone", "503-555-0142")
  tab.type("Mobile phone", "5035550142")
  expect tab.texts(css(".advice")) == ["That's the same number as your own. Is that right?"]
  expect tab.count(css(".gaps button")) == 6
}

test "Enter skips to the next empty blank, and from the last to the button" {
  tab = open_with(filled_pack(), "tax")
  tab.type("Dependents", "")
  tab.press_in(css("#blank-legal_name"), "enter")
  expect tab.is_focused(css("#blank-dependents"))
  tab.type("Dependents", "1")
  tab.press("enter")
  expect tab.is_focused("Review and sign") and tab.count(css("dialog")) == 0

  tab.click("Answers")
  tab.press_in(css("#blank-workspace"), "enter")
  expect tab.is_focused(css("#blank-workspace"))
}

test "Enter puts no line break into an answer, even with another key held" {
  tab = open_tab("/?open=offer")
  tab.type("Home address", "9 Elm St")
  tab.press(each("enter", "shift+enter", "ctrl+enter", "alt+enter"))
  expect saved_answer(tab, :address) == "9 Elm St"
  expect tab.is_focused(css("#blank-role"))
}

test "an address that's pasted on several lines becomes one" {
  tab = open_tab("/?open=offer")
  tab.paste("Home address", "9 Elm St\nSalem\nOR 97301")
  expect tab.value("Home address") == "9 Elm St Salem OR 97301"
}

test "a long address goes on to more lines, in the offer and under Answers" {
  set_time_limit(120s)
  address = "481 Alder Street, Apartment 12B, Building C, Lake Oswego, OR 97035-1234"
  tab = open_with(filled_pack(), each("offer", "answers"))
  tab.resize(each(390, 1280), 800)
  field = css("#blank-address")
  tab.type(field, address)
  tab.focus(css("#blank-manager"))
  expect tab.value(field) == address
  expect not tab.overflows_horizontally(field) and not tab.overflows_horizontally(css("html"))
  expect tab.bounding_box(field).height > 1.9 * tab.bounding_box(css("#blank-manager")).height
}

const screens_with_blanks: List<Text> =
  Document.all.map(document => "{document.name}") + ["desk", "answers"]

fn pack_with_every_typed_answer(text: Str) -> Pack {
  var pack = filled_pack()
  for fact in Fact.all {
    if fact.kind != :choice { pack.answer(fact, text) }
  }

  pack
}

// Fifteen words, with or without spaces, need at least twelve times the room of one and its
// padding.
test "every typed blank on every screen grows to hold its whole answer" {
  set_time_limit(120s)
  word = "Wolfeschlegel"
  tab = open_with(pack_with_every_typed_answer(word), each(screens_with_blanks))
  fields = css(".blank:not(select)")
  short = tab.bounding_boxes(fields)

  long = pack_with_every_typed_answer("{word} ".repeat(8) + word.repeat(7))
  save_in_another_tab(tab, long)
  for width in [360, 768, 1280] {
    tab.resize(width, 800)
    expect not tab.overflows_horizontally(fields) and not tab.overflows_horizontally(css("html"))
    for index, box in tab.bounding_boxes(fields) {
      expect box.width * box.height >= 12.0 * short[index].width * short[index].height
      expect box.x >= 0.0 and box.x + box.width <= F64(width)
    }
  }
}

test "no choice is squeezed on a phone" {
  set_time_limit(120s)
  var pack = filled_pack()
  for fact in Fact.all {
    longest = fact.choices().max_by(choice => choice.phrase.size) else continue
    pack.answer(fact, longest.name)
  }

  tab = open_with(pack, each("desk", "offer", "tax", "answers"))
  roomy = tab.bounding_boxes(css("select.blank"))
  tab.resize(360, 740)
  for index, box in tab.bounding_boxes(css("select.blank")) {
    expect box.width >= roomy[index].width
  }
}

test "her number, pasted between direction marks, is the same number" {
  tab = open_with(signed_pack(), "emergency")
  tab.type("Mobile phone", "\u{202d}(503) 555-0142\u{202c}")
  expect progress(tab) == "8 of 8 signed"
}

// A field only shows its placeholder while it holds nothing at all.
test "a blank that she leaves with nothing to see in it shows its question again" {
  tab = open_tab("/?open=offer")
  tab.type("Manager", each(" ", "\u{200e}"))
  tab.focus("Legal name")
  expect tab.value("Manager") == "" and tab.count(css(".advice")) == 0
}

test "every blank of the signed sample is flagged, and still fits a phone with its whole answer" {
  set_time_limit(120s)
  tab = open_with(signed_pack(), "desk")
  tab.resize(360, 740)
  for screen in screens_with_blanks {
    tab.visit("/?open={screen}")
    expect tab.texts(css(".blank + .flag"))
      == List.filled(tab.count(css(".blank")), "Made up · Keep")
    expect not tab.overflows_horizontally(css("textarea"))
      and not tab.overflows_horizontally(css("html"))
  }
}

test "a flag outlasts signing and a reload, and goes from every tab if she edits or keeps" {
  tab = open_with(signed_pack(), "secrets")
  other = open_tab("/?open=secrets")
  tab.press_in(css("#blank-start_date"), "enter")
  expect flagged(tab) == [:legal_name, :role, :start_date, :prior_work]

  tab.type("Earlier work", "a tasting app")
  expect tab.value("Earlier work") == "a tasting app" and tab.is_focused(css("#blank-prior_work"))
  sign_open_document(tab)
  keep(tab, :role)
  expect tab.value("Role") == "account_manager" and tab.is_focused(css("#blank-role"))

  tab.reload()
  expect flagged(tab) == [:legal_name, :start_date] and flagged(other) == [:legal_name, :start_date]
  expect progress(tab) == "8 of 8 signed"
}

test "keeping an answer in a tab that missed its correction doesn't bring the old one back" {
  var pack = signed_pack()
  tab = open_with(pack, "tax")
  pack.answer(:dependents, "3")
  save_unnoticed(tab, pack)
  keep(tab, :dependents)
  expect tab.value("Dependents") == "3"
}

test "a number that's written the foreign way is refused, and she's told what to type" {
  (fact, typed, advice) = each(
    (Fact.phone, "0412 345 678", "begin with 2 to 9, or + and a country code"),
    (Fact.extra_withholding, "1.500", "at most two digits after the point"),
  )
  tab = open_with(filled_pack(), "answers")
  tab.type(css("#blank-{fact.name}"), typed)
  tab.focus(css("#blank-legal_name"))
  expect tab.value(css("#blank-{fact.name}")) == typed and tab.has_text(css(".advice"), advice)
}

test "a day with th, and an amount with a space or no dollars, get the usual spelling" {
  (fact, typed, spelled, signed) = each(
    (Fact.start_date, "January 11th, 2027", "January 11, 2027", 8),
    (Fact.extra_withholding, "$ 25", "$25.00", 8),
    (Fact.start_date, "1st Feb 2027", "February 1, 2027", 4),
    (Fact.extra_withholding, ".50", "$0.50", 7),
  )
  tab = open_with(signed_pack(), "answers")
  tab.type(css("#blank-{fact.name}"), typed)
  tab.focus(css("#blank-legal_name"))
  expect tab.value(css("#blank-{fact.name}")) == spelled and tab.count(css(".advice")) == 0
  expect progress(tab).starts_with("{signed} of 8 signed")
}

test "more than 99 dependents are refused, and she's told the limit" {
  tab = open_with(filled_pack(), "tax")
  tab.type("Dependents", "99")
  tab.focus("Legal name")
  expect tab.count(css(".advice")) == 0 and tab.is_visible("Review and sign")
  tab.type("Dependents", each("100", "99999999999"))
  tab.focus("Legal name")
  expect tab.texts(css(".advice")) == ["Dependents: Type a whole number from 0 to 99."]
  expect not tab.is_visible("Review and sign")
}
