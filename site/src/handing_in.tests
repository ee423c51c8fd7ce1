import json
import test_tabs { BrowserTab, css, open_tab, wait }
import ./rules/pack { Pack, sign_as, signed_pack }
import ./rules/pack_file { read_sheets }
import ./rules/packet { all_handed_in, ready_packet }
import ./rules/record { Record }
import ./rules/sample
import ./rules/texts { saved_pack }
import ./steps {
  correct, differing, download_and_hand_in, download_packet, has_packet, in_card, marks,
  offers_hand_in, open_sample, open_with, out_of_date, press_handed_in, progress, sign_from_list,
  sign_open_document, verdicts, waiting_for,
}
import ./stored {
  all_stored, copies_of, is_saved_as, save_in_another_tab, save_unnoticed, store_text,
  store_text_unnoticed, stored_pack,
}

with test_tabs

fn open_all_handed_in() -> BrowserTab {
  tab = open_sample("Hand in")
  for recipient in Recipient.all { download_and_hand_in(tab, recipient) }

  expect verdicts(tab) == List.filled(3, "Up to date") and out_of_date(tab) == ""
  tab
}

test "a packet is handed in once she says so, which every tab then knows" {
  tab = open_sample("Hand in")
  expect not Recipient.all.any(recipient => offers_hand_in(tab, recipient))
  _ = download_packet(tab, :payroll)
  expect Recipient.all.filter(recipient => offers_hand_in(tab, recipient)) == [:payroll]
  expect verdicts(tab)[0] == "Not handed in" and tab.count(css(".handed-in")) == 0

  wait(5m)
  press_handed_in(tab, :payroll)
  expect tab.is_focused(css("#to-payroll"))
  if each(false, true) { tab.reload() }
  for shown in [tab, open_tab("/?open=hand_in")] {
    expect verdicts(shown) == ["Up to date", "Not handed in", "Not handed in"]
    expect shown.texts(css(".handed-in")) == ["Handed in Mar 1, 2027, 9:05 AM"]
    expect not offers_hand_in(shown, :payroll)
  }
}

test "a new account number puts just Payroll out of date, until its new packet is handed in" {
  tab = open_all_handed_in()
  correct(tab, :payroll, :account_number, "99887766")
  for link in ["Documents", css("a[data-document=tax]"), "Answers", "Finished pack"] {
    tab.click(link)
    expect out_of_date(tab) == "1 recipient out of date"
  }

  tab.click("1 recipient out of date")
  expect verdicts(tab) == ["Out of date", "Up to date", "Up to date"]
  expect differing(tab) == ["Differs from what you handed in: Pay Authorization."]
  expect not has_packet(tab, :payroll)

  wait(1h)
  sign_from_list(tab, "Pay Authorization")
  expect marks(tab, :payroll)
    == ["Unchanged", "Unchanged", "Replaces the copy signed Mar 1, 2027, 9:00 AM"]
  file = download_packet(tab, :payroll)
  expect read_sheets(file)[0][8..] == [
    "Offer Acceptance: Unchanged",
    "Tax Withholding: Unchanged",
    "Pay Authorization: Replaces the copy signed March 1, 2027, at 09:00 UTC",
  ]
  expect file.contains("99887766") and not file.contains("00482913")
  expect copies_of(tab, "99887766") == 1 and copies_of(tab, "00482913") == 1
  press_handed_in(tab, :payroll)
  expect verdicts(tab) == List.filled(3, "Up to date") and out_of_date(tab) == ""

  tab.click("Documents")
  tab.click("erase everything")
  tab.click("Erase")
  expect copies_of(tab, "99887766") == 0 and copies_of(tab, "00482913") == 0
}

test "a cover alone takes back the manager's documents, which are new if they apply again" {
  tab = open_all_handed_in()
  correct(tab, :offer, :workplace, "at the downtown office")
  tab.click("Hand in")
  expect verdicts(tab) == List.filled(3, "Out of date")
  expect differing(tab)[2]
    == "Differs from what you handed in: Roastery Safety Rules, Remote Work Agreement."
  for recipient in [Recipient.payroll, :hr] {
    expect waiting_for(tab, recipient) == ["Offer Acceptance"] and not has_packet(tab, recipient)
  }

  [cover] = read_sheets(download_packet(tab, :manager)) else panic("it's only a cover")
  expect cover[4..]
    == ["Roastery Safety Rules: No longer applies", "Remote Work Agreement: No longer applies"]
  tab.reload()
  press_handed_in(tab, :manager)
  expect verdicts(tab)[2] == "Nothing to hand in" and not has_packet(tab, :manager)
  expect tab.count(in_card(:manager, ".handed-in")) == 0
  expect out_of_date(tab) == "2 recipients out of date"

  correct(tab, :offer, :workplace, "at the roastery and from home")
  tab.click("Hand in")
  expect verdicts(tab) == ["Up to date", "Up to date", "Not handed in"]
  expect marks(tab, :manager) == ["New", "New"]
}

test "it records the packet as it was downloaded, and Undo offers that again" {
  tab = open_sample("Hand in")
  _ = download_packet(tab, :payroll)
  correct(tab, :tax, :dependents, "2")
  sign_open_document(tab)
  tab.reload()
  tab.click("Hand in")
  press_handed_in(tab, :payroll)
  expect verdicts(tab)[0] == "Out of date"
  expect differing(tab) == ["Differs from what you handed in: Tax Withholding."]
  tab.click("Undo")
  expect verdicts(tab)[0] == "Not handed in" and offers_hand_in(tab, :payroll)
}

test "the offer stays even when the recipient has stopped needing anything" {
  tab = open_sample("Hand in")
  _ = download_packet(tab, :manager)
  correct(tab, :offer, :workplace, "at the downtown office")
  tab.click("Hand in")
  expect verdicts(tab)[2] == "Nothing to hand in"
  press_handed_in(tab, :manager)
  expect verdicts(tab)[2] == "Out of date"
}

test "a held copy whose wording comes back is up to date, but makes no signature stand" {
  tab = open_all_handed_in()
  correct(tab, :tax, :dependents, "2")
  sign_open_document(tab)
  tab.type("Dependents", "0")
  tab.click("Hand in")
  expect verdicts(tab)[0] == "Up to date" and not has_packet(tab, :payroll)
  expect tab.texts(css(".waiting .document-status")) == ["Sign again"]
  expect progress(tab) == "7 of 8 signed, 1 to sign again"

  wait(1m)
  sign_from_list(tab, "Tax Withholding")
  expect verdicts(tab)[0] == "Up to date"
  expect read_sheets(download_packet(tab, :payroll))[0][8..]
      .map(line => line.ends_with("Unchanged"))
    == [true, true, true]
}

test "it records the last download of any tab, even one that this tab didn't hear of" {
  tab = open_sample("Hand in")
  _ = download_packet(tab, :payroll)
  var pack = stored_pack(tab)
  pack.answer(:dependents, "2")
  sign_as(edit pack, :tax, "Maya Okafor")
  pack.set_record(:payroll, Record { taken_out: ready_packet(pack, :payroll).bundle.copies })
  save_unnoticed(tab, pack)
  press_handed_in(tab, :payroll)
  expect verdicts(tab)[0] == "Up to date"
  tab.click("Undo")
  expect verdicts(tab)[0] == "Not handed in"
}

test "neither the offer nor Undo brings her copies back into a pack that was erased unheard" {
  tab = open_sample("Hand in")
  _ = download_packet(tab, :payroll)
  is_pressed_first = each(false, true)
  if is_pressed_first { press_handed_in(tab, :payroll) }
  save_unnoticed(tab, Pack())
  if is_pressed_first { tab.click("Undo") } else { press_handed_in(tab, :payroll) }
  expect is_saved_as(tab, Pack()) and not tab.is_visible("Undo")
  expect verdicts(tab) == List.filled(3, "Not handed in")
}

test "an offer for a packet that's no longer saved writes nothing" {
  // An earlier version erased the pack, so any save would change this text.
  erased = `{"answers":{"entries":[]},"signatures":[]}`
  tab = open_sample("Hand in")
  _ = download_packet(tab, :payroll)
  store_text_unnoticed(tab, erased)
  press_handed_in(tab, :payroll)
  expect all_stored(tab) == [("pack", erased)] and not tab.is_visible("Undo")
}

test "replacing the pack, in either tab, takes the record and Undo with it" {
  tab = open_all_handed_in()
  _ = download_packet(tab, :hr)
  expect tab.is_visible("Undo")
  replacer = if each(false, true) { open_tab("/") } else { tab }
  replacer.click("Documents")
  replacer.click("Try a signed sample")
  replacer.click("Replace")
  tab.click("Hand in")
  expect verdicts(tab) == List.filled(3, "Not handed in")
  expect not tab.is_visible("Undo") and not offers_hand_in(tab, :hr)
}

const unsaved_warning = "Your latest changes aren't saved"

// Downloads HR's packet with no room to note that, and may hand it in too.
fn open_with_unsaved_record(saved: Str, is_handed_in: Bool) -> BrowserTab {
  tab = open_tab("/?open=hand_in")
  store_text(tab, saved)
  tab.set_storage_full(true)
  expect read_sheets(download_packet(tab, :hr)).size == 5
  if is_handed_in { press_handed_in(tab, :hr) }
  expect has_record(tab, is_handed_in) and tab.has_text(css("body"), unsaved_warning)
  tab
}

fn has_record(tab: BrowserTab, is_handed_in: Bool) -> Bool {
  if is_handed_in { verdicts(tab)[1] == "Up to date" } else { offers_hand_in(tab, :hr) }
}

test "a record that can't be saved doesn't stop a tab from going by the newest answers" {
  (saved, is_handed_in) = (each(json.encode(signed_pack()), "{saved_pack}"), each(false, true))
  tab = open_with_unsaved_record(saved, is_handed_in)
  var pack = json.decode<Pack>(saved)
  pack.answer(:account_number, "99887766")
  save_unnoticed(tab, pack)
  if each(false, true) {
    tab.click("Finished pack")
    tab.click("Download")
    tab.click("Hand in")
  } else {
    _ = download_packet(tab, :payroll)
  }

  expect tab.downloads().size == 1 and waiting_for(tab, :payroll) == ["Pay Authorization"]
  expect has_record(tab, is_handed_in)
}

test "it's saved with her next change, if there's room by then" {
  is_handed_in = each(false, true)
  tab = open_with_unsaved_record(json.encode(signed_pack()), is_handed_in)
  is_saved_later = each(false, true)
  tab.set_storage_full(not is_saved_later)
  correct(tab, :tax, :dependents, "2")
  tab.click("Hand in")
  expect has_record(tab, is_handed_in)
  expect tab.has_text(css("body"), unsaved_warning) == not is_saved_later
  tab.reload()
  expect tab.browser_messages().is_empty() == is_saved_later
  expect has_record(tab, is_handed_in) == is_saved_later
  expect all_stored(tab).map(((key, _)) => key) == ["pack"]
}

test "it goes if another tab erases or replaces the pack, and is never saved into the new one" {
  tab = open_with_unsaved_record(json.encode(signed_pack()), each(false, true))
  tab.set_storage_full(false)
  replacement = each(Pack(), sample.signed(Moment.epoch() + 1h))
  if each(false, true) {
    save_in_another_tab(tab, replacement)
  } else {
    save_unnoticed(tab, replacement)
  }

  if offers_hand_in(tab, :hr) { press_handed_in(tab, :hr) }
  if tab.is_visible("Undo") { tab.click("Undo") }
  expect not has_record(tab, false) and not has_record(tab, true)
  expect is_saved_as(tab, replacement)
  expect not tab.has_text(css("body"), unsaved_warning)
}

test "it gives way to a later download in another tab" {
  tab = open_with_unsaved_record(json.encode(signed_pack()), false)
  var pack = signed_pack()
  pack.answer(:prior_work, "a novel")
  sign_as(edit pack, :secrets, "Maya Okafor")
  pack.set_record(:hr, Record { taken_out: ready_packet(pack, :hr).bundle.copies })
  save_unnoticed(tab, pack)
  press_handed_in(tab, :hr)
  expect verdicts(tab)[1] == "Up to date"
}

test "a tab whose own correction can't be saved gives the packet that it shows" {
  tab = open_with(signed_pack(), "payroll")
  tab.set_storage_full(true)
  tab.type("Account number", "99887766")
  sign_open_document(tab)
  tab.click("Hand in")
  if each(false, true) { save_unnoticed(tab, Pack()) }
  expect download_packet(tab, :payroll).contains("99887766")
  press_handed_in(tab, :payroll)
  expect verdicts(tab)[0] == "Up to date" and progress(tab) == "8 of 8 signed"
}
