// The one pack that every view reads. It's saved in the browser, and every tab follows what's
// saved. A tab only has more than that while storage has no room for its own changes.
import json
import storage
import ./rules/documents { Document, Wording }
import ./rules/facts { Fact }
import ./rules/finished { FinishedPack, finish }
import ./rules/formats
import ./rules/pack { Pack }
import ./rules/packet { Packet }
import ./rules/recipients { Recipient }
import ./rules/record { Receipt, Record }
import ./rules/record_changes { RecordChanges }
import ./rules/sample
import ./rules/signatures { Signature }

part state_records

// The area :unsent survives a browser that's killed, so a signature isn't lost with it.
live saved = storage.slot("pack", Pack(), area: :unsent, on.outside_change: forget_both_undos())

// Views also read the whole pack as `current`, which state_records.stet works out.
pub live answers = @saved.value.answers
pub live made_up = @saved.value.made_up
pub live is_unreadable = @saved.is_unreadable
pub live is_unsaved = @saved.has_failed or @has_unsaved_record

// One Undo may empty these made-up answers, and the other may take back this handing in.
pub var undoable_answers: List<Fact> = []
pub var undoable_delivery: (Recipient, Receipt)? = none

// Once another tab has changed the pack, it may be another pack.
fn forget_both_undos() {
  @undoable_answers.clear()
  @undoable_delivery = none
}

// Answering and signing

pub fn answer(fact: Fact, text: Str) {
  @undoable_answers.retain(other => other != fact)
  @saved.change(it => it.answer(fact, text))
}

pub fn keep(fact: Fact) {
  @undoable_answers.retain(other => other != fact)
  @saved.change(it => it.keep(fact))
}

pub fn fill_with_sample() {
  @undoable_answers = @saved.change(it => sample.fill_empty(edit it))
}

pub fn take_back_sample() {
  filled = replace(edit @undoable_answers, [])
  @saved.change(it => sample.take_back(edit it, filled))
}

// `wording` is what she was shown. It's checked against the newest saved answers, from any tab.
pub fn sign(document: Document, wording: Wording, name: Str) {
  signature = Signature { name: formats.tidied(name), signed_at: Clock.now(), wording }
  @saved.change(it => it.sign(document, signature))
}

// Giving out and handing in

// A tab that was frozen may have missed another's change, so this reads the pack again, and the
// screen follows. But a tab whose own answers or signatures aren't saved may have her only copy of
// them.
fn catch_up() {
  if not @saved.has_failed { @saved.read_again() }
}

pub fn finish_newest() -> FinishedPack? {
  catch_up()
  finish(@current)
}

// Returns the recipient's newest packet if that's ready, and notes it as the last to go out.
pub fn take_out(recipient: Recipient) -> Packet? {
  catch_up()
  newest = try packet.make(@current, recipient)
  change_record(recipient, it => it.take_out(newest.bundle.copies))
  newest
}

// Records the packet that was last taken out, in any tab. Returns false if there's none.
pub fn hand_in(recipient: Recipient) -> Bool {
  catch_up()
  if @current.record(recipient).taken_out is none { return false }
  receipt = change_record(recipient, it => it.hand_in(Clock.now())) else panic("one is taken out")
  @undoable_delivery = (recipient, receipt)
  true
}

pub fn take_back_delivery() {
  catch_up()
  (recipient, receipt) = @undoable_delivery.take() else return
  change_record(recipient, it => it.take_back(receipt))
}

// Erasing and replacing

// A slot holds on to text that it couldn't fully read, under the last two, and that's hers as well.
const keys: List<Text> = ["pack", "pack.unread", "pack.replaced"]

// What erasing leaves in storage, and what it left in earlier versions.
const empty_packs: List<Text> = [
  json.encode(Pack()),
  `{"answers":{"entries":[]},"signatures":[],"made_up":[]}`,
  `{"answers":{"entries":[]},"signatures":[]}`,
]

// Whether `replace_with` would lose nothing. Storage may have more than this tab could read.
pub fn is_empty() -> Bool {
  @current == Pack()
    and keys.all(key => Storage.get(:unsent, key) is not some(text) or empty_packs.has(text))
}

pub fn replace_with(pack: Pack) {
  for key in keys { _ = Storage.set(:unsent, key, none) }

  @saved.read_again()
  @saved.set(pack)
  drop_waiting_records()
  forget_both_undos()
}
