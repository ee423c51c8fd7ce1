// The one pack that every view reads. It's saved in the browser, and is the same in every tab.
import json
import storage
import ./rules/documents { Document, Wording }
import ./rules/facts { Fact }
import ./rules/finished { FinishedPack, finish }
import ./rules/formats
import ./rules/pack { Pack, Signature }
import ./rules/packet { Packet }
import ./rules/recipients { Recipient }
import ./rules/record { Receipt, Record }
import ./rules/record_changes { RecordChanges }
import ./rules/sample

// A slot holds on to text that it couldn't fully read, under the last two, and that's hers as well.
const keys: List<Text> = ["pack", "pack.unread", "pack.replaced"]

// What erasing leaves in storage, and what it left in earlier versions.
const empty_packs: List<Text> = [
  json.encode(Pack()),
  `{"answers":{"entries":[]},"signatures":[],"made_up":[]}`,
  `{"answers":{"entries":[]},"signatures":[]}`,
]

// Filler is written here and removed, to find out whether storage has room.
const room_key = "pack.room"

// The answers that Undo may empty. Once another tab has changed the pack, it may be another pack.
pub var undoable: List<Fact> = []

// Likewise, the handing in that Undo may take back.
pub var undoable_delivery: (Recipient, Receipt)? = none

fn forget_undo() {
  @undoable.clear()
  @undoable_delivery = none
}

// The area :unsent survives a browser that's killed, so a signature isn't lost with it.
live saved = storage.slot("pack", Pack(), area: :unsent, on.outside_change: forget_undo())

// A slot whose save has failed stops following other tabs, and would give out old answers. So
// records that storage has no room for wait here instead.
var unsaved_records: RecordChanges? = none

pub live current = match @unsaved_records {
  some(changes) => changes.applied_to(@saved.value)
  none => @saved.value
}

pub live answers = @saved.value.answers
pub live made_up = @saved.value.made_up
pub live is_unreadable = @saved.is_unreadable

pub live is_unsaved =
  @saved.has_failed or (@unsaved_records is not none and @current != @saved.value)

pub fn answer(fact: Fact, text: Str) {
  @undoable.retain(other => other != fact)
  @saved.change(it => it.answer(fact, text))
}

pub fn keep(fact: Fact) {
  @undoable.retain(other => other != fact)
  @saved.change(it => it.keep(fact))
}

// `wording` is what she was shown. It's checked against the newest saved answers, from any tab.
pub fn sign(document: Document, wording: Wording, name: Str) {
  signature = Signature { name: formats.tidied(name), signed_at: Clock.now(), wording }
  @saved.change(it => it.sign(document, signature))
}

// A tab that was frozen may have missed another's change, so this reads the pack again, and the
// screen follows. But a tab whose own answers or signatures aren't saved may have her only copy of
// them.
fn catch_up() {
  if not @saved.has_failed { @saved.read_again() }
}

pub fn finish_newest() -> FinishedPack? {
  catch_up()
  finish(@current)
}

// Returns the recipient's newest packet if that's ready, and notes it as the last to go out.
pub fn take_out(recipient: Recipient) -> Packet? {
  catch_up()
  newest = try packet.make(@current, recipient)
  var changed = @current.record(recipient)
  changed.take_out(newest.copies)
  save_record(recipient, changed)
  newest
}

// Records the packet that was last taken out, in any tab. Returns false if none was waiting.
pub fn hand_in(recipient: Recipient) -> Bool {
  catch_up()
  var changed = @current.record(recipient)
  receipt = changed.hand_in(Clock.now()) else return false
  save_record(recipient, changed)
  @undoable_delivery = (recipient, receipt)
  true
}

pub fn take_back_delivery() {
  catch_up()
  (recipient, receipt) = @undoable_delivery.take() else return
  var changed = @current.record(recipient)
  changed.take_back(receipt)
  save_record(recipient, changed)
}

fn save_record(recipient: Recipient, changed: Record) {
  var wanted = copy @current
  wanted.set_record(recipient, changed)
  save_records(wanted)
}

fn save_records(wanted: Pack) {
  changes = RecordChanges { before: @saved.value, after: wanted }
  @unsaved_records = none
  if wanted == @saved.value { return }
  if has_room_for(wanted) {
    @saved.change(it => it = changes.applied_to(it))
  } else {
    @unsaved_records = changes
  }
}

fn has_room_for(pack: Pack) -> Bool {
  growth = json.encode(pack).size - (Storage.get(:unsent, "pack")?.size else 0)
  has_room = Storage.set(:unsent, room_key, " ".repeat(max(growth, 0)))
  _ = Storage.set(:unsent, room_key, none)
  has_room
}

task save_waiting_records {
  restart on @saved.value

  if @unsaved_records is not none { save_records(@current) }
}

pub fn fill_with_sample() { @undoable = @saved.change(it => sample.fill_empty(edit it)) }

pub fn take_back_sample() {
  filled = replace(edit @undoable, [])
  @saved.change(it => sample.take_back(edit it, filled))
}

// Whether `replace_with` would lose nothing. Storage may have more than this tab could read.
pub fn is_empty() -> Bool {
  @current == Pack()
    and keys.all(key => Storage.get(:unsent, key) is not some(text) or empty_packs.has(text))
}

pub fn replace_with(pack: Pack) {
  for key in keys { _ = Storage.set(:unsent, key, none) }

  @saved.read_again()
  @saved.set(pack)
  @unsaved_records = none
  forget_undo()
}
