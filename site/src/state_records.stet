// How a recipient's record is saved. A slot whose save has failed stops following other tabs, and
// would give out old answers. So a record that storage has no room for never goes to the slot. It
// waits here, in this tab alone.
part of state

var waiting_records: RecordChanges? = none

// The saved pack, with any records that are waiting.
pub live current = match @waiting_records {
  some(changes) => changes.applied_to(@saved.value)
  none => @saved.value
}

live has_unsaved_record = @waiting_records is not none and @current != @saved.value

// Changes one recipient's record, saves that if there's room, and returns the closure's result.
fn change_record<R>(recipient: Recipient, make_change: fn(edit Record) -> R) -> R {
  var wanted = copy @current, changed = @current.record(recipient)
  outcome = make_change(edit changed)
  wanted.set_record(recipient, changed)
  save_records(wanted)
  outcome
}

// There may be room by the time that the saved pack next changes.
task retry_waiting_records {
  restart on @saved.value

  if @waiting_records is not none { save_records(@current) }
}

fn drop_waiting_records() { @waiting_records = none }

fn save_records(wanted: Pack) {
  changes = RecordChanges { before: @saved.value, after: wanted }
  @waiting_records = none
  if wanted == @saved.value { return }
  if has_room_for(wanted) {
    @saved.change(it => it = changes.applied_to(it))
  } else {
    @waiting_records = changes
  }
}

// Filler is written here and removed, to find out whether storage has room.
const room_key = "pack.room"

fn has_room_for(pack: Pack) -> Bool {
  growth = json.encode(pack).size - (Storage.get(:unsent, "pack")?.size else 0)
  has_room = Storage.set(:unsent, room_key, " ".repeat(max(growth, 0)))
  _ = Storage.set(:unsent, room_key, none)
  has_room
}
