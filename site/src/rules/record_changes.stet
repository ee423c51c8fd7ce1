// Changes to the records alone, which can wait for room in storage while the answers move on.
import ./documents { Document }
import ./pack { Pack }
import ./recipients { Recipient }

pub data RecordChanges { before: Pack, after: Pack }

// Signatures are replaced one at a time, so a pack that has none of them was erased or replaced.
fn RecordChanges.are_for(self, pack: Pack) -> Bool {
  Document.all.any(
    document => pack.signatures.has(document)
      and pack.signatures.get(document) == @before.signatures.get(document)
  )
}

// Leaves any record that another tab has changed since, as that one is newer.
pub fn RecordChanges.applied_to(self, pack: Pack) -> Pack {
  claim identical(result.answers, pack.answers) and identical(result.signatures, pack.signatures)

  // Her copies never come back into a pack that she has erased.
  claim if pack.signatures.is_empty() { identical(result, pack) }

  var changed = copy pack
  if not @are_for(pack) { return changed }
  for recipient in Recipient.all {
    (was, wanted) = (@before.record(recipient), @after.record(recipient))
    if wanted != was and pack.record(recipient) == was { changed.set_record(recipient, wanted) }
  }

  changed
}
