// What is known of one recipient's copies. Each is kept whole, since she may sign it again.
import json { Json }
import ./documents { Document }
import ./signatures { Signature, SignedCopy }

pub data Delivery { copies: List<SignedCopy>, handed_in_at: Moment }

pub data Record {
  // The copies in the packet that was last downloaded or printed, until she hands that in. A packet
  // that's only a cover has an empty list.
  taken_out: List<SignedCopy>? = none,
  delivery: Delivery? = none,
}

pub Record is Json

// Returns the signature on the recipient's copy of the document, if it holds one.
pub fn Record.held(self, document: Document) -> Signature? {
  (try @delivery).copies.first_where(signed => signed.document == document)?.signature
}

pub fn Record.holds_anything(self) -> Bool {
  claim result == any document: Document { @held(document) is not none }

  Document.all.any(document => @held(document) is not none)
}

// Downloading or printing hands nothing in.
pub fn Record.take_out(edit self, copies: [SignedCopy]) {
  claim @taken_out is some(noted) and noted == copies
  claim identical(@delivery, old @delivery)

  @taken_out = copies.list()
}

// What it takes to undo handing in.
pub data Receipt { delivery: Delivery, replaced: Delivery? }

// Returns none if no packet was waiting, as when another tab has just recorded it.
pub fn Record.hand_in(edit self, now: Moment) -> Receipt? {
  claim match old @taken_out {
    some(copies) => @delivery == Delivery { copies, handed_in_at: now } and result is not none
    none => identical(self, old self) and result is none
  }

  claim @taken_out is none

  delivery = Delivery { copies: try @taken_out.take(), handed_in_at: now }
  Receipt { delivery, replaced: replace(edit @delivery, delivery) }
}

pub fn Record.take_back(edit self, receipt: Receipt) {
  // It can't undo a later delivery, or bring her copies back into a pack that has been erased.
  claim if old @delivery != receipt.delivery { identical(self, old self) }

  // A packet that she has taken out since is still the last.
  claim if old @taken_out is not none { @taken_out == old @taken_out }

  if @delivery != receipt.delivery { return }
  @delivery = receipt.replaced
  if @taken_out is none { @taken_out = receipt.delivery.copies }
}

// This is only here for its claim, which can't call these two by itself.
pub fn is_undone_exactly(record: Record, now: Moment) -> Bool {
  claim result

  var changed = copy record
  if changed.hand_in(now) is some(receipt) { changed.take_back(receipt) }
  changed == record
}
