// What one recipient is given. Only `make` can make one, and nothing that shows it sees the pack.
import ./bundle { Bundle }
import ./details
import ./documents { Document }
import ./facts { Fact }
import ./pack { Pack }
import ./recipients { Recipient }
import ./verdict

// What a cover says of a document: how it compares with the copy that the recipient holds.
pub type Mark = new | unchanged | replaces(signed_at: Moment) | no_longer_applies

pub data CoverLine { key document: Document, mark: Mark }

pub type Packet {
  pub readonly recipient: Recipient,
  pub readonly lines: List<CoverLine>,
  pub readonly bundle: Bundle,
}

pub fn Mark.describe(self, write_time: fn(Moment) -> Text) -> Text {
  match self {
    :new => "New"
    :unchanged => "Unchanged"
    :replaces(signed_at) => "Replaces the copy signed {write_time(signed_at)}"
    :no_longer_applies => "No longer applies"
  }
}

// Returns none for a document that the recipient neither needs nor holds.
pub fn mark(pack: Pack, recipient: Recipient, document: Document) -> Mark? {
  // The cover and the verdict on the recipient agree on which documents differ.
  claim (result is none or result == :unchanged) == verdict.is_in_order(pack, recipient, document)

  spec held = pack.record(recipient).held(document)
  spec is_needed = recipient.needs(document, pack.answers)
  claim match result {
    some(:new) => is_needed and held is none
    some(:unchanged) => is_needed and held?.wording == document.wording(pack.answers)
    some(:replaces(signed_at)) => is_needed and held?.signed_at == signed_at
    some(:no_longer_applies) => not is_needed and held is not none
    none => not is_needed and held is none
  }

  match (recipient.needs(document, pack.answers), pack.record(recipient).held(document)) {
    (true, none) => :new
    (true, some(copied)) if copied.wording == document.wording(pack.answers) => :unchanged
    (true, some(copied)) => :replaces(copied.signed_at)
    (false, some(_)) => :no_longer_applies
    (false, none) => none
  }
}

// Returns the recipient's documents that have no standing signature.
pub fn outstanding(pack: Pack, recipient: Recipient) -> List<Document> {
  claim every document: Document {
    result.has(document)
      == (recipient.needs(document, pack.answers) and not pack.is_signed(document))
  }

  recipient.documents(pack.answers).filter(document => not pack.is_signed(document))
}

// Whether a made-up answer goes into the packet's cover or one of its documents.
fn uses_made_up(pack: Pack, recipient: Recipient) -> Bool {
  claim result
    == (pack.made_up.has(:legal_name) or any document: Document {
      recipient.needs(document, pack.answers)
        and any fact: Fact { pack.made_up.has(fact) and document.uses(fact, pack.answers) }
    })

  pack.made_up.has(:legal_name)
    or Document.all.any(
      document => recipient.needs(document, pack.answers) and pack.has_made_up_in(document)
    )
}

pub fn make(pack: Pack, recipient: Recipient) -> Packet? {
  // It waits for her name and its own documents, and for nothing else.
  claim (result is not none)
    == (pack.answers.has(:legal_name)
      and verdict.of(pack, recipient) != :nothing_to_hand_in
      and every document: Document {
        if recipient.needs(document, pack.answers) { pack.is_signed(document) }
      })

  // It has each of the recipient's documents, and no other.
  claim if result is some(packet) {
    every document: Document {
      recipient.needs(document, pack.answers)
        == packet.bundle.copies.any(signed => signed.document == document)
    }
  }

  // Each copy is what its document now says, under a standing signature.
  claim if result is some(packet) {
    every signed in packet.bundle.copies {
      pack.signatures.get(signed.document) == signed.signature
        and signed.signature.wording == signed.document.wording(pack.answers)
    }
  }

  // Nobody but Payroll is given the forms with her Social Security and bank numbers.
  claim if result is some(packet) and recipient != :payroll {
    every signed in packet.bundle.copies { signed.document is not :tax | :payroll }
  }

  // The cover has a line for just the documents that have a mark.
  claim if result is some(packet) {
    every line in packet.lines { mark(pack, recipient, line.document) == line.mark }
  }

  claim if result is some(packet) {
    every document: Document {
      mark(pack, recipient, document) is none or packet.lines.any(line => line.document == document)
    }
  }

  claim if result is some(packet) {
    details.are_due(packet.bundle.details, packet.bundle.copies, pack.answers)
  }

  // No detail tells the recipient something that its own signed copies don't.
  claim if result is some(packet) {
    every detail in packet.bundle.details {
      details.are_signed(detail.reading, packet.bundle.copies)
    }
  }

  // A made-up detail never passes for hers.
  claim if result is some(packet) and not packet.bundle.is_sample {
    every detail in packet.bundle.details { not pack.made_up.has(detail.fact) }
  }

  claim if result is some(packet) { packet.bundle.is_sample == uses_made_up(pack, recipient) }
  claim if result is some(packet) {
    packet.recipient == recipient and packet.bundle.employee == pack.answers.reading(:legal_name)
  }

  claim never panics

  if not pack.answers.has(:legal_name) or not outstanding(pack, recipient).is_empty() {
    return none
  }

  if verdict.of(pack, recipient) == :nothing_to_hand_in { return none }

  lines = Document.all.filter_map(
    document => mark(pack, recipient, document).map(found => CoverLine { document, mark: found })
  )
  needed = recipient.documents(pack.answers)
  Packet { recipient, lines, bundle: bundle.gather(pack, needed, uses_made_up(pack, recipient)) }
}
