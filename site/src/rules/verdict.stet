// Whether a recipient's copies are up to date. Only wording counts, so signatures play no part.
import ./documents { Document }
import ./pack { Pack }
import ./recipients { Recipient }

pub table Verdict    | label: Str {
  nothing_to_hand_in | "Nothing to hand in"
  not_handed_in      | "Not handed in"
  up_to_date         | "Up to date"
  out_of_date        | "Out of date"
}

// Whether it holds the current wording of a document that it needs, and no copy of any other.
pub spec fn is_in_order(pack: Pack, recipient: Recipient, document: Document) -> Bool {
  match pack.record(recipient).held(document) {
    some(signature) => recipient.needs(document, pack.answers)
      and signature.wording == document.wording(pack.answers)
    none => not recipient.needs(document, pack.answers)
  }
}

// Returns the documents that it lacks, holds in old wording, or holds and no longer needs.
pub fn differences(pack: Pack, recipient: Recipient) -> List<Document> {
  claim every document: Document {
    result.has(document) == not is_in_order(pack, recipient, document)
  }

  Document.all.filter(document => differs(pack, recipient, document))
}

fn differs(pack: Pack, recipient: Recipient, document: Document) -> Bool {
  held = pack.record(recipient).held(document)
  if not recipient.needs(document, pack.answers) { return held is not none }
  held?.wording != document.wording(pack.answers)
}

pub fn of(pack: Pack, recipient: Recipient) -> Verdict {
  spec holds = any document: Document { pack.record(recipient).held(document) is not none }
  spec needs = any document: Document { recipient.needs(document, pack.answers) }
  spec matches = every document: Document { is_in_order(pack, recipient, document) }
  claim (result == :nothing_to_hand_in) == (not holds and not needs)
  claim (result == :not_handed_in) == (not holds and needs)
  claim (result == :up_to_date) == (holds and matches)
  claim (result == :out_of_date) == (holds and not matches)

  // She's never told that it's up to date while it lacks her latest answer to one of its blanks.
  claim if result == :up_to_date {
    every document in recipient.documents(pack.answers) {
      pack.record(recipient).held(document) is some(signature)
        and signature.wording.has_each_answer(document, pack.answers)
    }
  }

  if pack.record(recipient).holds_anything() {
    if differences(pack, recipient).is_empty() { :up_to_date } else { :out_of_date }
  } else {
    if recipient.documents(pack.answers).is_empty() { :nothing_to_hand_in } else { :not_handed_in }
  }
}
