// The finished pack. Only `finish` can make one, so nothing can show, print or save it early.
import ./bundle { Bundle }
import ./details
import ./documents { Document }
import ./facts { Fact }
import ./pack { Pack }

pub type FinishedPack { pub readonly bundle: Bundle }

// Returns the documents that apply and have no standing signature.
pub fn outstanding(pack: Pack) -> List<Document> {
  claim every document: Document {
    result.has(document) == (document.applies(pack.answers) and not pack.is_signed(document))
  }

  Document.all.filter(document => document.applies(pack.answers) and not pack.is_signed(document))
}

// Returns the next outstanding document after this one, going round to the first if need be.
pub fn next_after(document: Document, pack: Pack) -> Document? {
  claim match result {
    some(next) => next != document and outstanding(pack).has(next)
    none => every other in outstanding(pack) { other == document }
  }

  others = outstanding(pack).filter(other => other != document)
  others.first_where(other => Int(other) > Int(document)) else others.first()
}

pub fn finish(pack: Pack) -> FinishedPack? {
  // The pack is complete just when every document that applies carries a standing signature.
  claim (result is not none) == every document: Document {
    if document.applies(pack.answers) { pack.is_signed(document) }
  }

  // It has every document that applies, and no other.
  claim if result is some(finished) {
    every document: Document {
      document.applies(pack.answers)
        == finished.bundle.copies.any(signed => signed.document == document)
    }
  }

  // Her name is never put to words that she didn't sign, or to words that are out of date.
  claim if result is some(finished) {
    every signed in finished.bundle.copies {
      pack.signatures.get(signed.document) == signed.signature
        and signed.signature.wording == signed.document.wording(pack.answers)
    }
  }

  // She never hands in a copy that lacks her latest answer to one of its blanks.
  claim if result is some(finished) {
    every signed in finished.bundle.copies {
      signed.signature.wording.has_each_answer(signed.document, pack.answers)
    }
  }

  // It's a sample just when a made-up answer went into one of its documents.
  claim if result is some(finished) {
    finished.bundle.is_sample == any fact: Fact {
      pack.made_up.has(fact) and documents.is_used(fact, pack.answers)
    }
  }

  claim if result is some(finished) {
    details.are_due(finished.bundle.details, finished.bundle.copies, pack.answers)
  }

  // The cover never says something that she didn't sign.
  claim if result is some(finished) {
    every detail in finished.bundle.details {
      details.are_signed(detail.reading, finished.bundle.copies)
    }
  }

  claim if result is some(finished) {
    finished.bundle.employee == pack.answers.reading(:legal_name)
  }

  claim never panics

  if not outstanding(pack).is_empty() { return none }
  is_sample =
    Fact.all.any(fact => pack.made_up.has(fact) and documents.is_asked(fact, pack.answers))
  FinishedPack { bundle: bundle.gather(pack, documents.that_apply(pack.answers), is_sample) }
}
