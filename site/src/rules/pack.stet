// The answers and the signatures. Nothing here ever stores a signature as withdrawn. Each one keeps
// the wording that it was given for, and that's compared with the document whenever someone asks.
import json { Json }
import ./answers { Answers }
import ./documents { Document }
import ./facts { Fact }
import ./formats
import ./names
import ./recipients { Recipient }
import ./record { Record }
import ./signatures { Signature }

pub type Pack {
  pub readonly answers: Answers = Answers(),
  pub readonly signatures: Map<Document, Signature> = Map(),
  // The facts whose answers aren't her own. Wording comes from `answers` alone, so it can't tell.
  pub readonly made_up: Set<Fact> = Set(),
  records: Map<Recipient, Record> = Map(),
}
  // Only signing adds, changes or removes a signature.
  claim every method except [sign] { identical(@signatures, old @signatures) }
  // A made-up answer only becomes hers when she edits or keeps it.
  claim every method except [answer, keep] {
    every fact: Fact {
      if (old @made_up).has(fact) { @made_up.has(fact) }
    }
  }
  // No correction or signature changes what she's known to have taken out or handed in.
  claim every method except [set_record] { identical(@records, old @records) }

pub Pack is Json

pub type Refusal = not_needed | has_gaps | reworded | already_signed | wrong_name

pub type Status = not_needed | unfinished | ready | signed | withdrawn

pub fn Pack.new() -> Pack { Pack {} }

pub fn Pack.answer(edit self, fact: Fact, text: Str) {
  claim @answers.typed(fact) == text
  claim every other: Fact {
    other == fact or @answers.typed(other) == (old @answers).typed(other)
  }

  claim every other: Fact {
    @made_up.has(other) == (other != fact and (old @made_up).has(other))
  }

  // A correction leaves alone every document that doesn't use the fact.
  claim every document: Document {
    document.depends_on(fact) or @is_signed(document) == (old self).is_signed(document)
  }

  // Of the signatures that stood, it withdraws just those whose wording it changes.
  claim every document: Document {
    if (old self).is_signed(document) {
      @is_signed(document) == (document.wording(@answers) == document.wording(old @answers))
    }
  }

  @made_up.swap_remove(fact)
  @answers.set(fact, text)
  prove every document: Document {
    document.depends_on(fact) or document.wording(@answers) == document.wording(old @answers)
  } by {
    if not document.depends_on(fact) {
      documents.ignores_other_facts(document, fact, @answers, old @answers)
    }
  }
}

pub fn Pack.make_up(edit self, fact: Fact, text: Str) {
  claim @answers.typed(fact) == text and @answers.agrees_except(old @answers, fact)
  claim every other: Fact {
    @made_up.has(other) == (other == fact or (old @made_up).has(other))
  }

  @made_up.add(fact)
  @answers.set(fact, text)
}

// Takes a made-up answer as her own.
pub fn Pack.keep(edit self, fact: Fact) {
  claim identical(@answers, old @answers)
  claim every other: Fact {
    @made_up.has(other) == (other != fact and (old @made_up).has(other))
  }

  claim every document: Document { @is_signed(document) == (old self).is_signed(document) }

  @made_up.swap_remove(fact)
}

// Returns the made-up answers that the document asks for, in its own order.
pub fn Pack.made_up_in(self, document: Document) -> List<Fact> {
  claim every fact: Fact {
    result.has(fact) == (@made_up.has(fact) and document.uses(fact, @answers))
  }

  document.questions(@answers).filter(fact => @made_up.has(fact))
}

pub fn Pack.has_made_up_in(self, document: Document) -> Bool {
  claim result == any fact: Fact { @made_up.has(fact) and document.uses(fact, @answers) }

  not @made_up_in(document).is_empty()
}

pub fn Pack.record(self, recipient: Recipient) -> Record { @records.get(recipient) else Record {} }

pub fn Pack.set_record(edit self, recipient: Recipient, take record: Record) {
  claim @record(recipient) == record
  claim every other: Recipient {
    other == recipient or @record(other) == (old self).record(other)
  }

  // Handing in changes no answer or signature, and a held copy never makes a signature stand.
  claim identical(self, Pack { ..old self, records: @records })
  claim every document: Document { @is_signed(document) == (old self).is_signed(document) }

  @records[recipient] = record
}

// Whether the document carries a signature that stands.
pub fn Pack.is_signed(self, document: Document) -> Bool {
  claim result == (@signatures.get(document)?.wording == document.wording(@answers))

  signature = @signatures.get(document) else return false
  signature.wording == document.wording(@answers)
}

pub fn Pack.status(self, document: Document) -> Status {
  claim (result == :not_needed) == not document.applies(@answers)
  claim (result == :signed) == (document.applies(@answers) and @is_signed(document))
  claim (result == :withdrawn)
    == (document.applies(@answers) and @signatures.has(document) and not @is_signed(document))

  spec is_waiting = document.applies(@answers) and not @signatures.has(document)
  claim (result == :ready) == (is_waiting and document.is_filled_in(@answers))
  claim (result == :unfinished) == (is_waiting and not document.is_filled_in(@answers))

  // She's never told that a document is unfinished with nothing listed to fill in.
  claim if result == :unfinished { not document.gaps(@answers).is_empty() }

  if not document.applies(@answers) { return :not_needed }
  if @is_signed(document) { return :signed }
  if @signatures.has(document) { return :withdrawn }
  if document.gaps(@answers).is_empty() { :ready } else { :unfinished }
}

// The signature's wording is what the signer had in front of her, which another tab may have
// changed since.
pub fn Pack.sign(edit self, document: Document, take signature: Signature) {
  spec before = old self
  claim succeeds
    == (document.applies(before.answers)
      and document.is_filled_in(before.answers)
      and signature.wording == document.wording(before.answers)
      and not before.is_signed(document)
      and before.is_legal_name(signature.name))
  claim if succeeds {
    @is_signed(document) and @signatures.get(document) == signature
  }

  // She never signs over an empty line.
  claim if succeeds { document.is_filled_in(@answers) }

  // Nor does she sign with no name, or while a clause is left out for want of an answer.
  claim if succeeds { document.is_settled(@answers) }

  // The reason that she's given for a refusal is true.
  claim if fails reason {
    match reason {
      :not_needed => not document.applies(before.answers)
      :has_gaps => not document.is_filled_in(before.answers)
      :reworded => signature.wording != document.wording(before.answers)
      :already_signed => before.is_signed(document)
      :wrong_name => not before.is_legal_name(signature.name)
    }
  }

  claim if fails { identical(self, before) }
  claim identical(@answers, before.answers)
  claim every other: Document {
    other == document or @signatures.get(other) == before.signatures.get(other)
  }

  if not document.applies(@answers) { fail Refusal.not_needed }
  if not document.gaps(@answers).is_empty() { fail Refusal.has_gaps }
  if signature.wording != document.wording(@answers) { fail Refusal.reworded }
  if @is_signed(document) { fail Refusal.already_signed }
  if not @is_legal_name(signature.name) { fail Refusal.wrong_name }
  proof documents.filling_in_settles(document, @answers)
  @signatures[document] = signature
}

pub fn Pack.is_legal_name(self, typed: Str) -> Bool {
  // It has to be the whole name that the documents give, with nothing added.
  claim if @answers.has(:legal_name) {
    result == names.are_alike(formats.tidied(typed), @answers.reading(:legal_name))
  }

  names.comparable(typed) == names.comparable(@answers.typed(:legal_name))
}

// She's never told that a document is ready, and then refused when she signs it with her own name.
// This is only here for its claim, which can't call `sign` by itself.
pub fn can_sign_if_ready(take pack: Pack, document: Document, signed_at: Moment) -> Bool {
  claim result

  if pack.status(document) != :ready { return true }
  (name, wording) = (pack.answers.typed(:legal_name), document.wording(pack.answers))
  pack.sign(document, Signature { name, signed_at, wording }) catch _ { return false }
  pack.status(document) == :signed
}
