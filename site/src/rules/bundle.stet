// What the finished pack and a packet have in common: signed copies, and what their cover says of
// her. A bundle alone can't be downloaded, since it doesn't say that its copies are the right ones.
import ./details { Detail }
import ./documents { Document }
import ./pack { Pack }
import ./signatures { SignedCopy }

pub const sample_line = "Sample: contains made-up answers"

pub type Bundle {
  pub readonly employee: Text,
  pub readonly details: List<Detail>,
  pub readonly copies: List<SignedCopy>,
  pub readonly is_sample: Bool,
}

// The caller chooses the documents, and has its own rule for what makes a sample.
internal fn gather(pack: Pack, chosen: [Document], is_sample: Bool) -> Bundle {
  // `returns _` lets the proof use what `is_signed` found out about each wording.
  proved require every document in chosen {
    pack.is_signed(document) returns _ and pack.is_signed(document)
  }

  claim every document: Document {
    chosen.has(document) == result.copies.any(signed => signed.document == document)
  }

  claim every signed in result.copies {
    pack.signatures.get(signed.document) == signed.signature
      and signed.signature.wording == signed.document.wording(pack.answers)
  }

  claim every signed in result.copies {
    signed.signature.wording.has_each_answer(signed.document, pack.answers)
  }

  claim details.are_due(result.details, result.copies, pack.answers)
  claim every detail in result.details { details.are_signed(detail.reading, result.copies) }
  claim every detail in result.details {
    any document in chosen { document.uses(detail.fact, pack.answers) }
  }

  claim result.employee == pack.answers.reading(:legal_name) and result.is_sample == is_sample
  claim never panics

  copies = chosen.map(document => {
    signature = pack.signatures.get(document) else panic("each of them is signed")
    SignedCopy { document, signature }
  })

  Bundle {
    employee: pack.answers.reading(:legal_name),
    details: details.on_cover_of(copies, pack.answers),
    copies,
    is_sample,
  }
}
