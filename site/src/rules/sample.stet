// A made-up employee, for trying the page without typing anything real.
import ./answers { Answers }
import ./documents { Document }
import ./facts { Fact }
import ./pack { Pack, Signature }

pub table answer(fact: Fact) -> Str {
  :legal_name           => "Maya Okafor"
  :role                 => "account_manager"
  :workplace            => "hybrid"
  :start_date           => "January 11, 2027"
  :manager              => "Tomas Lindqvist"
  :address              => "418 Alder Street, Portland, OR 97214"
  :phone                => "(503) 555-0142"
  :email                => "maya@example.com"
  :birth_date           => "March 14, 1996"
  :tax_number           => "000-12-3456"
  :filing_status        => "single"
  :dependents           => "0"
  :extra_withholding    => "$25.00"
  :pay_method           => "deposit"
  :bank                 => "Cascade Credit Union"
  :account_type         => "checking"
  :routing_number       => "123456780"
  :account_number       => "00482913"
  :contact_name         => "Ada Okafor"
  :contact_relationship => "sister"
  :contact_phone        => "(971) 555-0177"
  :prior_work           => "none"
  :shoe_size            => "8.5"
  :license_number       => "A123456"
  :license_state        => "Oregon"
  :license_expiry       => "March 14, 2032"
  :workspace            => "spare room"
}

pub fn all_answers() -> Answers {
  var answers = Answers()
  for fact in Fact.all { answers.set(fact, answer(fact)) }

  answers
}

// Returns the facts that it filled, which are those whose blanks were empty.
pub fn fill_empty(edit pack: Pack) -> List<Fact> {
  // It never writes over something that she typed.
  claim every fact: Fact {
    (old pack).answers.is_empty(fact) or pack.answers.typed(fact) == (old pack).answers.typed(fact)
  }

  // Nothing is made up out of her sight: a document that applies asks for each new answer.
  claim every fact: Fact {
    pack.answers.typed(fact) == (old pack).answers.typed(fact) or any document: Document {
      document.applies(pack.answers) and document.questions(pack.answers).has(fact)
    }
  }

  empty = Fact.all.filter(fact => pack.answers.is_empty(fact))
  for fact in empty { pack.answer(fact, answer(fact)) }

  empty
}

// Undoes `fill_empty`, but keeps any answer that she has changed since.
pub fn take_back(edit pack: Pack, filled: [Fact]) {
  claim every fact: Fact {
    (filled.has(fact) and (old pack).answers.typed(fact) == answer(fact))
      or pack.answers.typed(fact) == (old pack).answers.typed(fact)
  }

  for fact in filled {
    if pack.answers.typed(fact) == answer(fact) { pack.answer(fact, "") }
  }
}

pub fn signed(signed_at: Moment) -> Pack {
  var pack = Pack()
  _ = fill_empty(edit pack)
  for document in Document.all {
    signature = Signature {
      name: answer(:legal_name),
      signed_at,
      wording: document.wording(pack.answers),
    }

    pack.sign(document, signature) catch _ { panic("the sample answers every question") }
  }

  pack
}
