// A made-up employee, for trying the page without typing anything real.
import ./answers { Answers }
import ./documents { Document }
import ./facts { Fact }
import ./pack { Pack }
import ./signatures { Signature }

pub table answer(fact: Fact) -> Str {
  :legal_name           => "Maya Okafor"
  :role                 => "account_manager"
  :workplace            => "hybrid"
  :start_date           => "January 11, 2027"
  :manager              => "Tomas Lindqvist"
  :address              => "418 Alder Street, Portland, OR 97214"
  :phone                => "(503) 555-0142"
  :email                => "maya@example.com"
  :birth_date           => "March 14, 1996"
  :tax_number           => "000-12-3456"
  :filing_status        => "single"
  :dependents           => "0"
  :extra_withholding    => "$25.00"
  :pay_method           => "deposit"
  :bank                 => "Cascade Credit Union"
  :account_type         => "checking"
  :routing_number       => "123456780"
  :account_number       => "00482913"
  :contact_name         => "Ada Okafor"
  :contact_relationship => "sister"
  :contact_phone        => "(971) 555-0177"
  :prior_work           => "none"
  :shoe_size            => "8.5"
  :license_number       => "A123456"
  :license_state        => "Oregon"
  :license_expiry       => "March 14, 2032"
  :workspace            => "spare room"
}

pub fn all_answers() -> Answers {
  var answers = Answers()
  for fact in Fact.all { answers.set(fact, answer(fact)) }

  answers
}

// Returns the facts that it filled, which are those whose blanks in her pack were empty.
pub fn fill_empty(edit pack: Pack) -> List<Fact> {
  // It never writes over something that she typed.
  claim every fact: Fact {
    (old pack).answers.is_empty(fact) or pack.answers.typed(fact) == (old pack).answers.typed(fact)
  }

  // Nothing is made up out of her sight: a document that applies uses each new answer.
  claim every fact: Fact {
    pack.answers.typed(fact) == (old pack).answers.typed(fact)
      or documents.is_used(fact, pack.answers)
  }

  // It leaves none of her pack's blanks empty.
  claim every fact: Fact {
    if documents.is_used(fact, pack.answers) and (old pack).answers.is_empty(fact) {
      pack.answers.typed(fact) == answer(fact)
    }
  }

  // None of its answers passes for hers, and none of hers is flagged.
  claim every fact: Fact {
    pack.made_up.has(fact)
      == ((old pack).made_up.has(fact)
        or (documents.is_used(fact, pack.answers) and (old pack).answers.is_empty(fact)))
  }

  // These come first, since they decide what else is asked.
  choices = fill_among(edit pack, [:role, :workplace, :pay_method])
  spec chosen = pack.answers
  asked = Fact.all.filter(fact => documents.is_asked(fact, pack.answers))
  others = fill_among(edit pack, asked)
  proof documents.choices_decide_questions(chosen, pack.answers)
  proof documents.choices_are_asked(pack.answers)
  choices + others
}

spec fn is_untouched(fact: Fact, before: Pack, after: Pack) -> Bool {
  after.answers.typed(fact) == before.answers.typed(fact)
    and after.made_up.has(fact) == before.made_up.has(fact)
}

fn fill_among(edit pack: Pack, asked: [Fact]) -> List<Fact> {
  claim every fact: Fact {
    if asked.has(fact) and (old pack).answers.is_empty(fact) {
      pack.answers.typed(fact) == answer(fact) and pack.made_up.has(fact)
    } else {
      is_untouched(fact, old pack, pack)
    }
  }

  empty = asked.filter(fact => pack.answers.is_empty(fact))
  for at, next in empty {
    invariant every fact: Fact {
      if empty[..at].has(fact) {
        pack.answers.typed(fact) == answer(fact) and pack.made_up.has(fact)
      } else {
        is_untouched(fact, old pack, pack)
      }
    }

    pack.make_up(next, answer(next))
  }

  empty
}

// Undoes `fill_empty`, but leaves any answer that she has edited or kept since.
pub fn take_back(edit pack: Pack, filled: [Fact]) {
  claim every fact: Fact {
    if filled.has(fact) and (old pack).made_up.has(fact) {
      pack.answers.typed(fact) == "" and not pack.made_up.has(fact)
    } else {
      is_untouched(fact, old pack, pack)
    }
  }

  for at, next in filled {
    invariant every fact: Fact {
      if filled[..at].has(fact) and (old pack).made_up.has(fact) {
        pack.answers.typed(fact) == "" and not pack.made_up.has(fact)
      } else {
        is_untouched(fact, old pack, pack)
      }
    }

    if pack.made_up.has(next) { pack.answer(next, "") }
  }
}

pub fn signed(signed_at: Moment) -> Pack {
  var pack = Pack()
  _ = fill_empty(edit pack)
  for document in Document.all {
    signature = Signature {
      name: answer(:legal_name),
      signed_at,
      wording: document.wording(pack.answers),
    }

    pack.sign(document, signature) catch _ { panic("the sample answers every question") }
  }

  pack
}
