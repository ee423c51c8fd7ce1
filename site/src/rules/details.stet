// The answers that a cover repeats, for whoever files it. They're never signed or saved.
import ./answers { Answers }
import ./documents
import ./facts { Fact }
import ./signatures { SignedCopy }

pub data Detail { key fact: Fact, reading: Text }

pub fn Detail.line(self) -> Text { "{@fact.label}: {@reading}" }

const in_order: List<Fact> = [:start_date, :workplace, :manager, :address]

// Whether these are just those of the four that she has answered and that a copy has a blank for,
// each with her latest answer in its usual spelling.
pub spec fn are_due(shown: [Detail], copies: [SignedCopy], answers: Answers) -> Bool {
  opaque
  (every detail in shown {
    detail.fact.spell(answers.typed(detail.fact)) == detail.reading
  })
    and every fact: Fact {
      shown.any(detail => detail.fact == fact)
        == ((fact is :start_date | :workplace | :manager | :address)
          and answers.has(fact)
          and any signed in copies { signed.document.has_blank_for(fact, answers) })
    }
}

// Whether she signed these very words, somewhere in these copies.
pub spec fn are_signed(words: Str, copies: [SignedCopy]) -> Bool {
  opaque
  any signed in copies {
    any section in signed.signature.wording.sections { section.body.contains(words) }
  }
}

spec fn have_each_answer(copies: [SignedCopy], answers: Answers) -> Bool {
  every signed in copies {
    signed.signature.wording.has_each_answer(signed.document, answers)
  }
}

// A cover only repeats what the copies behind it say, so it tells its reader nothing new.
pub fn on_cover_of(copies: [SignedCopy], answers: Answers) -> List<Detail> {
  claim are_due(result, copies, answers)
  claim if have_each_answer(copies, answers) {
    every detail in result { are_signed(detail.reading, copies) }
  }

  claim every detail in result {
    any signed in copies { signed.document.uses(detail.fact, answers) }
  }

  in_order.filter_map(fact => detail_of(fact, copies, answers))
}

fn detail_of(fact: Fact, copies: [SignedCopy], answers: Answers) -> Detail? {
  claim (result is not none)
    == (answers.has(fact) and any signed in copies { signed.document.has_blank_for(fact, answers) })
  claim if result is some(detail) {
    detail.fact == fact and fact.spell(answers.typed(fact)) == detail.reading
  }

  claim if result is some(detail) and have_each_answer(copies, answers) {
    are_signed(detail.reading, copies)
  }

  claim if result is not none {
    any signed in copies { signed.document.uses(fact, answers) }
  }

  source = try copies.first_where(signed => signed.document.blanks(answers).has(fact))
  if not answers.has(fact) { return none }
  reading = answers.reading(fact)

  // The copy that has a blank for it has these words in that blank.
  proof documents.says_each_blank(source.signature.wording, source.document, fact, answers)
  Detail { fact, reading }
}
