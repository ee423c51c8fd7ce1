// The answers that a cover repeats, for whoever files it. They're never signed or saved.
import ./answers { Answers }
import ./facts { Fact }
import ./pack { SignedCopy }

pub data Detail { key fact: Fact, reading: Text }

pub fn Detail.line(self) -> Text { "{@fact.label}: {@reading}" }

const in_order: List<Fact> = [:start_date, :workplace, :manager, :address]

// A cover only repeats what the copies behind it say, so it tells its reader nothing new.
pub fn on_cover_of(copies: [SignedCopy], answers: Answers) -> List<Detail> {
  in_order
    .filter(fact => copies.any(signed => signed.document.blanks(answers).has(fact)))
    .filter_map(fact => fact.spell(answers.typed(fact)).map(reading => Detail { fact, reading }))
}
