// Drives the rules and the model with the same steps, and expects them to agree after each one.
import json
import ./documents { Document }
import ./facts { Fact }
import ./finished { finish }
import ./model { Model, Reply, nothing, replies }
import ./pack { Pack, sign_as }
import ./packet
import ./recipients { Recipient }
import ./sample
import ./verdict

// These facts do more than fill their own blanks, so they get steps of their own, and come up
// often.
pub table KeyFact | fact: Fact {
  legal_name      | :legal_name
  role            | :role
  workplace       | :workplace
  start_date      | :start_date
  pay_method      | :pay_method
}

// A number picks one of the fact's replies.
pub type Step =
  | answer(Fact, u8)
  | answer_key_fact(KeyFact, u8)
  | fill_in(Document)
  | make_up_the_rest
  | keep(Fact)
  | keep_all_in(Document)
  | sign(Document)
  | sign_wrong_name(Document)
  | fill_in_and_sign_all
  | take_out(Recipient)
  | hand_in(Recipient)
  | hand_in_all
  | save_and_load

// The real pack and the model, which take each step together.
pub data Both { pack: Pack = Pack(), model: Model = Model {} }

fn Both.answer(edit self, fact: Fact, reply: Reply) {
  @pack.answer(fact, reply.typed)
  @model.given[fact] = reply
}

pub fn Both.apply(edit self, step: Step) {
  match step {
    :answer(fact, pick) => {
      choices = replies(fact) + [nothing()]
      @answer(fact, choices[Int(pick) % choices.size])
    }
    :answer_key_fact(key, pick) => @apply(:answer(key.fact, pick))
    :fill_in(document) => while @model.gaps(document).first() is some(fact) {
      @answer(fact, replies(fact)[0])
    }
    :make_up_the_rest => {
      _ = sample.fill_empty(edit @pack)
      @model.make_up_the_rest()
    }
    :keep(fact) => {
      @pack.keep(fact)
      @model.keep(fact)
    }
    :keep_all_in(document) => for fact in @model.questions(document) { @apply(:keep(fact)) }
    :sign(document) => {
      name = @model.reply(:legal_name).reads
      expect signs(edit @pack, document, name) == @model.sign(document)
    }
    :sign_wrong_name(document) => expect not signs(edit @pack, document, "Ana Lim")
    :fill_in_and_sign_all => {
      for document in Document.all { @apply(:fill_in(document)) }
      for document in Document.all { @apply(:sign(document)) }
    }
    :take_out(recipient) => {
      var record = @pack.record(recipient)
      if packet.make(@pack, recipient) is some(made) { record.take_out(made.bundle.copies) }
      @pack.set_record(recipient, record)
      @model.take_out(recipient)
    }
    :hand_in(recipient) => {
      var record = @pack.record(recipient)
      _ = record.hand_in(Moment.epoch())
      @pack.set_record(recipient, record)
      @model.hand_in(recipient)
    }
    :hand_in_all => for recipient in Recipient.all {
      @apply(:take_out(recipient))
      @apply(:hand_in(recipient))
    }
    :save_and_load => @pack = json.try_decode<Pack>(json.encode(@pack)) else panic("it reads back")
  }
}

fn signs(edit pack: Pack, document: Document, name: Str) -> Bool {
  sign_as(edit pack, document, name) catch _ { return false }
  true
}

fn Both.expect_agreement(self) {
  for document in Document.all {
    expect @pack.status(document) == @model.status(document)
    expect document.gaps(@pack.answers) == @model.gaps(document)
    expect @pack.made_up_in(document) == @model.made_up_in(document)
    text = document.wording(@pack.answers).sections.map(section => section.body).join(" ")
    for reading in @model.mentions(document) { expect text.contains(reading) }
  }

  for recipient in Recipient.all { @expect_agreement_on(recipient) }

  expect finished.outstanding(@pack) == @model.unsigned()
  match finish(@pack) {
    some(done) => {
      expect @model.unsigned().is_empty()
      expect done.bundle.copies.map(signed => signed.document) == @model.needed()
      expect done.bundle.details.map(detail => detail.line()) == @model.details(@model.needed())
      expect done.bundle.is_sample == @model.is_sample()
    }
    none => expect not @model.unsigned().is_empty()
  }
}

fn Both.expect_agreement_on(self, recipient: Recipient) {
  expect verdict.of(@pack, recipient).label == @model.verdict(recipient)
  expect verdict.differences(@pack, recipient)
    == @model.cover(recipient).filter(line => line.1 != "Unchanged").map(line => line.0)
  expect (@pack.record(recipient).taken_out is not none) == @model.taken_out.has(recipient)

  found = packet.make(@pack, recipient)
  expect (found is not none) == @model.has_packet(recipient)
  made = found else return
  expect made.bundle.copies.map(signed => signed.document) == @model.needed_by(recipient)
  expect made.bundle.details.map(detail => detail.line())
    == @model.details(@model.needed_by(recipient))
  expect made.bundle.is_sample == @model.is_sample_for(recipient)
  expect made.lines.map(line => (line.document, line.mark.describe(_ => "")))
    == @model.cover(recipient)
}

fn expect_agreement_after_each(steps: [Step]) {
  var both = Both {}
  both.expect_agreement()
  for step in steps {
    both.apply(step)
    both.expect_agreement()
  }
}

test "the pack agrees with a model that only tracks answers" (steps: List<Step>) {
  expect_agreement_after_each(steps)
}

test "it also agrees when it starts from a signed pack" (steps: List<Step>) {
  expect_agreement_after_each([Step.fill_in_and_sign_all] + steps)
}

test "or from the signed sample" (steps: List<Step>) {
  expect_agreement_after_each([Step.make_up_the_rest, :fill_in_and_sign_all] + steps)
}

test "or with everything handed in" (steps: List<Step>) {
  expect_agreement_after_each([Step.make_up_the_rest, :fill_in_and_sign_all, :hand_in_all] + steps)
}

test "and for every correction of every fact, and typing it back" {
  fact = each(Fact.all)
  last = u8(replies(fact).size)
  for pay_method in u8(0)..2 {
    for signed in 0..=last {
      var steps: List<Step> = [
        :answer(:pay_method, pay_method),
        :answer(fact, signed),
        :fill_in_and_sign_all,
        :hand_in_all,
      ]
      for corrected in 0..=last { steps += [:answer(fact, corrected), :answer(fact, signed)] }

      expect_agreement_after_each(steps)
    }
  }
}
