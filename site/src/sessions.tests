// The brief's three rules, checked on the screen after each step of a generated session.
import random
import test_tabs { BrowserTab, css, open_tab }
import ./rules/agreement { Both, Step }
import ./rules/documents { Document }
import ./rules/model { Model, replies }
import ./rules/recipients { Recipient }
import ./steps {
  download_packet, has_packet, offers_hand_in, open_with, out_of_date, press_handed_in,
  shown_in_blank, sign_open_document, sign_open_review, statuses, turn_to, verdicts,
}

with test_tabs

// The numbers pick one of a document's questions, and one of that fact's replies.
data Correction { question: Int, reply: Int }

type Move = correct(Document, Correction) | sign(pick: Int, meanwhile: Correction?) | reload

fn correct(tab: BrowserTab, edit expected: Model, document: Document, correction: Correction) {
  questions = expected.questions(document)
  fact = questions[correction.question % questions.size]
  reply = replies(fact)[correction.reply % replies(fact).size]
  turn_to(tab, document)
  tab.type(css("#blank-{fact.name}"), if fact.kind == :choice { reply.reads } else { reply.typed })
  expected.given[fact] = reply
}

fn label_for(expected: Model, document: Document) -> Text {
  match expected.status(document) {
    :not_needed => "Not needed"
    :unfinished => "{expected.gaps(document).size} to fill in"
    :ready => "Ready to sign"
    :signed => "Signed"
    :withdrawn => "Sign again"
  }
}

// One tab signs, another corrects, even in the middle of a review, and a third waits for the pack.
fn play(earlier: [Step], moves: [Move]) {
  var both = Both {}
  for step in earlier { both.apply(step) }

  var expected = copy both.model, open = Document.offer
  signer = open_with(both.pack, "offer")
  (corrector, watcher) = (open_tab("/?open=offer"), open_tab("/?open=finished"))
  for move in moves {
    match move {
      :correct(document, correction) => correct(corrector, edit expected, document, correction)
      :sign(pick, meanwhile) => {
        waiting = expected.unsigned()
        if waiting.is_empty() { continue }
        open = waiting[pick % waiting.size]
        turn_to(signer, open)
        if expected.gaps(open).is_empty() {
          signer.click("Review and sign")
          reviewed = expected.mentions(open)
          if meanwhile is some(correction) { correct(corrector, edit expected, open, correction) }
          sign_open_review(signer, name: expected.reply(:legal_name).reads)
          if expected.mentions(open) != reviewed or not expected.sign(open) {
            signer.click("Cancel")
          }
        }
      }
      :reload => signer.reload()
    }

    for fact in expected.questions(open) {
      expect shown_in_blank(signer, fact) == expected.reply(fact).reads
    }

    expect statuses(signer) == Document.all.map(document => label_for(expected, document))
    expect signer.is_visible(css(".signature")) == (expected.status(open) == :signed)
    expect signer.is_visible("Review and sign")
      == (expected.unsigned().has(open) and expected.gaps(open).is_empty())

    is_complete = expected.unsigned().is_empty()
    listed = if is_complete { expected.needed() } else { expected.unsigned() }
    expect watcher.is_visible("Download") == is_complete
    expect watcher.texts(css(".signed-copy h2, .outstanding h2"))
      == listed.map(document => "{document.title}")
  }
}

fn draw_move(edit rng: random.Rng) -> Move {
  correction = Correction { question: rng.below(1000), reply: rng.below(1000) }
  match rng.below(10) {
    0..=3 => :correct(Document.all[rng.below(8)], correction)
    4..=6 => :sign(rng.below(1000), none)
    7..=8 => :sign(rng.below(1000), correction)
    else => :reload
  }
}

// A session takes seconds, so this plays a few long ones where a parameter would give 200.
test "three tabs agree with the model" {
  set_time_limit(120s)
  starts: List<List<Step>> = [
    [],
    Document.all.map(document => Step.fill_in(document)),
    [:fill_in_and_sign_all],
    [:answer(:pay_method, 1), :answer(:role, 3), :fill_in_and_sign_all],
  ]

  seed = each(0..8)
  var rng = random.new(u64(seed)), moves = List<Move>()
  for _ in 0..20 { moves.push(draw_move(edit rng)) }

  play(starts[seed % starts.size], moves)
}

test "they agree as a finished pack is corrected, corrected during a review, and signed again" {
  set_time_limit(120s)
  (to_driver, to_packer) =
    (Correction { question: 2, reply: 1 }, Correction { question: 2, reply: 3 })
  play(
    [:fill_in_and_sign_all],
    [:correct(:offer, to_driver), :sign(0, to_packer), :reload, :sign(0, none)],
  )
}

fn expect_hand_in_screen(tab: BrowserTab, expected: Model) {
  labels = Recipient.all.map(recipient => expected.verdict(recipient))
  expect verdicts(tab) == labels
  expect (out_of_date(tab).first_bytes(1).to_int() else 0)
    == labels.count(label => label == "Out of date")
  for recipient in Recipient.all {
    expect has_packet(tab, recipient) == expected.has_packet(recipient)
    expect offers_hand_in(tab, recipient) == expected.taken_out.has(recipient)
  }
}

fn sign_what_is_ready(tab: BrowserTab, edit expected: Model) {
  for document in expected.unsigned() {
    if not expected.sign(document) { continue }
    turn_to(tab, document)
    sign_open_document(tab, name: expected.reply(:legal_name).reads)
  }
}

test "two tabs that hand in agree with the model, while a third corrects and signs" {
  set_time_limit(120s)
  var both = Both {}, rng = random.new(u64(each(0..6)))
  both.apply(:fill_in_and_sign_all)
  var expected = copy both.model
  corrector = open_with(both.pack, "offer")
  couriers = [open_tab("/?open=hand_in"), open_tab("/?open=hand_in")]
  for _ in 0..30 {
    (courier, recipient) = (couriers[rng.below(2)], Recipient.all[rng.below(3)])
    match rng.below(8) {
      0 => {
        // The first three replies are all good ones.
        correction = Correction { question: rng.below(1000), reply: rng.below(3) }
        correct(corrector, edit expected, Document.all[rng.below(8)], correction)
      }
      1 => sign_what_is_ready(corrector, edit expected)
      2 => courier.reload()
      else => if expected.taken_out.has(recipient) and rng.below(4) > 0 {
        press_handed_in(courier, recipient)
        if rng.below(4) == 0 { courier.click("Undo") } else { expected.hand_in(recipient) }
      } else if expected.has_packet(recipient) {
        expect download_packet(courier, recipient) != ""
        expected.take_out(recipient)
      }
    }

    for tab in couriers { expect_hand_in_screen(tab, expected) }
  }
}
