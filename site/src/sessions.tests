// The brief's three rules, checked on the screen after each step of a generated session.
import random
import test_tabs { BrowserTab, css, open_tab }
import ./rules/documents { Document }
import ./rules/finished { Both, Step }
import ./rules/model { Model, replies }
import ./steps { open_with, shown_in_blank, statuses, turn_to }

with test_tabs

// The numbers pick one of a document's questions, and one of that fact's replies.
data Correction { question: Int, reply: Int }

type Move = correct(Document, Correction) | sign(pick: Int, meanwhile: Correction?) | reload

fn correct(tab: BrowserTab, edit expected: Model, document: Document, correction: Correction) {
  questions = expected.questions(document)
  fact = questions[correction.question % questions.size]
  reply = replies(fact)[correction.reply % replies(fact).size]
  turn_to(tab, document)
  tab.type(css("#blank-{fact.name}"), if fact.kind == :choice { reply.reads } else { reply.typed })
  expected.given[fact] = reply
}

fn label_for(expected: Model, document: Document) -> Text {
  match expected.status(document) {
    :not_needed => "Not needed"
    :unfinished => "{expected.gaps(document).size} to fill in"
    :ready => "Ready to sign"
    :signed => "Signed"
    :withdrawn => "Sign again"
  }
}

// One tab signs, another corrects, even in the middle of a review, and a third waits for the pack.
fn play(earlier: [Step], moves: [Move]) {
  var both = Both {}
  for step in earlier { both.apply(step) }

  var expected = copy both.model, open = Document.offer
  signer = open_with(both.pack, "offer")
  (corrector, watcher) = (open_tab("/?open=offer"), open_tab("/?open=finished"))
  for move in moves {
    match move {
      :correct(document, correction) => correct(corrector, edit expected, document, correction)
      :sign(pick, meanwhile) => {
        waiting = expected.unsigned()
        if waiting.is_empty() { continue }
        open = waiting[pick % waiting.size]
        turn_to(signer, open)
        if expected.gaps(open).is_empty() {
          signer.click("Review and sign")
          reviewed = expected.mentions(open)
          if meanwhile is some(correction) { correct(corrector, edit expected, open, correction) }
          signer.type("Type your name to sign", expected.reply(:legal_name).reads)
          signer.press("enter")
          if expected.mentions(open) != reviewed or not expected.sign(open) {
            signer.click("Cancel")
          }
        }
      }
      :reload => signer.reload()
    }

    for fact in expected.questions(open) {
      expect shown_in_blank(signer, fact) == expected.reply(fact).reads
    }

    expect statuses(signer) == Document.all.map(document => label_for(expected, document))
    expect signer.is_visible(css(".signature")) == (expected.status(open) == :signed)
    expect signer.is_visible("Review and sign")
      == (expected.unsigned().has(open) and expected.gaps(open).is_empty())

    is_complete = expected.unsigned().is_empty()
    listed = if is_complete { expected.needed() } else { expected.unsigned() }
    expect watcher.is_visible("Download") == is_complete
    expect watcher.texts(css(".signed-copy h2, .outstanding h2"))
      == listed.map(document => "{document.title}")
  }
}

fn draw_move(edit rng: random.Rng) -> Move {
  correction = Correction { question: rng.below(1000), reply: rng.below(1000) }
  match rng.below(10) {
    0..=3 => :correct(Document.all[rng.below(8)], correction)
    4..=6 => :sign(rng.below(1000), none)
    7..=8 => :sign(rng.below(1000), correction)
    else => :reload
  }
}

// A session takes seconds, so this plays a few long ones where a parameter would give 200.
test "three tabs agree with the model" {
  set_time_limit(120s)
  starts: List<List<Step>> = [
    [],
    Document.all.map(document => Step.fill_in(document)),
    [:fill_in_and_sign_all],
    [:answer(:pay_method, 1), :answer(:role, 3), :fill_in_and_sign_all],
  ]

  seed = each(0..8)
  var rng = random.new(u64(seed)), moves = List<Move>()
  for _ in 0..20 { moves.push(draw_move(edit rng)) }

  play(starts[seed % starts.size], moves)
}

test "they agree as a finished pack is corrected, corrected during a review, and signed again" {
  set_time_limit(120s)
  (to_driver, to_packer) =
    (Correction { question: 2, reply: 1 }, Correction { question: 2, reply: 3 })
  play(
    [:fill_in_and_sign_all],
    [:correct(:offer, to_driver), :sign(0, to_packer), :reload, :sign(0, none)],
  )
}
