// The one pack that every view reads. It's saved in the browser, and is the same in every tab.
import storage
import ./rules/documents { Document, Wording }
import ./rules/facts { Fact }
import ./rules/formats
import ./rules/pack { Pack, Signature }

// The area :unsent survives a browser that's killed, so a signature isn't lost with it.
live saved = storage.slot("pack", Pack(), area: :unsent)

pub live current = @saved.value
pub live answers = @saved.value.answers

pub fn answer(fact: Fact, text: Str) { @saved.change(it => it.answer(fact, text)) }

// `wording` is what she was shown. It's checked against the newest saved answers, from any tab.
pub fn sign(document: Document, wording: Wording, name: Str) {
  signature = Signature { name: formats.single_spaced(name), signed_at: Clock.now(), wording }
  @saved.change(it => it.sign(document, signature))
}
