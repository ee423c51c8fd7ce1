// The one pack that every view reads. It's saved in the browser, and is the same in every tab.
import json
import storage
import ./rules/documents { Document, Wording }
import ./rules/facts { Fact }
import ./rules/formats
import ./rules/pack { Pack, Signature }
import ./rules/sample

// A slot holds on to text that it couldn't fully read, under the last two, and that's hers as well.
const keys: List<Text> = ["pack", "pack.unread", "pack.replaced"]

// The answers that Undo may empty. Once another tab has changed the pack, any of them may be hers.
pub var made_up: List<Fact> = []

// The area :unsent survives a browser that's killed, so a signature isn't lost with it.
live saved = storage.slot("pack", Pack(), area: :unsent, on.outside_change: @made_up.clear())

pub live current = @saved.value
pub live answers = @saved.value.answers
pub live is_unreadable = @saved.is_unreadable
pub live is_unsaved = @saved.has_failed

pub fn answer(fact: Fact, text: Str) {
  @made_up.retain(other => other != fact)
  @saved.change(it => it.answer(fact, text))
}

// `wording` is what she was shown. It's checked against the newest saved answers, from any tab.
pub fn sign(document: Document, wording: Wording, name: Str) {
  signature = Signature { name: formats.tidied(name), signed_at: Clock.now(), wording }
  @saved.change(it => it.sign(document, signature))
}

pub fn fill_with_sample() { @made_up = @saved.change(it => sample.fill_empty(edit it)) }

pub fn take_back_sample() {
  filled = replace(edit @made_up, [])
  @saved.change(it => sample.take_back(edit it, filled))
}

// Whether `replace_with` would lose nothing. Storage may have more than this tab could read.
pub fn is_empty() -> Bool {
  @current == Pack()
    and keys.all(key => Storage.get(:unsent, key) is not some(text) or text == json.encode(Pack()))
}

pub fn replace_with(pack: Pack) {
  for key in keys { _ = Storage.set(:unsent, key, none) }

  @saved.read_again()
  @saved.set(pack)
  @made_up.clear()
}
