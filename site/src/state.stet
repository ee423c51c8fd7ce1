// The one pack that every view reads. It's saved in the browser, and is the same in every tab.
import storage
import ./rules/facts { Fact }
import ./rules/pack { Pack }

// The area :unsent survives a browser that's killed, so a signature isn't lost with it.
live saved = storage.slot("pack", Pack(), area: :unsent)

pub live current = @saved.value
pub live answers = @saved.value.answers

pub fn answer(fact: Fact, text: Str) { @saved.change(it => it.answer(fact, text)) }
