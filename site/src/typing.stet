// What a typed blank shows, and which of her edits it saves.
import ./rules/facts { Fact }
import ./state

// A blank shows just what's typed until she leaves it, and then the reading that every document
// has. `id` is its field's.
pub helper typed_answer(fact: Fact, id: HtmlName) {
  pub var is_typing = false

  live undo = undo_guard()

  pub live is_empty = state.answers.is_empty(fact)
  live reading = if @is_empty { "" } else { state.answers.reading(fact) }
  pub live shown = if @is_typing { state.answers.typed(fact) } else { @reading }

  // An edit that isn't saved is drawn over.
  pub fn take_edit(text: Str, is_undo_or_redo: Bool) {
    @undo.remember(@shown)
    if is_undo_or_redo and not @undo.allows(@shown, text) { return }
    leave.stop()
    @is_typing = true
    state.answer(fact, on_one_line(text))
  }

  // Respelling and advice move what follows. If she left by pressing something, they wait for that
  // press to end, or the thing would slide out from under her pointer.
  pub action leave() {
    restart if running

    if not Window.find(":active", "id").is_empty() {
      await Window.wait_for(["mouseup", "dragend", "change", "keydown"])
    }

    // A field also hears a blur when she looks at another tab or window, but keeps the page's
    // focus. She may come back to some other control, and then it hears no second one.
    while Window.find("#{id}", "id").any(((_, has_focus)) => has_focus) {
      await Window.wait_for(["focusin"])
    }

    @is_typing = false
  }
}

// Once the page has written in a field, the browser's undo steps no longer fit its text, and can
// splice an old answer into a new one. So a step may only bring back a text that the field has had.
helper undo_guard() {
  var earlier_texts = Set<Text>()

  pub fn remember(text: Str) { @earlier_texts.add(text) }

  pub fn allows(before: Str, after: Str) -> Bool { after != before and @earlier_texts.has(after) }
}

pub fn on_one_line(text: Str) -> Text { text.replace("\r\n", " ").replace("\n", " ") }
