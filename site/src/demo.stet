// Ways to try the page with a made-up employee, and to start over.
import widgets/dialog
import widgets/toasts
import ./rules/pack { Pack }
import ./rules/sample
import ./state

pub action fill_with_sample() {
  restart if running

  state.fill_with_sample()
  if await toasts.show_with_button(
    "Made up {state.undoable_answers.size.with_noun("answer", "answers")}.",
    "Undo",
  ) {
    state.take_back_sample()
  }
}

task withdraw_undo {
  run while state.undoable_answers.is_empty()

  fill_with_sample.stop()
}

pub action open_signed_sample() {
  skip if running

  if await may_erase("Replace your pack with the sample?", "Replace") {
    state.replace_with(sample.signed(Clock.now()))
    toasts.show(
      "Maya has signed all eight. Now change an answer, such as her workplace.",
      duration: 8s,
    )
  }
}

pub action erase() {
  skip if running

  if await may_erase("Erase your pack?", "Erase") {
    state.replace_with(Pack())
    toasts.show("Your answers and signatures are erased.")
  }
}

pub fn may_erase(question: Str, accept: Str) -> Bool {
  claim if result { state.is_empty returned true or dialog.confirm returned true }

  if state.is_empty() { return true }
  detail = "Every answer and signature in this browser will be lost."
  await dialog.confirm(question, detail: detail, accept: accept, is_destructive: true)
}
