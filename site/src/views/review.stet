// The dialog in which she reads a document's exact wording, and signs it.
import widgets/dialog
import ../rules/clauses { full_stop_after }
import ../rules/documents { Document, Wording }
import ../rules/pack { Refusal }
import ../state
import ./changes { Withdrawal }
import ./doubt_notes { DocumentDoubts }
import ./paper { CleanCopy, Paper }

// Where style.css stops pinning the form in view. That has this height too.
const short_page = "(height <= 26rem)"

// The wording is held still while she reads, even if another tab changes an answer.
pub view Review(document: Document, on.cancel, on.sign) {
  var wording = document.wording(state.answers)
  var name = ""
  var refusal: Refusal? = none

  // Focusing the field would raise a touch screen's keyboard over the words that she has to read.
  // On a short page, where the field is at their end, it would scroll past them.
  var starts_at_wording = Window.matches_media("(pointer: coarse), {short_page}")

  fn sign() {
    state.sign(document, @wording, @name) catch reason {
      show_refusal(reason)
      return
    }

    on.sign()
  }

  fn show_refusal(reason: Refusal) {
    @refusal = reason
    Window.scroll_into_view("signing-note")
    if reason == :reworded {
      @wording = document.wording(state.answers)
      @name = ""
    }
  }

  <dialog.AlertDialog class="review" aria-label="Review {document.title}" on.close={on.cancel()}>
    <Paper tabindex="-1" autofocus={@starts_at_wording}>
      <DocumentDoubts document={document}/>
      <MadeUpAnswers document={document}/>
      <Withdrawal document={document} wording={@wording}/>
      <CleanCopy wording={@wording}/>
    </Paper>
    <form on.submit={sign()}>
      <label for="signed-name">"Type your name to sign"</label>
      <input
        id="signed-name"
        class="handwriting"
        autofocus={not @starts_at_wording}
        autocomplete="off"
        spellcheck="false"
        aria-describedby="signing-note"
        value={edit @name}
        on.input={@refusal = none}
      />
      <button type="button" on.click={on.cancel()}>"Cancel"</button>
      <button class="primary" disabled={@name.is_blank()}>"Sign"</button>
      if @refusal is some(reason) {
        <small id="signing-note" class="refusal" role="alert">
          {explain(reason, state.answers.reading(:legal_name))}
        </small>
      } else {
        <small id="signing-note">
          "You're signing as {state.answers.reading(:legal_name)}, for exactly the words above."
        </small>
      }
    </form>
  </dialog.AlertDialog>
}

view MadeUpAnswers(document: Document) {
  live labels = state.current.made_up_in(document).map(fact => "{fact.label}")

  if not @labels.is_empty() {
    <p class="made-up screen-only">
      <strong>"{@labels.size.with_noun("made-up answer", "made-up answers")}: "</strong>
      "{@labels.join(", ")}."
    </p>
  }
}

fn explain(reason: Refusal, legal_name: Str) -> Text {
  match reason {
    :wrong_name => "Type your whole legal name, {legal_name}{full_stop_after(legal_name)}"
    :reworded => "Another tab changed this wording. Please read it again before you sign."
    :already_signed => "You've already signed this in another tab."
    :has_gaps => "Another tab left a blank in this document. Cancel, and fill it in first."
    :not_needed => "After a change in another tab, you don't need to sign this."
  }
}
