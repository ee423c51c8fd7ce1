// The foot of a document, which has its signature or else says what it's waiting for.
import icons { Icon }
import ../rules/documents { Document }
import ../rules/facts { Fact }
import ../rules/finished
import ../screens
import ../state
import ./blank
import ./changes { Withdrawal }
import ./paper { SignatureLine }
import ./review { Review }

pub view SignatureBlock(document: Document) {
  var is_reviewing = false

  live status = state.current.status(document)
  live gaps = document.gaps(state.answers)

  fn finish_review() {
    @is_reviewing = false
    Window.focus("next")
  }

  if @status == :withdrawn {
    <Withdrawal document={document} wording={document.wording(state.answers)}/>
  }
  <footer class="signature-block">
    if @status == :not_needed {
      <NotNeeded document={document}/>
    } else if @status == :signed {
      if state.current.signatures.get(document) is some(signature) {
        <SignatureLine signature={signature}/>
      }
    } else if @gaps.is_empty() {
      <button class="primary" on.click={@is_reviewing = true}>
        <Icon name={icons.pen_line}/>"Review and sign"
      </button>
    } else {
      <Gaps gaps={@gaps}/>
    }
    <NextLink document={document}/>
  </footer>
  if @is_reviewing {
    <Review document={document} on.cancel={@is_reviewing = false} on.sign={finish_review()}/>
  }
}

view NotNeeded(document: Document) {
  condition = document.only_if else return

  <p class="waiting">
    "Your {condition.fact.label.lower_ascii()} doesn't call for this document, so there's nothing to sign."
  </p>
}

view Gaps(gaps: [Fact]) {
  <p class="waiting gaps">
    "Before you sign, fill in"
    for fact in gaps {
      <button
        class="small"
        aria-label="Fill in {fact.label}"
        on.click={Window.focus(blank.id_of(fact))}
      >
        {fact.label}
      </button>
    }
  </p>
}

view NextLink(document: Document) {
  live is_done = state.current.status(document) is :signed | :not_needed

  if finished.next_after(document, state.current) is some(next) {
    <a
      id="next"
      class="button"
      class.primary={@is_done}
      class.ghost={not @is_done}
      href={screens.link(:document(next))}
    >
      "Next: {next.title}"<Icon name={icons.arrow_right}/>
    </a>
  } else if @is_done {
    <a id="next" class="button primary" href={screens.link(:finished)}>
      "See the finished pack"<Icon name={icons.arrow_right}/>
    </a>
  }
}
