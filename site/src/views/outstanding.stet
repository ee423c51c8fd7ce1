// What stands between her and the finished pack.
import icons { Icon }
import ../rules/documents { Document }
import ../rules/finished
import ../screens
import ../state
import ./changes { Changes }
import ./doubt_notes { PackDoubts }
import ./review { Review }
import ./status { StatusLabel }

pub view Outstanding() {
  var reviewing: Document? = none

  live waiting = finished.outstanding(state.current)

  fn finish_review() {
    @reviewing = none
    Window.focus_match(".outstanding > ul :is(button, a)", 0)
  }

  <main class="column outstanding">
    <hgroup>
      <h1 tabindex="-1" autofocus>"{@waiting.size.with_noun("signature", "signatures")} to go"</h1>
      <p>
        "Your own copy appears here once every document is signed just as it now reads. "
        "For packets that are ready sooner, "
        <a href={screens.link(:hand_in)}>"go to Hand in"</a> "."
      </p>
    </hgroup>
    <PackDoubts/>
    <ul>
      for document in @waiting {
        <Waiting document={document} on.review={@reviewing = document}/>
      }
    </ul>
    if @reviewing is some(document) {
      <Review document={document} on.cancel={@reviewing = none} on.sign={finish_review()}/>
    }
  </main>
}

view Waiting(document: Document, on.review) {
  <li>
    <header>
      <div><h2>{document.title}</h2><StatusLabel document={document}/></div>
      <SignOrFillIn document={document} on.review={on.review()}/>
    </header>
    if state.current.signatures.get(document) is some(signature) {
      <Changes signed={signature.wording} current={document.wording(state.answers)}/>
    }
  </li>
}

pub view SignOrFillIn(document: Document, on.review) {
  if document.gaps(state.answers).is_empty() {
    <button class="primary" aria-label="Review and sign {document.title}" on.click={on.review()}>
      <Icon name={icons.pen_line}/>"Review and sign"
    </button>
  } else {
    <a
      class="button"
      aria-label="Fill in {document.title}"
      href={screens.link(:document(document))}
    >
      "Fill in"
    </a>
  }
}
