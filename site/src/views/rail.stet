// The list of documents that stands beside the open one.
import ../rules/documents { Document }
import ../rules/facts { Fact }
import ../screens
import ../state
import ./status { StatusLabel }

pub view Rail(open: Document, lit: Fact) {
  <nav class="rail" aria-label="Documents">
    for document in Document.all {
      <a
        href={screens.link(:document(document))}
        data-document={document.name}
        aria-current={if document == open { "page" }}
        class.set-aside={not document.applies(state.answers)}
      >
        <strong>{document.title}</strong>
        <StatusLabel document={document}/>
        if document.applies(state.answers) { <Ticks document={document} lit={lit}/> }
      </a>
    }
  </nav>
}

// A tick for each question, so that one answer can be seen to reach several documents.
view Ticks(document: Document, lit: Fact) {
  <span class="ticks" aria-hidden="true">
    for fact in document.questions(state.answers) {
      <i class.answered={state.answers.has(fact)} class.lit={fact == lit}></i>
    }
  </span>
}
