// A note beside the document, which explains one blank and shows where else its answer goes.
import ../rules/documents { Document }
import ../rules/excerpts
import ../rules/facts { Fact }
import ../screens
import ../state
import ./status { StatusLabel }

pub view Margin(fact: Fact, open: Document) {
  live others = documents.that_ask(fact, state.answers).filter(document => document != open)

  <aside class="margin" aria-label="About this answer">
    <h2>{fact.label}</h2>
    <p>{facts.hint(fact)}</p>
    <h3>
      if @others.is_empty() {
        "Only asked here"
      } else {
        "Also fills {@others.size.with_noun("other document", "other documents")}"
      }
    </h3>
    <ul>
      for document in @others { <Echo fact={fact} document={document}/> }
    </ul>
  </aside>
}

view Echo(fact: Fact, document: Document) {
  excerpt = excerpts.around(fact, document, state.answers) else return

  <li>
    <header>
      <a href={screens.link(:document(document))}>{document.title}</a>
      if state.current.signatures.has(document) { <StatusLabel document={document}/> }
    </header>
    <p>{excerpt.before}<mark>{excerpt.answer}</mark>{excerpt.after}</p>
  </li>
}
