// A small picture of a document, made from its real wording, which opens it.
import ../rules/clauses { Piece }
import ../rules/documents { Document }
import ../screens
import ../state
import ./status { StatusLabel }

pub view Miniature(document: Document) {
  live status = state.current.status(document)

  <a
    class="miniature is-{@status.name}"
    href={screens.link(:document(document))}
    data-document={document.name}
  >
    <div class="leaf">
      <h2>{document.title}</h2>
      <div class="small-print" aria-hidden="true">
        for clause in document.clauses(state.answers) {
          <p>
            for index, piece in clause.punctuated(state.answers) key index {
              <SmallPiece piece={piece}/>
            }
          </p>
        }
      </div>
      <div class="line" aria-hidden="true">
        if @status != :not_needed and state.current.signatures.get(document) is some(signature) {
          <span class="handwriting">{signature.name}</span>
        }
      </div>
      <small class="signer" aria-hidden="true">
        if state.answers.has(:legal_name) {
          "{state.answers.reading(:legal_name)}"
        } else {
          "Your name"
        }
      </small>
    </div>
    <StatusLabel document={document}/>
  </a>
}

view SmallPiece(piece: Piece) {
  if piece is :blank(fact) {
    <mark class.answered={state.answers.has(fact)}>{piece.reading(state.answers)}</mark>
  } else {
    "{piece.reading(state.answers)}"
  }
}
