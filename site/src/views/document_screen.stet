// One document, with its blanks open for typing.
import ../rules/clauses { Clause }
import ../rules/documents { Document }
import ../state
import ./blank { Blank }
import ./paper { Paper, Paragraph }

pub view DocumentScreen(document: Document) {
  <main>
    <Paper>
      <h1>{document.title}</h1>
      for clause in document.clauses(state.answers) { <OpenClause clause={clause}/> }
    </Paper>
  </main>
}

view OpenClause(clause: Clause) {
  <Paragraph heading={clause.heading}>
    for index, piece in clause.pieces key index {
      match piece {
        :words(text) => "{text}"
        :blank(fact) => <Blank fact={fact}/>
        :figure(_) => <b class="figure">{piece.reading(state.answers)}</b>
      }
    }
  </Paragraph>
}
