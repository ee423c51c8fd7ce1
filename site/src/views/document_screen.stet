// One document, with its blanks open for typing.
import ../rules/clauses { Clause }
import ../rules/documents { Document }
import ../rules/facts { Fact }
import ../spotlight
import ../state
import ./blank { Blank }
import ./margin { Margin }
import ./paper { Paper, Paragraph }
import ./rail { Rail }
import ./signature_block { SignatureBlock }

pub view DocumentScreen(document: Document) {
  // Every document has a blank for her name.
  live fact = if document.blanks(state.answers).has(spotlight.fact) {
    spotlight.fact
  } else {
    Fact.legal_name
  }

  <title>{document.title}</title>
  <div class="workbench">
    <div class="beside screen-only"><Rail open={document} lit={@fact}/></div>
    <main key={document}>
      <Paper>
        <h1 tabindex="-1" autofocus>{document.title}</h1>
        for clause in document.clauses(state.answers) { <OpenClause clause={clause}/> }
        <SignatureBlock document={document}/>
      </Paper>
    </main>
    <div class="beside note screen-only"><Margin fact={@fact} open={document}/></div>
  </div>
}

view OpenClause(clause: Clause) {
  <Paragraph heading={clause.heading}>
    for index, piece in clause.pieces key index {
      match piece {
        :words(text) => "{text}"
        :blank(fact) => <Blank fact={fact}/>
        :figure(_) => <b class="figure">{piece.reading(state.answers)}</b>
      }
    }
  </Paragraph>
}
