// One document, with its blanks open for typing.
import ../rules/clauses { Clause, Piece }
import ../rules/documents { Document }
import ../rules/facts { Fact }
import ../screens
import ../spotlight
import ../state
import ./blank { Blank }
import ./margin { Margin }
import ./paper { Paper, Paragraph }
import ./rail { Rail }
import ./signature_block { SignatureBlock }

pub view DocumentScreen(document: Document) {
  // Every document has a blank for her name.
  live fact = if document.questions(state.answers).has(spotlight.fact) {
    spotlight.fact
  } else {
    Fact.legal_name
  }

  live indirect_facts = document.indirect_facts(state.answers)

  task focus_linked_blank {
    restart on screens.linked_blank

    if screens.linked_blank is some(linked) { Window.focus(blank.id_of(linked)) }
  }

  <title>{document.title}</title>
  <div class="workbench">
    <div class="beside screen-only"><Rail open={document} lit={@fact}/></div>
    <main key={document}>
      <Paper>
        <h1 tabindex="-1" autofocus>{document.title}</h1>
        for clause in document.clauses(state.answers) {
          <OpenClause clause={clause} indirect_facts={@indirect_facts}/>
        }
        <SignatureBlock document={document}/>
      </Paper>
    </main>
    <div class="beside note screen-only"><Margin fact={@fact} open={document}/></div>
  </div>
}

// A line may break just after a field, so the punctuation that follows a blank is drawn with it.
view OpenClause(clause: Clause, indirect_facts: [Fact]) {
  live pieces = clause.punctuated(state.answers)

  <Paragraph heading={clause.heading}>
    for index, piece in @pieces key index {
      punctuation = @pieces.get(index + 1).map(next => leading_punctuation(next)) else ""
      match piece {
        :words(text) => "{text[leading_punctuation(piece).size..]}"
        :blank(fact) => <span class="unbroken"><Blank fact={fact}/>{punctuation}</span>
        :figure(_) => {
          <b class="figure">{piece.reading(state.answers)}</b> "{punctuation}"
        }
      }
    }
    for fact in indirect_facts {
      if clause.depends_on(fact) { <Source heading={clause.heading} fact={fact}/> }
    }
  </Paragraph>
}

// Asks for what a figure comes from. It's no part of the wording, so it isn't signed or printed.
view Source(heading: Str, fact: Fact) {
  <span class="source screen-only">
    <small>"{heading} follows from your {fact.label.lower_ascii()}: "</small><Blank fact={fact}/>
  </span>
}

fn leading_punctuation(piece: Piece) -> Text {
  if piece is :words(text) and text.first_bytes(1) is "," | "." { text.first_bytes(1) } else { "" }
}
