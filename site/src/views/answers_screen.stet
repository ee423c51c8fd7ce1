// Every question in one table, which is the quickest place to find a fact and correct it.
import fields
import extra/data_table
import ../rules/documents
import ../rules/facts { Fact }
import ../screens
import ../state
import ./blank { Blank }
import ./status { StatusIcon }

pub data Question { fact: Fact, label: Text }
pub Question is fields.Fields

pub view AnswersScreen() {
  live blanks = documents.all_blanks(state.answers)
  live questions =
    Fact.all.filter(fact => @blanks.has(fact)).map(fact => Question { fact, label: fact.label })
  live columns = [
    data_table.column("label", "Question", sortable: false, width: 200),
    data_table.column("answer", "Your answer", width: 360, cell_class: "wrap", has_data: false),
    data_table.column("documents", "Appears in", cell_class: "wrap", has_data: false),
  ]

  // One page holds every question.
  var query = data_table.Query { page_size: 50 }
  live table = data_table.table(
    @questions,
    question => question.fact.name,
    @columns,
    @query,
    on.query: @query = value,
  )

  <title>"Your answers"</title>
  <main class="column answers">
    <header>
      <hgroup>
        <h1 tabindex="-1" autofocus>"Your answers"</h1>
        <p>"These {@questions.size} answers fill all {@blanks.size} blanks in your documents."</p>
      </hgroup>
      <data_table.Search table={@table}/>
    </header>
    <data_table.Table table={@table} label="Answers" class="questions">
      view cell(question, field) {
        match field {
          "answer" => <div class="answer"><Blank fact={question.fact}/></div>
          "documents" => <Uses fact={question.fact}/>
          else => "{question.label}"
        }
      }
    </data_table.Table>
  </main>
}

view Uses(fact: Fact) {
  <div class="uses" data-fact={fact.name}>
    for document in documents.that_ask(fact, state.answers) {
      // Tab goes from one answer to the next. The keyboard reaches these documents from the desk.
      <a href={screens.link(:document(document))} tabindex="-1">
        <StatusIcon document={document}/>{document.short_title}
      </a>
    }
  </div>
}
