import site
import ./screens
import ./views/answers_screen { AnswersScreen }
import ./views/desk_screen { DeskScreen }
import ./views/document_screen { DocumentScreen }
import ./views/finished_screen { FinishedScreen }
import ./views/top_bar { TopBar }

const config = site.Config { base: "./" }

view Page() {
  <TopBar/>
  match screens.showing {
    :desk => <DeskScreen/>
    :document(document) => <DocumentScreen document={document}/>
    :answers => <AnswersScreen/>
    :finished => <FinishedScreen/>
  }
}
