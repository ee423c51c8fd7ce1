// The first screen: an introduction, and all eight documents laid out.
import icons { Icon }
import ../rules/company
import ../rules/documents { Document }
import ../rules/finished
import ../screens
import ../state
import ./blank { Blank }
import ./miniature { Miniature }

pub view DeskScreen() {
  <title>"New Hire Paperwork Pack"</title>
  <main class="desk">
    <div class="welcome">
      <hgroup>
        <p>"Your first day at {company.name}"</p>
        <h1 tabindex="-1" autofocus>"Eight documents. " <em>"Say it once."</em></h1>
      </hgroup>
      <p>
        "Type an answer anywhere, and it appears wherever it's needed. "
        "Correct it later, and you only sign again where the wording changed."
      </p>
      <p class="introduction">
        "My name is " <Blank fact={:legal_name}/> "." <br/>
        "I'm the new " <Blank fact={:role}/> "," <br/>
        "working " <Blank fact={:workplace}/> "."
      </p>
      <div class="row"><NextStep/></div>
      <Tally/>
    </div>
    <nav class="spread" aria-label="Documents">
      for document in Document.all { <Miniature document={document}/> }
    </nav>
  </main>
}

view NextStep() {
  live waiting = finished.outstanding(state.current)

  if @waiting.any(document => state.current.status(document) == :withdrawn) {
    <Onward to={screens.link(:finished)}>"See what changed"</Onward>
  } else if @waiting.first() is some(next) {
    <Onward to={screens.link(:document(next))}>"Open {next.title}"</Onward>
  } else {
    <Onward to={screens.link(:finished)}>"See the finished pack"</Onward>
  }
}

view Onward(to: Href, children: view()) {
  <a class="button primary" href={to}>children()<Icon name={icons.arrow_right}/></a>
}

view Tally() {
  live blanks = documents.all_blanks(state.answers)
  live filled = @blanks.filter(fact => state.answers.has(fact))

  <dl class="counts">
    <div>
      <dt>"questions answered"</dt><dd>"{Set.of(@filled).size} of {Set.of(@blanks).size}"</dd>
    </div>
    <div><dt>"blanks filled by them"</dt><dd>"{@filled.size} of {@blanks.size}"</dd></div>
  </dl>
}
