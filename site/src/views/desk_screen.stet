// The first screen: an introduction, and all eight documents laid out.
import icons { Icon }
import ../demo
import ../rules/clauses { full_stop_after }
import ../rules/company
import ../rules/documents { Document }
import ../rules/finished
import ../screens
import ../state
import ./blank { Blank }
import ./miniature { Miniature }

pub view DeskScreen() {
  <title>"New Hire Paperwork Pack"</title>
  <main class="desk">
    <div class="welcome">
      <hgroup>
        <p>"Your first day at {company.name}"</p>
        <h1 tabindex="-1" autofocus>"Eight documents. " <em>"Say it once."</em></h1>
      </hgroup>
      <p>
        "Type an answer anywhere, and it appears wherever it's needed. "
        "Correct it later, and you only sign again where the wording changed."
      </p>
      <p class="introduction">
        "My name is " <Blank fact={:legal_name}/>
        "{full_stop_after(state.answers.reading(:legal_name))}" <br/>
        "I'm the new " <Blank fact={:role}/> "," <br/>
        "working " <Blank fact={:workplace}/> "."
      </p>
      <div class="row"><NextStep/></div>
      <Tally/>
      <SmallPrint/>
    </div>
    <nav class="spread" aria-label="Documents">
      for document in Document.all { <Miniature document={document}/> }
    </nav>
  </main>
}

view NextStep() {
  live waiting = finished.outstanding(state.current)

  if @waiting.any(document => state.current.status(document) == :withdrawn) {
    <Onward to={screens.link(:finished)}>"See what changed"</Onward>
  } else if @waiting.first() is some(next) {
    <Onward to={screens.link(:document(next))}>"Open {next.title}"</Onward>
  } else {
    <Onward to={screens.link(:finished)}>"See the finished pack"</Onward>
  }
}

view Onward(to: Href, children: view()) {
  <a class="button primary" href={to}>children()<Icon name={icons.arrow_right}/></a>
}

view Tally() {
  live blanks = documents.all_blanks(state.answers)
  live filled = @blanks.filter(fact => state.answers.has(fact))

  <dl class="counts">
    <div>
      <dt>"questions answered"</dt><dd>"{Set.of(@filled).size} of {Set.of(@blanks).size}"</dd>
    </div>
    <div><dt>"blanks filled by them"</dt><dd>"{@filled.size} of {@blanks.size}"</dd></div>
  </dl>
}

view SmallPrint() {
  live has_empty = documents.all_blanks(state.answers).any(fact => state.answers.is_empty(fact))

  <div class="row">
    <button class="small" disabled={not @has_empty} on.click={demo.fill_with_sample()}>
      <Icon name={icons.sparkles}/>"Make up the rest"
    </button>
    <button class="small" on.click={demo.open_signed_sample()}>
      <Icon name={icons.signature}/>"Try a signed sample"
    </button>
  </div>
  <small class="muted">
    "Larkspur and its forms are made up. What you type stays in this browser, unencrypted, until you "
    <button class="link" on.click={demo.erase()}>"erase everything"</button> "."
  </small>
}
