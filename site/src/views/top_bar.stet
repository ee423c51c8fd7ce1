import icons { Icon }
import ../rules/documents
import ../rules/recipients { Recipient }
import ../rules/verdict
import ../screens { Screen }
import ../state

pub view TopBar() {
  <header class="top-bar screen-only">
    <span class="wordmark"><Icon name={icons.flower_2}/>"New Hire Paperwork"</span>
    <nav aria-label="Main">
      <ScreenLink screen={:desk} label="Documents"/>
      <ScreenLink screen={:answers} label="Answers"/>
      <ScreenLink screen={:finished} label="Finished pack"/>
      <ScreenLink screen={:hand_in} label="Hand in"/>
    </nav>
    <Progress/>
  </header>
}

view ScreenLink(screen: Screen, label: Str) {
  <a href={screens.link(screen)} aria-current={if screens.showing == screen { "page" }}>
    {label}
  </a>
}

view Progress() {
  live statuses =
    documents.that_apply(state.answers).map(document => state.current.status(document))
  live signed = @statuses.count(status => status == :signed)
  live withdrawn = @statuses.count(status => status == :withdrawn)
  live out_of_date =
    Recipient.all.count(recipient => verdict.of(state.current, recipient) == :out_of_date)

  <div class="tally">
    <span class="bars" aria-hidden="true">
      for index, status in @statuses key index { <i class="is-{status.name}"></i> }
    </span>
    <span id="progress" role="status">
      "{@signed} of {@statuses.size} signed"
      if @withdrawn > 0 { <strong>", {@withdrawn} to sign again"</strong> }
    </span>
    <span id="out-of-date" role="status">
      if @out_of_date > 0 {
        <a href={screens.link(:hand_in)}>
          "{@out_of_date.with_noun("recipient", "recipients")} out of date"
        </a>
      }
    </span>
  </div>
}
