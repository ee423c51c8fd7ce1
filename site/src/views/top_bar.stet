import icons { Icon }
import ../rules/documents
import ../screens
import ../state

pub view TopBar() {
  <header class="top-bar screen-only">
    <span class="wordmark"><Icon name={icons.flower_2}/>"New Hire Paperwork"</span>
    <nav aria-label="Main">
      <a
        href={screens.link(:document(:offer))}
        aria-current={if screens.showing is :document(_) { "page" }}
      >
        "Documents"
      </a>
      <a href={screens.link(:finished)} aria-current={if screens.showing == :finished { "page" }}>
        "Finished pack"
      </a>
    </nav>
    <Progress/>
  </header>
}

view Progress() {
  live statuses =
    documents.that_apply(state.answers).map(document => state.current.status(document))
  live signed = @statuses.count(status => status == :signed)
  live withdrawn = @statuses.count(status => status == :withdrawn)

  <div class="tally">
    <span class="bars" aria-hidden="true">
      for index, status in @statuses key index { <i class="is-{status.name}"></i> }
    </span>
    <span id="progress" role="status">
      "{@signed} of {@statuses.size} signed"
      if @withdrawn > 0 { <strong>", {@withdrawn} to sign again"</strong> }
    </span>
  </div>
}
