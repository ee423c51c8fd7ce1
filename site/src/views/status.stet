// How far along a document is, in a few words or as an icon.
import icons { Icon }
import ../rules/documents { Document }
import ../rules/pack { Status }
import ../state

pub view StatusLabel(document: Document) {
  live status = state.current.status(document)

  <span class="document-status is-{@status.name}">
    <Symbol status={@status}/>{describe(@status, document.gaps(state.answers).size)}
  </span>
}

pub view StatusIcon(document: Document) {
  live status = state.current.status(document)

  <span
    class="document-status is-{@status.name}"
    role="img"
    aria-label={describe(@status, document.gaps(state.answers).size)}
  >
    <Symbol status={@status}/>
  </span>
}

fn describe(status: Status, gaps: Int) -> Text {
  match status {
    :not_needed => "Not needed"
    :unfinished => "{gaps} to fill in"
    :ready => "Ready to sign"
    :signed => "Signed"
    :withdrawn => "Sign again"
  }
}

view Symbol(status: Status) {
  match status {
    :not_needed => <Icon name={icons.circle_minus}/>
    :unfinished => <Icon name={icons.circle_dashed}/>
    :ready => <Icon name={icons.pen_line}/>
    :signed => <Icon name={icons.circle_check}/>
    :withdrawn => <Icon name={icons.circle_alert}/>
  }
}
