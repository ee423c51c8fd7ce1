// How far along a document is, in a few words.
import icons { Icon }
import ../rules/documents { Document }
import ../state

pub view StatusLabel(document: Document) {
  live status = state.current.status(document)

  <span class="standing is-{@status.name}">
    match @status {
      :not_needed => { <Icon name={icons.circle_minus}/> "Not needed" }
      :unfinished => {
        <Icon name={icons.circle_dashed}/> "{document.gaps(state.answers).size} to fill in"
      }
      :ready => { <Icon name={icons.pen_line}/> "Ready to sign" }
      :signed => { <Icon name={icons.circle_check}/> "Signed" }
      :withdrawn => { <Icon name={icons.circle_alert}/> "Sign again" }
    }
  </span>
}
