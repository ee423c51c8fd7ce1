// Doubts about her answers, away from their blanks. They're for her alone, so they aren't printed.
import ../rules/documents { Document }
import ../rules/doubts { Doubt }
import ../rules/recipients { Recipient }
import ../screens
import ../state

// A link would take her out of the review, so these have none.
pub view DocumentDoubts(document: Document) {
  <Notes found={doubts.in_document(document, state.answers)} has_links={false}/>
}

pub view PackDoubts() {
  <Notes found={doubts.in_pack(state.answers)} has_links={true}/>
}

pub view RecipientDoubts(recipient: Recipient) {
  <Notes found={doubts.for_recipient(recipient, state.answers)} has_links={true}/>
}

view Notes(found: [Doubt], has_links: Bool) {
  if not found.is_empty() {
    <section class="doubts screen-only" aria-label="Answers to check">
      <strong>
        if found.size == 1 { "Is this right?" } else { "Are these right?" }
      </strong>
      <ul>
        for doubt in found {
          <li>
            if has_links and documents.that_ask(doubt.fact, state.answers).first() is some(asker) {
              <a href={screens.link_to_blank(doubt.fact, asker)}>{doubt.fact.label}</a>
            } else {
              "{doubt.fact.label}"
            }
            ": " <span>{doubt.text}</span>
          </li>
        }
      </ul>
    </section>
  }
}
