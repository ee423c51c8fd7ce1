// Shows how the wording that was signed differs from what a document says now.
import locale
import extra/diff_view
import extra/prose_diff { Paragraph, Span }
import ../rules/documents { Document, Wording }
import ../state

// Draws nothing unless the document has a signature for some other wording.
pub view Withdrawal(document: Document, wording: Wording) {
  signature = state.current.signatures.get(document) else return

  if signature.wording != wording {
    <section class="withdrawal" aria-label="What changed">
      <p>
        <strong>"Your signature was withdrawn. "</strong>
        "This has changed since you signed on {locale.date_time(signature.signed_at)}."
      </p>
      <Changes signed={signature.wording} current={wording}/>
    </section>
  }
}

// Only the paragraphs that differ are drawn.
pub view Changes(signed: Wording, current: Wording) {
  live before = paragraphs(signed)
  live after = paragraphs(current)

  <diff_view.Prose
    class="changes"
    before={@before.filter(paragraph => not @after.has(paragraph))}
    after={@after.filter(paragraph => not @before.has(paragraph))}
    whole_text={true}
  />
}

fn paragraphs(wording: Wording) -> List<Paragraph> {
  prose_diff.from_text(wording.title) + wording.sections.map(section => Paragraph {
    spans: [Span { text: "{section.heading}: ", marks: [:bold] }, Span { text: section.body }],
  })
}
