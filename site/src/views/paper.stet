// A sheet of the company's letterhead, and the paragraphs that go on it.
import icons { Icon }
import locale
import ../rules/company
import ../rules/documents { Wording }
import ../rules/signatures { Signature }

pub view Paper(children: view(), ...article) {
  <article class="paper" ...>
    <p class="letterhead"><Icon name={icons.flower_2}/>{company.name}</p>
    children()
  </article>
}

pub view Paragraph(heading: Str, children: view()) {
  <div class="clause">
    <strong>{heading}</strong>
    <p>children()</p>
  </div>
}

pub view CleanCopy(wording: Wording) {
  <h2>{wording.title}</h2>
  for section in wording.sections {
    <Paragraph heading={section.heading}>{section.body}</Paragraph>
  }
}

pub view SignatureLine(signature: Signature) {
  <div class="signature">
    <span class="handwriting">{signature.name}</span>
    <small>"Signed {locale.date_time(signature.signed_at)}"</small>
    <span class="stamp" aria-hidden="true">"Signed"</span>
  </div>
}
